// Works out who is in a request's way, and whether it would fit without them. Nothing here changes
// the fabric, so a refusal has nothing to undo.
part of fabric

// A plan's grafts and cuts, in a form that's quick to test.
type Edits { grafts: Set<(Feed, Link)>, cuts: Set<(Feed, Link)> }

// The subscriptions that give way and would be behind a cable that the plan overloads. Any other
// that gave way would fit when it was put back, so it needn't be set aside at all. This fails if a
// cable is too full even without them. `stream_of` has the rates that the plan leaves.
internal fn Fabric.rivals(
  self,
  plan: Plan,
  stream_of: pure fn(Feed) -> Stream,
  gives_way: pure fn(Subscription) -> Bool,
) -> Set<Subscription> fails CableFull {
  edits = Edits { grafts: Set.of(plan.grafts), cuts: Set.of(plan.cuts) }
  var rivals = Set<Subscription>(), eased = copy plan
  for feed, full in @suspects(plan) {
    listeners = @tree.devices_past(full.keys(), link => @would_carry(edits, link, feed))
    var staying = List<Device>()
    for listener in listeners {
      subscription = Subscription { listener, group: feed.group }
      if gives_way(subscription) { rivals.add(subscription) } else { staying.push(listener) }
    }

    stream = stream_of(feed)
    kept = @branches(stream, staying)
    for link in full {
      if @would_carry(edits, link, feed) and not kept.has(link) { eased.cut(stream, link) }
    }
  }

  @check(eased)
  rivals
}

// The feeds that may have a rival behind an overloaded link, each with those links.
fn Fabric.suspects(self, plan: Plan) -> Map<Feed, Set<Link>> {
  full = plan.demands.filter((link, extra) => not @ledger.has_room(link, extra))
  var suspects = Map<Feed, Set<Link>>()
  for link, _ in full {
    for feed in @flags.feeds_on(link) { suspects.get_or_insert(feed, Set()).add(link) }
  }

  for (feed, link) in plan.grafts {
    if full.has(link) { suspects.get_or_insert(feed, Set()).add(link) }
  }

  suspects
}

fn Fabric.would_carry(self, edits: Edits, link: Link, feed: Feed) -> Bool {
  edits.grafts.has((feed, link)) or (@carries(link, feed) and not edits.cuts.has((feed, link)))
}
