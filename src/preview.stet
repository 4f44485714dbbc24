// Looks at where feeds would go under a plan that doesn't fit, and so can't be applied.
part of fabric

// A plan, with its grafts and cuts in a form that's quick to test.
internal type Preview {
  pub readonly plan: Plan,
  grafts: Set<(Feed, Link)>,
  cuts: Set<(Feed, Link)>,
}

internal fn Preview.new(take plan: Plan) -> Preview {
  Preview { grafts: Set.of(plan.grafts), cuts: Set.of(plan.cuts), plan }
}

// The flagged or grafted feeds that would be on overloaded links, each with those links.
internal fn Fabric.suspects(self, preview: Preview) -> Map<Feed, Set<Link>> {
  full = preview.plan.demands.filter((link, extra) => not @ledger.has_room(link, extra)).keys()
  flagged = full.flat_map(link => @flags.feeds_on(link).map(feed => (feed, link)))
  var suspects = Map<Feed, Set<Link>>()
  for (feed, link) in flagged + preview.plan.grafts {
    if @is_overloaded(preview.plan, link) and @would_carry(preview, link, feed) {
      suspects.get_or_insert(feed, Set()).add(link)
    }
  }

  suspects
}

// The listeners that a feed would reach by way of any of these links.
internal fn Fabric.listeners_past(
  self,
  preview: Preview,
  feed: Feed,
  links: Set<Link>,
) -> List<Device> {
  @tree.devices_past(links.keys(), link => @would_carry(preview, link, feed))
}

// Plans to cut a stream from those of the links that these listeners don't need.
internal fn Fabric.plan_prune(
  self,
  edit plan: Plan,
  stream: Stream,
  links: Set<Link>,
  listeners: [Device],
) {
  kept = @branches(stream, listeners)
  for link in links {
    if not kept.has(link) { plan.cut(stream, link) }
  }
}

fn Fabric.is_overloaded(self, plan: Plan, link: Link) -> Bool {
  plan.demands.get(link) is some(extra) and not @ledger.has_room(link, extra)
}

fn Fabric.would_carry(self, preview: Preview, link: Link, feed: Feed) -> Bool {
  preview.grafts.has((feed, link)) or (@carries(link, feed) and not preview.cuts.has((feed, link)))
}
