// Flags say which branches may lead to a listener who can give way. They're where a search looks
// when a cable is full, since a switch's table can't list one port's feeds without going through
// all of its others. A flag has a level, which is no higher than that of any listener past it.
//
// A flag's life has four stages.
// 1. It's planted, or lowered, when a subscription with a priority is served over its branch. Firm
//    subscriptions need no flags, so they don't pay for any.
// 2. It goes stale if that subscription ends or rises while the branch stays in use. It's then
//    lower than it has to be, which costs a search time but hides nobody. Mending it at once would
//    make each listener walk its whole route as it left, however little it had freed.
// 3. It's refreshed when a request that may be refused has followed it and found nobody. It gets
//    that request's level, so the next one won't follow it. This is all that a refusal may change.
// 4. It's dropped when its branch is cut.
//
// A flag that's been refreshed to `firm` leads to nobody, but has to stay in its map. The order of
// a link's flags is the order in which rivals are set aside, and that decides which of several full
// cables a later refusal names. Removing the flag would let a refusal change that order.
part specs/flags, proofs/flags

import ./fabric {
  Fabric, a_feed_leads_away_from_its_source, a_feed_never_turns_back,
  a_route_runs_from_cable_to_cable, routes_share_their_beginning,
}
import ./forwarding { Feed, Subscription }
import ./orders { after_removing, picking_in_order_is_filtering }
import ./priorities { Level, Priority, Roster, firm, is_below, level_of }
import ./service { Service, a_feed_reaches_those_who_want_it }
import ./tree {
  Device, Link, a_device_is_a_dead_end, a_path_grows_by_one_link, a_path_has_its_beginning,
  a_path_visits_a_node_once, ranks_rise_along_a_path, root,
}

// A link is only in the map while it has a flag.
internal type Flags { links: Map<Link, LinkFlags> = Map() }

// A flag keeps its position in `levels` when its level changes.
type LinkFlags { levels: Map<Feed, Level> = Map(), filed: Map<Level, Set<Feed>> = Map() }
  claim every feed: Feed {
    every level: Level {
      is_filed(@filed, level, feed) == (@levels.get(feed) == level)
    }
  }

internal fn Flags.new() -> Flags {
  claim every link: Link {
    every feed: Feed { result.level(link, feed) == firm }
  }

  Flags {}
}

// A branch with no flag is firm.
internal fn Flags.level(self, link: Link, feed: Feed) -> Level {
  @links.get(link)?.levels.get(feed) else firm
}

internal fn Flags.feeds_below(self, link: Link, level: Level) -> List<Feed> {
  claim every feed: Feed { result.has(feed) == (@level(link, feed) < level) }

  var lower = List<Feed>()
  flags = @links.get(link) else return lower
  for filed, feeds in flags.filed {
    invariant every feed: Feed {
      lower.has(feed)
        == (flags.levels.get(feed) is some(done) and done < level and not _rest.has(done))
    }

    if filed < level { lower.append(feeds.keys()) }
  }

  lower
}

// Those of the feeds that have a flag on this link, in the order of their flags. It goes through
// whichever there are fewer of.
internal fn Flags.in_order(self, link: Link, feeds: Set<Feed>) -> List<Feed> {
  claim result == @order(link).filter(feed => feeds.has(feed))

  levels = (@links.get(link) else return []).levels
  if levels.size <= feeds.size { return levels.keys().filter(feed => feeds.has(feed)) }
  positions = feeds.filter_map(feed => levels.position(feed)).sorted()
  proof positions_are_distinct(levels, feeds.keys())
  proof picking_in_order_is_filtering(levels.keys(), positions, feed => feeds.has(feed))
  positions.map(at => levels.key_at(at))
}

// Flags the routes of a subscription that has just been served.
internal fn Flags.plant_for(edit self, service: Service, own: Subscription, priority: Priority) {
  proved require @are_rooted(service.fabric)
  claim terminates
  claim @are_rooted(service.fabric) and @are_no_higher_than(old self)
  claim every feed: Feed {
    if feed.group == own.group and service.gets(own.listener, feed) {
      @level(own.listener.downlink(), feed) <= priority
    }
  }

  claim every link: Link {
    @order(link) == order_after_granting((old self).order(link), link, service, own)
  }

  sources = service.granted(own.listener, own.group)
  for done, source in sources {
    invariant @are_rooted(service.fabric) and @are_no_higher_than(old self)
    invariant every earlier in sources[..done] {
      @level(own.listener.downlink(), Feed { source: earlier, group: own.group }) <= priority
    }

    @plant_along(service, Feed { source, group: own.group }, own.listener, priority)
  }
}

// Flags the routes of subscriptions that have just been put back or restored.
internal fn Flags.plant_for_each(
  edit self,
  service: Service,
  served: [Subscription],
  roster: Roster,
) {
  proved require every own in served { roster.has(own) }
  proved require @cover_all_but(service, roster, (listener, feed) => served.has(Subscription {
    listener,
    group: feed.group,
  }))

  claim @cover(service, roster)
  claim every link: Link {
    @order(link) == order_after_serving((old self).order(link), link, service, served)
  }

  for done, own in served {
    invariant @cover_all_but(service, roster, (listener, feed) => served[done..].has(Subscription {
      listener,
      group: feed.group,
    }))

    @plant_for(service, own, roster[own].priority)
  }
}

// Flags the routes of a feed that has just been announced.
internal fn Flags.plant_for_audience(edit self, service: Service, feed: Feed, roster: Roster) {
  proved require @are_rooted(service.fabric) and service.is_on_air(feed)
  claim terminates
  claim @are_rooted(service.fabric) and @are_no_higher_than(old self)
  claim every listener: Device {
    if service.gets(listener, feed) { @lead_to(listener, feed, roster) }
  }

  claim every link: Link {
    @order(link) == order_after_announcing((old self).order(link), link, service, feed, roster)
  }

  if roster.is_empty() { return }
  audience = service.audience(feed)
  for done, listener in audience {
    invariant every earlier in audience[..done] { @lead_to(earlier, feed, roster) }
    invariant @have_gained(old self, feed, link => any earlier in audience[..done] {
      may_give_way_over(link, feed, earlier, service, roster)
    })

    terms = roster.get(Subscription { listener, group: feed.group }) else continue
    @plant_along(service, feed, listener, terms.priority)
  }
}

// Flags one route, as far back as it's that low already.
fn Flags.plant_along(edit self, service: Service, feed: Feed, listener: Device, level: Priority) {
  spec fabric = service.fabric

  proved require @are_rooted(fabric) and service.gets(listener, feed)
  claim @are_rooted(fabric) by {
    flags_on_a_route_are_rooted(service, old self, self, feed, listener, level)
  }

  claim @have_fallen(old self, feed, level, link => fabric.is_on_route(link, feed, listener))
  claim @level(listener.downlink(), feed) <= level

  claim @have_gained(old self, feed, link => fabric.is_on_route(link, feed, listener))

  var link = listener.downlink()
  proof a_route_runs_from_cable_to_cable(fabric, feed, listener)
  while @level(link, feed) > level {
    decreases fabric.tree.rank(link)
    invariant fabric.is_on_route(link, feed, listener)
    invariant @have_fallen(
      old self,
      feed,
      level,
      exit => fabric.is_downstream(exit, link, feed, listener),
    )
    invariant @have_gained(old self, feed, exit => fabric.is_downstream(exit, link, feed, listener))

    @set(link, feed, level)
    if link == feed.source.uplink() { return }
    link = service.fabric.upstream_of(link, feed)
  }

  proof a_path_has_its_beginning(fabric.tree, feed.source.node, link, listener.node)
}

// Refreshes all of a link's flags, and returns whether they lead to anybody who isn't firm.
internal fn Flags.refresh_link(edit self, service: Service, roster: Roster, link: Link) -> Bool {
  proved require @cover(service, roster)
  claim terminates
  claim @are_refreshed_from(old self, service, roster)
  claim result == serves_a_priority(link, service, roster)
  claim result or every feed: Feed { @level(link, feed) == firm }

  flagged = @feeds_below(link, firm)
  for done, feed in flagged {
    invariant @are_refreshed_from(old self, service, roster)
    invariant every other in flagged[..done] { @is_fresh(link, other, service, roster, firm) }

    @refresh(service, roster, feed, Set.of([link]), firm)
  }

  proof flags_lead_all_the_way(service, roster, self)
  left = @feeds_below(link, firm)
  prove left.is_empty() or leads_below(link, left[0], service, roster, firm) by {
    prove left.is_empty() or left.has(left[0])
  }

  not left.is_empty()
}

// Follows a feed's flags below `level` from each of these links, until it finds a listener who is
// below it too. Those that led to nobody were stale, and are given that level.
internal fn Flags.refresh(
  edit self,
  service: Service,
  roster: Roster,
  feed: Feed,
  links: Set<Link>,
  level: Level,
) {
  proved require @cover(service, roster)
  claim terminates
  claim @are_refreshed_from(old self, service, roster)
  claim every link in links { @is_fresh(link, feed, service, roster, level) }

  var seen = Set<Link>()
  for start in links {
    invariant @are_refreshed_from(old self, service, roster)

    if @level(start, feed) < level {
      @refresh_from(start, edit seen, service, roster, feed, level)
    }
  }
}

// Goes depth first, and refreshes each flag once it has done all of those past it.
fn Flags.refresh_from(
  edit self,
  start: Link,
  edit seen: Set<Link>,
  service: Service,
  roster: Roster,
  feed: Feed,
  level: Level,
) {
  spec tree = service.fabric.tree

  proved require @cover(service, roster) and @level(start, feed) < level
  proved require every link in seen {
    tree.has_link(link) and @is_fresh(link, feed, service, roster, level)
  }

  claim terminates
  claim @are_refreshed_from(old self, service, roster)
    and @is_fresh(start, feed, service, roster, level)
  claim every link in seen {
    tree.has_link(link) and @is_fresh(link, feed, service, roster, level)
  }

  var path: List<Link> = [start]
  while path.last() is some(link) {
    decreases 2 * (tree.link_count() - seen.size) + path.size
    invariant @are_refreshed_from(old self, service, roster)
    invariant is_trail(path, feed, service.fabric)
      and every other in path { @level(other, feed) < level }
    invariant path.has(start) or @level(start, feed) >= level
    invariant every other in seen { tree.has_link(other) }
    invariant every other in seen {
      path.has(other) or @is_fresh(other, feed, service, roster, level)
    }

    proof pigeonhole_in_range(seen.keys(), other => other.index, 0, tree.link_count())
    proof a_flag_leads_on(service, self, feed, link)
    proof a_trail_leads_where_its_end_does(path, feed, service, roster, level)
    end = service.fabric.tree.ends(link).to
    if service.fabric.tree.is_device(end) {
      subscription = Subscription { listener: Device { node: end }, group: feed.group }
      if is_below(roster, subscription, level) { return }
    } else if service.fabric.tree.links_from(end).first_where(exit => @level(exit, feed) < level)
        is some(next) {
      prove comes_before(link, next, feed, service.fabric) and not path.has(next)

      // If an earlier walk left this flag, then it found somebody.
      if not seen.add(next) { return }
      path.push(next)
      continue
    }

    spec before = self
    @set(link, feed, level)
    proof a_stale_flag_hides_nobody(service, roster, before, self, feed, link, level)
    _ = path.pop()
  }
}

// Drops the flags of the branches that a change has cut. A new rate cuts and grafts the same ones,
// and those keep theirs.
internal fn Flags.drop(edit self, fabric: Fabric, cuts: [(Feed, Link)]) {
  claim @have_lost(old self, fabric, cuts)

  claim every link: Link {
    @order(link) == order_after_cuts((old self).order(link), link, fabric, cuts)
  }

  if @links.is_empty() { return }
  for done, (feed, link) in cuts {
    invariant @have_lost(old self, fabric, cuts[..done])

    if not fabric.carries(link, feed) { @remove(link, feed) }
  }
}

fn Flags.set(edit self, link: Link, feed: Feed, level: Level) {
  claim @has_changed(old self, link, feed, level)

  claim every other: Link {
    before = (old self).order(other)
    @order(other) == if other == link and not before.has(feed) { before + [feed] } else { before }
  }

  @links.get_or_insert(link, LinkFlags {}).set(feed, level)
}

fn Flags.remove(edit self, link: Link, feed: Feed) {
  claim @has_changed(old self, link, feed, firm)

  claim every other: Link {
    before = (old self).order(other)
    @order(other) == if other == link { after_removing(before, feed) } else { before }
  }

  edit flags = @links.get(link) else return
  flags.remove(feed)
  if flags.levels.is_empty() { @links.swap_remove(link) }
}

fn LinkFlags.set(edit self, feed: Feed, level: Level) {
  claim @levels.keys() == (old @levels).keys() + if (old @levels).has(feed) { [] } else { [feed] }

  if @levels.put(feed, level) is some(replaced) { unfile(edit @filed, replaced, feed) }
  @filed.get_or_insert(level, Set()).add(feed)
}

fn LinkFlags.remove(edit self, feed: Feed) {
  claim @levels.keys() == after_removing((old @levels).keys(), feed)

  if @levels.swap_remove(feed) is some(removed) { unfile(edit @filed, removed, feed) }
}

fn unfile(edit filed: Map<Level, Set<Feed>>, level: Level, feed: Feed) {
  edit feeds = filed[level]
  feeds.swap_remove(feed)
  if feeds.is_empty() { filed.swap_remove(level) }
}
