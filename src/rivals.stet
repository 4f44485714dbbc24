// Finds a request's rivals: the subscriptions that give way to it, and would be behind a cable that
// it overloads. Any other that gave way would fit when it was put back, so it needn't be set aside.
part proofs/rival_order, proofs/rivals

import ./bandwidth { Resize }
import ./fabric {
  CableFull, Plan, Preview, Stream, a_route_runs_from_cable_to_cable,
  only_its_listener_needs_a_downlink, routes_share_their_beginning,
}
import ./flags { Flags, flags_lead_all_the_way }
import ./forwarding { Feed, Subscription }
import ./orders {
  a_narrower_filter_prevails, adding_one_more, after_adding, one_more_key_is_filtered,
}
import ./priorities { Level, Roster, is_below, level_of }
import ./service { Request, Service, a_plan_books_the_difference, a_request_that_adds_nothing_fits }
import ./tree {
  Device, Link, a_device_has_one_cable, a_finished_spread_stays, a_path_grows_by_one_link,
  a_path_is_followed_to_its_end, detours_keep_the_order, ranks_rise_along_a_path,
}

// A search only reads, so a refusal has nothing to undo. The flags are passed to just the steps
// that follow them, since nothing else may depend on their levels.
internal type Search {
  pub readonly service: read Service,
  pub readonly roster: read Roster,
  pub readonly request: read Request,
  pub readonly level: Level,
  preview: Preview,
  full: List<Link>,
}
  claim @service.knows_sender_of(@request) and @service.is_plan_for(@preview.plan, @request)
  claim @full.all_distinct(link => link) and every link: Link { @full.has(link) == @is_full(link) }

// The feeds that may lead to rivals over overloaded links, each with those links.
type Suspects = Map<Feed, Set<Link>>

internal fn Search.new(service: Service, roster: Roster, request: Request, level: Level) -> Search {
  proved require service.knows_sender_of(request)
  claim identical(result.service, service) and identical(result.roster, roster)
  claim result.request == request and result.level == level

  plan = service.plan(request, roster, level)
  full = service.fabric.overloaded_links(plan)
  Search { service, roster, request, level, full, preview: Preview(plan) }
}

// Returns the rivals, or fails if a cable is too full even without them. The flags that led to a
// refusal are refreshed, but neither answer depends on which were stale.
internal fn Search.run(self, edit flags: Flags) -> List<Subscription> fails CableFull {
  proved require flags.cover(@service, @roster)
  claim terminates
  claim succeeds == @service.can_make_room(@request, @roster, @level)
  claim if succeeds {
    @service.are_rivals(result, @request, @roster, @level)
      and result == @rivals_in_order(@feeds_in_order(old flags))
      and identical(flags, old flags)
  }

  claim if fails CableFull(full) {
    @service.fabric.is_true_refusal(
      full,
      @request.resizing(),
      link => @service.least_load(@request, link, @roster, @level),
    )
      and full.link == @blamed_link()
      and flags.are_refreshed_from(old flags, @service, @roster)
  }

  suspects = @suspects(flags)
  (rivals, eased) = @rivals(flags, suspects)
  @check(eased) catch refusal {
    for feed, full in suspects {
      invariant flags.are_refreshed_from(old flags, @service, @roster)

      flags.refresh(@service, @roster, feed, full, @level)
    }

    fail refusal
  }

  rivals
}

fn Search.suspects(self, flags: Flags) -> Suspects {
  claim @has_suspects(flags, result)

  var suspects = Suspects()
  for done, link in @full {
    invariant every feed: Feed {
      links_of(suspects, feed)
        == @full[..done].filter(other => @may_lead_to_rival(flags, other, feed))
    }

    prove not @full[..done].has(link)
    @add_suspects(edit suspects, flags, link)
  }

  suspects
}

fn Search.add_suspects(self, edit suspects: Suspects, flags: Flags, link: Link) {
  proved require every feed: Feed { not links_of(suspects, feed).has(link) }
  claim every feed: Feed {
    links_of(suspects, feed)
      == links_of(old suspects, feed)
        + if @may_lead_to_rival(flags, link, feed) { [link] } else { [] }
  }

  var feeds = flags.feeds_below(link, @level)
  if @request is :announce(stream) { feeds.push(stream.feed) }
  for done, feed in feeds {
    invariant every other: Feed {
      is_added = feeds[..done].has(other) and @will_forward(link, other)
      links_of(suspects, other)
        == links_of(old suspects, other) + if is_added { [link] } else { [] }
    }

    if @will_carry(link, feed) { suspects.get_or_insert(feed, Set()).add(link) }
  }
}

// The suspects in the order of their flags on the full links. Rivals are set aside in this order,
// which decides which of several full cables a later refusal names. So it mustn't depend on the
// flags' levels, which a refusal may change.
fn Search.in_flag_order(self, flags: Flags, suspects: Suspects) -> List<Feed> {
  proved require flags.cover(@service, @roster) and @has_suspects(flags, suspects)
  claim result.all_distinct(feed => feed)
  claim every feed: Feed {
    if links_of(suspects, feed).size > 0 { result.has(feed) }
  }

  claim result.filter(feed => @has_rivals(feed)) == @feeds_in_order(flags)

  feeds = Set.of(suspects.keys())
  var ordered = Set<Feed>()
  proof feeds_with_rivals_are_suspects(self, flags, suspects)
  for done, link in @full {
    invariant every feed: Feed {
      if feeds.has(feed) and any other in @full[..done] {
        flags.order(other).has(feed) and @will_forward(other, feed)
      } {
        ordered.has(feed)
      }
    }

    invariant ordered.keys().filter(feed => @has_rivals(feed))
      == @flagged_in_order(flags, @full[..done])

    @add_flagged(edit ordered, flags, feeds, link)
  }

  if @request is :announce(stream) and feeds.has(stream.feed) {
    proof one_more_key_is_filtered(ordered.keys(), stream.feed, feed => @has_rivals(feed))
    ordered.add(stream.feed)
  }

  prove ordered.keys().filter(feed => @has_rivals(feed)) == @feeds_in_order(flags)
  ordered.into_list()
}

fn Search.add_flagged(self, edit ordered: Set<Feed>, flags: Flags, feeds: Set<Feed>, link: Link) {
  proved require every feed: Feed {
    if @has_rivals(feed) { feeds.has(feed) }
  }

  claim every feed: Feed {
    ordered.has(feed)
      == ((old ordered).has(feed)
        or (feeds.has(feed) and flags.order(link).has(feed) and @will_forward(link, feed)))
  }

  claim ordered.keys().filter(feed => @has_rivals(feed))
    == @after_flags((old ordered).keys().filter(feed => @has_rivals(feed)), link, flags.order(link))

  flagged = flags.in_order(link, feeds)
  for done, feed in flagged {
    invariant every other: Feed {
      ordered.has(other)
        == ((old ordered).has(other) or (flagged[..done].has(other) and @will_forward(link, other)))
    }

    invariant ordered.keys().filter(other => @has_rivals(other)) == @after_flags(
      (old ordered).keys().filter(other => @has_rivals(other)),
      link,
      flagged[..done],
    )

    proof one_more_key_is_filtered(ordered.keys(), feed, other => @has_rivals(other))
    if @will_carry(link, feed) { ordered.add(feed) }
  }

  proof only_suspects_are_listed(
    self,
    (old ordered).keys().filter(feed => @has_rivals(feed)),
    link,
    flags.order(link),
    feeds,
  )
}

// Returns the rivals, and the request's plan without the branches that only they need on full
// links.
fn Search.rivals(self, flags: Flags, suspects: Suspects) -> (List<Subscription>, Plan) {
  proved require flags.cover(@service, @roster) and @has_suspects(flags, suspects)
  claim terminates
  claim @service.are_rivals(result.0, @request, @roster, @level) and @is_eased(result.1)
  claim result.0 == @rivals_in_order(@feeds_in_order(flags))

  var rivals = Set<Subscription>(), eased = copy @preview.plan
  feeds = @in_flag_order(flags, suspects)
  for done, feed in feeds {
    invariant eased.resize == @request.resizing() and eased.links() == @preview.plan.links()
    invariant every rival in rivals { @service.may_set_aside(rival, @request, @roster, @level) }
    invariant every other: Feed {
      every link: Link {
        if @is_suspect(flags, link, other) and feeds[..done].has(other) {
          @service.usage(link, other) + eased.share(link, other) == @least_use(link, other)
        } else {
          eased.share(link, other) == @preview.plan.share(link, other)
        }
      }
    }

    invariant every other: Feed {
      every link: Link {
        every listener: Device {
          if @is_suspect(flags, link, other)
              and feeds[..done].has(other)
              and @would_yield(link, other, listener) {
            rivals.has(Subscription { listener, group: other.group })
          }
        }
      }
    }

    invariant rivals.keys() == @rivals_in_order(feeds[..done].filter(other => @has_rivals(other)))

    full = suspects[feed]
    prove not feeds[..done].has(feed)
    prove every link: Link { full.has(link) == @is_suspect(flags, link, feed) }
    proof one_more_feed_adds_its_rivals(self, feeds[..done], feed)
    @ease(edit eased, edit rivals, flags, feed, full)
  }

  prove every feed: Feed {
    every link: Link {
      if @is_suspect(flags, link, feed) { links_of(suspects, feed).has(link) and feeds.has(feed) }
    }
  }

  proof only_suspects_have_rivals(self, flags)
  (rivals.into_list(), eased)
}

// Fails if a cable is too full even without the rivals.
fn Search.check(self, eased: Plan) fails CableFull {
  proved require @is_eased(eased)
  claim succeeds == @service.can_make_room(@request, @roster, @level)
  claim if fails CableFull(full) { full.link == @blamed_link() }
  claim if fails CableFull(full) {
    @service.fabric.is_true_refusal(
      full,
      @request.resizing(),
      link => @service.least_load(@request, link, @roster, @level),
    )
  }

  proof an_eased_plan_books_what_stays(self, eased)
  @service.fabric.check(eased) catch full {
    proof if @request is :resize(resize) {
      a_new_capacity_only_overloads_its_cable(self, resize)
    } else {
      prove every link: Link {
        @service.fabric.is_overloaded_by(eased, link)
          == (@least_load(link) > @service.fabric.ledger.capacity(link))
      }
    }

    fail full
  }
}

// Adds a feed's rivals behind these full links, and cuts it from those that only they need.
fn Search.ease(
  self,
  edit eased: Plan,
  edit rivals: Set<Subscription>,
  flags: Flags,
  feed: Feed,
  full: Set<Link>,
) {
  proved require flags.cover(@service, @roster)
  proved require every link in full { @will_forward(link, feed) and eased.links().has(link) }
  proved require full.keys() == @full.filter(link => @may_lead_to_rival(flags, link, feed))
  claim rivals.keys() == after_adding((old rivals).keys(), @listeners_in_order(feed))
  claim eased.resize == (old eased).resize and eased.links() == (old eased).links()
  claim every other: Feed {
    every link: Link {
      is_eased = other == feed and full.has(link)
      freed = @service.would_use(@request, link, feed, _ => false) - @least_use(link, feed)
      eased.share(link, other) == (old eased).share(link, other) - if is_eased { freed } else { 0 }
    }
  }

  claim every rival in old rivals { rivals.has(rival) }
  claim every rival in rivals {
    (old rivals).has(rival) or @service.may_set_aside(rival, @request, @roster, @level)
  }

  claim every link in full {
    every listener: Device {
      if @would_yield(link, feed, listener) {
        rivals.has(Subscription { listener, group: feed.group })
      }
    }
  }

  crossed = @spread(flags, feed, full)
  proof a_spread_reaches_every_rival(self, flags, feed, crossed)
  spare = @spare_among(feed, crossed)
  eased.prune(@stream(feed), full, spare)
  nearest_first = crossed.keys().filter(link => spare.has(link))
  proof stale_flags_add_no_rival(self, flags, feed, crossed.keys(), spare)
  prove @listeners_at(nearest_first, feed) == @listeners_in_order(feed)
  prove every link: Link { nearest_first.has(link) == spare.has(link) }
  @add_listeners(edit rivals, feed, nearest_first)
}

// Sets out along these links, and follows a feed's flags. Returns all that it crosses, nearest
// first. A branch that isn't followed must lead to somebody who stays.
fn Search.spread(self, flags: Flags, feed: Feed, starts: Set<Link>) -> Set<Link> {
  spec tree = @service.fabric.tree

  proved require every link in starts { @will_forward(link, feed) }
  claim terminates
  claim every link in starts { result.has(link) }
  claim every link in result { @will_forward(link, feed) }
  claim every link in result {
    every next: Link {
      if tree.start(next) == tree.end(link) and @may_lead_to_rival(flags, next, feed) {
        result.has(next)
      }
    }
  }

  claim result.size <= tree.link_count()
  claim result.keys()
    == tree.spread_for(starts.keys(), result.size, link => @may_lead_to_rival(flags, link, feed))

  proof planned_branches_lead_away(self, feed)
  var crossed = copy starts, arrived = 0
  while arrived < crossed.size {
    decreases tree.link_count() - arrived
    invariant every link in starts { crossed.has(link) }
    invariant every link in crossed { @will_forward(link, feed) }
    invariant arrived <= crossed.size
      and crossed.keys()
        == tree.spread_for(starts.keys(), arrived, link => @may_lead_to_rival(flags, link, feed))
    invariant every at in 0..arrived {
      every next: Link {
        if tree.start(next) == tree.end(crossed.key_at(at))
            and @may_lead_to_rival(flags, next, feed) {
          crossed.has(next)
        }
      }
    }

    proof pigeonhole_in_range(crossed.keys(), link => link.index, 0, tree.link_count())
    end = @service.fabric.tree.ends(crossed.key_at(arrived)).to
    @add_followed(edit crossed, flags, feed, @service.fabric.tree.links_from(end))
    arrived += 1
  }

  proof pigeonhole_in_range(crossed.keys(), link => link.index, 0, tree.link_count())
  crossed
}

fn Search.add_followed(self, edit crossed: Set<Link>, flags: Flags, feed: Feed, exits: [Link]) {
  claim crossed.keys() == after_adding(
    (old crossed).keys(),
    exits.filter(link => @may_lead_to_rival(flags, link, feed)),
  )

  for done, next in exits {
    invariant crossed.keys() == after_adding(
      (old crossed).keys(),
      exits[..done].filter(link => @may_lead_to_rival(flags, link, feed)),
    )

    proof adding_one_more(
      (old crossed).keys(),
      exits[..done].filter(link => @may_lead_to_rival(flags, link, feed)),
      next,
    )
    if @follows(flags, next, feed) { crossed.add(next) }
  }
}

// A branch is spare if its listener gives way, or if all of the branches that it feeds are spare.
fn Search.spare_among(self, feed: Feed, crossed: Set<Link>) -> Set<Link> {
  spec tree = @service.fabric.tree

  proved require every link in crossed {
    tree.has_link(link) and @will_forward(link, feed) and every next: Link {
      if tree.start(next) == tree.end(link) and @leads_to_rival(next, feed) { crossed.has(next) }
    }
  }

  claim every link: Link {
    result.has(link) == (crossed.has(link) and not @would_keep(link, feed))
  }

  ordered = @service.fabric.tree.last_first(crossed)
  var spare = Set<Link>()
  for done, link in ordered {
    invariant every other: Link {
      spare.has(other) == (ordered[..done].has(other) and not @would_keep(other, feed))
    }

    prove ordered.has(link) and crossed.has(link)
    prove every next: Link {
      if crossed.has(next) and tree.rank(next) > tree.rank(link) { ordered[..done].has(next) }
    } by {
      prove ordered.has(next)
    }

    end = @service.fabric.tree.ends(link).to
    is_spare = if @service.fabric.tree.is_device(end) {
      proof a_device_needs_its_own_cable(self, feed, link)
      @is_rival(Subscription { listener: Device { node: end }, group: feed.group })
    } else {
      proof a_switch_needs_what_it_passes_on(self, feed, link)
      prove every next: Link {
        if tree.has_link(next) and tree.start(next) == end and @will_forward(next, feed) {
          spare.has(next) == not @would_keep(next, feed)
        }
      } by {
        prove crossed.has(next) or not @leads_to_rival(next, feed)
      }

      link != feed.source.uplink()
        and @service.fabric.tree.links_from(end)
          .all(next => spare.has(next) or not @will_carry(next, feed))
    }

    prove is_spare == not @would_keep(link, feed)
    if is_spare { spare.add(link) }
  }

  spare
}

// Adds the subscription of each device that's at the end of a spare branch.
fn Search.add_listeners(self, edit rivals: Set<Subscription>, feed: Feed, spare: [Link]) {
  spec tree = @service.fabric.tree

  proved require every link in spare { @will_forward(link, feed) and not @would_keep(link, feed) }
  claim rivals.keys() == after_adding((old rivals).keys(), @listeners_at(spare, feed))
  claim every rival in old rivals { rivals.has(rival) }
  claim every rival in rivals {
    (old rivals).has(rival) or @service.may_set_aside(rival, @request, @roster, @level)
  }

  claim every last in spare {
    if tree.is_device(tree.end(last)) {
      rivals.has(Subscription { listener: Device { node: tree.end(last) }, group: feed.group })
    }
  }

  for done, link in spare {
    invariant rivals.keys() == after_adding((old rivals).keys(), @listeners_at(spare[..done], feed))
    invariant every rival in old rivals { rivals.has(rival) }
    invariant every rival in rivals {
      (old rivals).has(rival) or @service.may_set_aside(rival, @request, @roster, @level)
    }

    invariant every last in spare {
      if tree.is_device(tree.end(last)) and spare[..done].has(last) {
        rivals.has(Subscription { listener: Device { node: tree.end(last) }, group: feed.group })
      }
    }

    listener = @service.device_at_end(link) else continue
    proof a_device_needs_its_own_cable(self, feed, link)
    proof adding_one_more((old rivals).keys(), @listeners_at(spare[..done], feed), Subscription {
      listener,
      group: feed.group,
    })

    rivals.add(Subscription { listener, group: feed.group })
  }
}

// A feed that's being announced may have no flags yet, so any of its branches may lead to a rival.
fn Search.follows(self, flags: Flags, link: Link, feed: Feed) -> Bool {
  claim result == @may_lead_to_rival(flags, link, feed)

  ((@request is :announce(stream) and stream.feed == feed) or flags.level(link, feed) < @level)
    and @will_carry(link, feed)
}

fn Search.will_carry(self, link: Link, feed: Feed) -> Bool {
  claim result == @will_forward(link, feed)

  @service.fabric.will_carry(@preview, link, feed)
}

fn Search.is_rival(self, subscription: Subscription) -> Bool {
  is_below(@roster, subscription, @level) and not @request.is_for(subscription)
}

// A feed, at the rate that it would have.
fn Search.stream(self, feed: Feed) -> Stream {
  claim result.feed == feed
  claim @request == :withdraw(feed) or result.rate == @service.would_rate(@request, feed)

  if @request is :announce(stream) and stream.feed == feed { return stream }
  @service.stream(feed) else panic("only a feed that's on the air has branches")
}

spec fn Search.has_suspects(self, flags: Flags, suspects: Suspects) -> Bool {
  every feed: Feed {
    links_of(suspects, feed) == @full.filter(link => @may_lead_to_rival(flags, link, feed))
  }
}

spec fn links_of(suspects: Suspects, feed: Feed) -> [Link] {
  if suspects.get(feed) is some(links) { links.keys() } else { [] }
}

// On each link that the request overloads, the plan only has what's left without the rivals.
spec fn Search.is_eased(self, plan: Plan) -> Bool {
  plan.resize == @request.resizing()
    and plan.links() == @preview.plan.links()
    and every link: Link {
      every feed: Feed {
        @service.usage(link, feed) + plan.share(link, feed)
          == if @is_full(link) {
            @least_use(link, feed)
          } else {
            @service.would_use(@request, link, feed, _ => false)
          }
      }
    }
}

spec fn Search.is_suspect(self, flags: Flags, link: Link, feed: Feed) -> Bool {
  @is_full(link) and @may_lead_to_rival(flags, link, feed)
}

spec fn Search.may_lead_to_rival(self, flags: Flags, link: Link, feed: Feed) -> Bool {
  @will_forward(link, feed) and @is_worth_following(flags, link, feed)
}

spec fn Search.is_worth_following(self, flags: Flags, link: Link, feed: Feed) -> Bool {
  flags.level(link, feed) < @level or (@request is :announce(stream) and stream.feed == feed)
}

spec fn Search.leads_to_rival(self, link: Link, feed: Feed) -> Bool {
  any listener: Device { @would_yield(link, feed, listener) }
}

// The link that a refusal names.
internal spec fn Search.blamed_link(self) -> Link? {
  if @request is :resize(Resize { link, .. }) {
    return if @least_load(link.reversed()) > @least_load(link) { link.reversed() } else { link }
  }

  links = @preview.plan.links()
  at = links.find_where(link => @least_load(link) > @service.fabric.ledger.capacity(link))
    else return none
  links[at]
}

spec fn Search.will_forward(self, link: Link, feed: Feed) -> Bool {
  @service.fabric.will_forward(@preview.plan, link, feed)
}

spec fn Search.is_full(self, link: Link) -> Bool {
  claim if result { @preview.plan.links().has(link) }

  @service.fabric.is_overloaded_by(@preview.plan, link)
}

// These are the service's specs, for this request and those who give way to it.
spec fn Search.gives_way(self, listener: Device, feed: Feed) -> Bool {
  @request.sets_aside(listener, feed, other => level_of(@roster, other) < @level)
}

spec fn Search.would_yield(self, link: Link, feed: Feed, listener: Device) -> Bool {
  @service.would_yield(@request, link, feed, listener, @roster, @level)
}

spec fn Search.would_keep(self, link: Link, feed: Feed) -> Bool {
  @service.would_need(@request, link, feed, other => level_of(@roster, other) < @level)
}

spec fn Search.least_use(self, link: Link, feed: Feed) -> Int {
  @service.would_use(@request, link, feed, other => level_of(@roster, other) < @level)
}

spec fn Search.least_load(self, link: Link) -> Int {
  @service.least_load(@request, link, @roster, @level)
}
