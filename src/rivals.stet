// Finds a request's rivals: the subscriptions that give way to it, and would be behind a cable that
// it overloads. Any other that gave way would fit when it was put back, so it needn't be set aside.
part suspects, spare_branches, specs/rivals, proofs/rival_order, proofs/rivals

import ./bandwidth { Resize }
import ./fabric {
  CableFull, Plan, Preview, Stream, a_route_runs_from_cable_to_cable,
  only_its_listener_needs_a_downlink, routes_share_their_beginning,
}
import ./flags { Flags, flags_lead_all_the_way }
import ./forwarding { Feed, Subscription }
import ./orders {
  a_narrower_filter_prevails, adding_one_more, after_adding, one_more_key_is_filtered,
}
import ./priorities { Level, Roster, is_below, level_of }
import ./service { Request, Service, a_plan_books_the_difference, a_request_that_adds_nothing_fits }
import ./tree {
  Device, Link, a_device_has_one_cable, a_device_is_a_dead_end, a_finished_spread_stays,
  a_link_joins_two_nodes, a_path_grows_by_one_link, a_path_has_its_beginning,
  a_path_is_followed_to_its_end, detours_keep_the_order, ranks_rise_along_a_path,
}

// A search only reads the service, so a refusal has nothing to undo. `full` has the links that the
// request overloads. The flags are passed to just the steps that follow them, since nothing else
// may depend on their levels.
internal type Search {
  pub readonly service: read Service,
  pub readonly roster: read Roster,
  pub readonly request: read Request,
  pub readonly level: Level,
  preview: Preview,
  full: List<Link>,
}
  claim @service.knows_sender_of(@request) and @service.is_plan_for(@preview.plan, @request)
  claim @full.all_distinct(link => link) and every link: Link { @full.has(link) == @is_full(link) }

internal fn Search.new(service: Service, roster: Roster, request: Request, level: Level) -> Search {
  proved require service.knows_sender_of(request)
  claim identical(result.service, service) and identical(result.roster, roster)
  claim result.request == request and result.level == level

  plan = service.plan(request, roster, level)
  full = service.fabric.overloaded_links(plan)
  Search { service, roster, request, level, full, preview: Preview(plan) }
}

// Returns the rivals, or fails if a cable is too full even without them. The flags that led to a
// refusal are refreshed, but neither answer depends on which were stale.
internal fn Search.run(self, edit flags: Flags) -> List<Subscription> fails CableFull {
  proved require flags.cover(@service, @roster)
  claim terminates
  claim succeeds == @service.can_make_room(@request, @roster, @level)
  claim if succeeds {
    @service.are_rivals(result, @request, @roster, @level)
      and result == @rivals_in_order(@feeds_in_order(old flags))
      and identical(flags, old flags)
  }

  claim if fails CableFull(full) {
    @service.fabric.is_true_refusal(
      full,
      @request.resizing(),
      link => @service.least_load(@request, link, @roster, @level),
    )
      and full.link == @blamed_link()
      and flags.are_refreshed_from(old flags, @service, @roster)
  }

  suspects = @suspects(flags)
  (rivals, eased) = @rivals(flags, suspects)
  @check(eased) catch refusal {
    for feed, full in suspects { flags.refresh(@service, @roster, feed, full, @level) }

    fail refusal
  }

  rivals
}

// Returns the rivals, and the request's plan without the branches that only they need on full
// links.
fn Search.rivals(self, flags: Flags, suspects: Suspects) -> (List<Subscription>, Plan) {
  proved require flags.cover(@service, @roster) and @has_suspects(flags, suspects)
  claim terminates
  claim @service.are_rivals(result.0, @request, @roster, @level) and @is_eased(result.1)
  claim result.0 == @rivals_in_order(@feeds_in_order(flags))

  var rivals = Set<Subscription>(), eased = copy @preview.plan
  feeds = @in_flag_order(flags, suspects)
  for done, feed in feeds {
    invariant eased.resize == @request.resizing() and eased.links() == @preview.plan.links()
    invariant every rival in rivals { @service.may_set_aside(rival, @request, @roster, @level) }
    invariant every other: Feed {
      every link: Link {
        if @is_suspect(flags, link, other) and feeds[..done].has(other) {
          @service.usage(link, other) + eased.share(link, other) == @least_use(link, other)
        } else {
          eased.share(link, other) == @preview.plan.share(link, other)
        }
      }
    }

    invariant every other: Feed {
      every link: Link {
        every listener: Device {
          if @is_suspect(flags, link, other)
              and feeds[..done].has(other)
              and @would_yield(link, other, listener) {
            rivals.has(Subscription { listener, group: other.group })
          }
        }
      }
    }

    invariant rivals.keys() == @rivals_in_order(feeds[..done].filter(other => @has_rivals(other)))

    full = suspects[feed]
    prove not feeds[..done].has(feed)
    prove every link: Link { full.has(link) == @is_suspect(flags, link, feed) }
    proof one_more_feed_adds_its_rivals(self, feeds[..done], feed)
    @ease(edit eased, edit rivals, flags, feed, full)
  }

  prove every feed: Feed {
    every link: Link {
      if @is_suspect(flags, link, feed) { links_of(suspects, feed).has(link) and feeds.has(feed) }
    }
  }

  proof only_suspects_have_rivals(self, flags)
  (rivals.into_list(), eased)
}

// Fails if a cable is too full even without the rivals.
fn Search.check(self, eased: Plan) fails CableFull {
  proved require @is_eased(eased)
  claim succeeds == @service.can_make_room(@request, @roster, @level)
  claim if fails CableFull(full) { full.link == @blamed_link() }
  claim if fails CableFull(full) {
    @service.fabric.is_true_refusal(
      full,
      @request.resizing(),
      link => @service.least_load(@request, link, @roster, @level),
    )
  }

  proof an_eased_plan_books_what_stays(self, eased)
  @service.fabric.check(eased) catch full {
    proof if @request is :resize(resize) {
      a_new_capacity_only_overloads_its_cable(self, resize)
    } else {
      prove every link: Link {
        @service.fabric.is_overloaded_by(eased, link)
          == (@least_load(link) > @service.fabric.ledger.capacity(link))
      }
    }

    fail full
  }
}

fn Search.will_carry(self, link: Link, feed: Feed) -> Bool {
  claim result == @will_forward(link, feed)

  @service.fabric.will_carry(@preview, link, feed)
}
