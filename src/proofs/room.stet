// Why the rivals that are found are all that a request has to set aside.
part of service

// It has the request's plan, and shows the way to each listener that would yield.
spec fn Service.is_preview_of(
  self,
  preview: Preview,
  request: Request,
  gives_way: fn(Subscription) -> Bool,
) -> Bool {
  @is_plan_for(preview.plan, request) and every link: Link {
    every feed: Feed {
      every listener: Device {
        if @would_yield(request, link, feed, listener, gives_way) {
          @fabric.may_lead_to_rival(preview, link, feed)
        }
      }
    }
  }
}

proof fn raised_flags_hide_nobody(
  before: Service,
  after: Service,
  feed: Feed,
  roster: Roster,
  level: Level,
) {
  require before.has_flags_for(roster), after.differs_only_in_flags(before)
  require after.fabric.has_raised_flags(
    before.fabric,
    feed,
    level,
    listener => is_below(roster, Subscription { listener, group: feed.group }, level),
  )
  claim after.has_flags_for(roster)

  prove every listener: Device {
    if after.gets(listener, feed)
        and is_below(roster, Subscription { listener, group: feed.group }, level) {
      after.is_flagged(listener, feed, roster)
    }
  } by {
    a_route_runs_from_cable_to_cable(after.fabric, feed, listener)
  }
}

spec fn Service.has_set_aside(self, before: Service, is_aside: fn(Subscription) -> Bool) -> Bool {
  @keeps_wiring_of(before)
    and @keeps_flags_of(before)
    and (every feed: Feed { @rate(feed) == before.rate(feed) })
    and every listener: Device {
      every feed: Feed {
        @wants(listener, feed.group, feed.source)
          == (before.wants(listener, feed.group, feed.source)
            and not is_aside(Subscription { listener, group: feed.group }))
      }
    }
}

proof fn a_plan_reaches_those_who_would_want_it(
  service: Service,
  request: Request,
  plan: Plan,
  feed: Feed,
) {
  require service.knows_sender_of(request),
    service.is_plan_for(plan, request),
    service.would_rate(request, feed) > 0
  claim service.fabric.tree.is_device(feed.source.node)
  claim every link: Link {
    if service.fabric.will_forward(plan, link, feed) { service.fabric.tree.has_link(link) }
  }

  claim every listener: Device {
    if service.would_want(request, listener, feed) {
      service.fabric.will_reach(plan, feed, listener)
    }
  } by {
    a_route_runs_from_cable_to_cable(service.fabric, feed, listener)
  }

  claim every listener: Device {
    if service.fabric.tree.is_device(listener.node)
        and service.fabric.will_forward(plan, listener.downlink(), feed) {
      service.would_want(request, listener, feed)
    }
  } by {
    only_its_listener_needs_a_downlink(service.fabric, feed, listener)
  }

  claim service.fabric.will_be_routed(plan, feed)
}

// A feed that isn't a suspect on a full link has no listener there that gives way.
proof fn only_suspects_have_rivals(
  service: Service,
  request: Request,
  preview: Preview,
  gives_way: fn(Subscription) -> Bool,
) {
  spec plan = preview.plan

  require service.is_preview_of(preview, request, gives_way)

  claim every link: Link {
    every feed: Feed {
      every listener: Device {
        if service.fabric.is_overloaded_by(plan, link)
            and service.would_yield(request, link, feed, listener, gives_way) {
          service.fabric.is_suspect(preview, link, feed)
        }
      }
    }
  }

  claim every link: Link {
    every feed: Feed {
      if service.fabric.is_overloaded_by(plan, link)
          and not service.fabric.is_suspect(preview, link, feed) {
        service.would_use(request, link, feed, gives_way)
          == service.would_use(request, link, feed, _ => false)
      }
    }
  }
}

// On a full link it books what would be left, and on any other there's room either way.
proof fn an_eased_plan_books_what_stays(
  service: Service,
  request: Request,
  plan: Plan,
  eased: Plan,
  gives_way: fn(Subscription) -> Bool,
) {
  require plan.resize == request.resizing()
  require every link: Link {
    service.fabric.ledger.reserved(link) + plan.demand(link)
      == service.load_after(request, link, _ => false)
  }

  require every link: Link {
    every feed: Feed {
      service.usage(link, feed) + eased.share(link, feed)
        == if service.fabric.is_overloaded_by(plan, link) {
          service.would_use(request, link, feed, gives_way)
        } else {
          service.would_use(request, link, feed, _ => false)
        }
    }
  }

  claim every link: Link {
    booked = service.fabric.ledger.reserved(link) + eased.demand(link)
    left = service.load_after(request, link, gives_way)
    booked == left or left <= booked <= service.capacity_after(request, link)
  } by {
    feeds = service.feeds_after(request)
    a_plan_books_the_difference(
      service,
      eased,
      feeds,
      (used, feed) => service.usage(used, feed) + eased.share(used, feed),
    )
    sum_le(
      feeds.keys(),
      feed => service.would_use(request, link, feed, gives_way),
      feed => service.would_use(request, link, feed, _ => false),
    )
  }
}

proof fn without_its_rivals_a_request_fits(
  before: Service,
  after: Service,
  request: Request,
  rivals: Set<Subscription>,
  gives_way: fn(Subscription) -> Bool,
) {
  require before.are_rivals(rivals, request, gives_way), before.has_room_for(request, gives_way)
  require after.has_set_aside(before, other => rivals.has(other))
  claim every link: Link {
    after.load_after(request, link, _ => false) <= after.capacity_after(request, link)
  } by {
    if before.load_after(request, link, _ => false) <= before.capacity_after(request, link) {
      totals_compare(
        after.feeds_after(request),
        feed => after.would_use(request, link, feed, _ => false),
        before.feeds_after(request),
        feed => before.would_use(request, link, feed, _ => false),
      )
    } else {
      totals_compare(
        after.feeds_after(request),
        feed => after.would_use(request, link, feed, _ => false),
        before.feeds_after(request),
        feed => before.would_use(request, link, feed, gives_way),
      )
    }
  }
}

// A request that didn't fit still doesn't, if no feed would take up any less.
internal proof fn a_lack_of_room_carries_over(
  request: Request,
  before: Service,
  was_aside: fn(Subscription) -> Bool,
  after: Service,
  is_aside: fn(Subscription) -> Bool,
) {
  require before.knows_sender_of(request), not before.has_room_for(request, was_aside)
  require every link: Link {
    if before.fabric.tree.has_link(link) {
      after.capacity_after(request, link) <= before.capacity_after(request, link)
    }
  }

  require every link: Link {
    every feed: Feed {
      before.would_use(request, link, feed, was_aside)
        <= after.would_use(request, link, feed, is_aside)
    }
  }

  claim not after.has_room_for(request, is_aside)

  prove every link: Link {
    if before.load_after(request, link, was_aside) > before.capacity_after(request, link) {
      after.load_after(request, link, is_aside) > after.capacity_after(request, link)
    }
  } by {
    totals_compare(
      before.feeds_after(request),
      feed => before.would_use(request, link, feed, was_aside),
      after.feeds_after(request),
      feed => after.would_use(request, link, feed, is_aside),
    )
    if not before.fabric.tree.has_link(link) {
      totals_compare(
        before.feeds_after(request),
        feed => before.would_use(request, link, feed, was_aside),
        SpecSet<Feed>(),
        _ => 0,
      )
    }
  }
}

spec fn Service.traffic_with(self, stream: Stream, link: Link) -> Int {
  @fabric.ledger.reserved(link) + stream.rate - @usage(link, stream.feed)
}

proof fn an_unflagged_link_loses_nothing(
  service: Service,
  stream: Stream,
  roster: Roster,
  link: Link,
) {
  spec request = Request.announce(stream)

  require service.has_flags_for(roster), service.is_firmly_needed(link, stream.feed, roster)
  require every feed: Feed { service.fabric.flags.level(link, feed) == firm }

  claim service.load_after(request, link, other => level_of(roster, other) < firm)
    == service.traffic_with(stream, link)

  feeds = service.feeds_after(request)
  totals_compare(
    feeds,
    feed => service.usage(link, feed),
    service.feeds,
    feed => service.usage(link, feed),
  )
  totals_compare(
    service.feeds,
    feed => service.usage(link, feed),
    feeds,
    feed => service.usage(link, feed),
  )
  prove feeds.keys().has(stream.feed)
  at = feeds.keys().find(stream.feed) else return
  prove every feed: Feed {
    service.would_use(request, link, feed, other => level_of(roster, other) < firm)
      == if feed == stream.feed { stream.rate } else { service.usage(link, feed) }
  }

  sum_differs_at(
    feeds.keys(),
    at,
    feed => service.would_use(request, link, feed, other => level_of(roster, other) < firm),
    feed => service.usage(link, feed),
  )
}
