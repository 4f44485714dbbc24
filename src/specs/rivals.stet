// The terms that a search's claims are made in.
part of rivals

spec fn Search.has_suspects(self, flags: Flags, suspects: Suspects) -> Bool {
  every feed: Feed {
    links_of(suspects, feed) == @full.filter(link => @may_lead_to_rival(flags, link, feed))
  }
}

spec fn links_of(suspects: Suspects, feed: Feed) -> [Link] {
  if suspects.get(feed) is some(links) { links.keys() } else { [] }
}

// On each link that the request overloads, the plan only has what's left without the rivals.
spec fn Search.is_eased(self, plan: Plan) -> Bool {
  plan.resize == @request.resizing()
    and plan.links() == @preview.plan.links()
    and every link: Link {
      every feed: Feed {
        @service.usage(link, feed) + plan.share(link, feed)
          == if @is_full(link) {
            @least_use(link, feed)
          } else {
            @service.would_use(@request, link, feed, _ => false)
          }
      }
    }
}

spec fn Search.is_suspect(self, flags: Flags, link: Link, feed: Feed) -> Bool {
  @is_full(link) and @may_lead_to_rival(flags, link, feed)
}

spec fn Search.may_lead_to_rival(self, flags: Flags, link: Link, feed: Feed) -> Bool {
  @will_forward(link, feed) and @is_worth_following(flags, link, feed)
}

spec fn Search.is_worth_following(self, flags: Flags, link: Link, feed: Feed) -> Bool {
  flags.level(link, feed) < @level or (@request is :announce(stream) and stream.feed == feed)
}

spec fn Search.leads_to_rival(self, link: Link, feed: Feed) -> Bool {
  any listener: Device { @would_yield(link, feed, listener) }
}

// The link that a refusal names.
internal spec fn Search.blamed_link(self) -> Link? {
  if @request is :resize(Resize { link, .. }) {
    return if @least_load(link.reversed()) > @least_load(link) { link.reversed() } else { link }
  }

  links = @preview.plan.links()
  at = links.find_where(link => @least_load(link) > @service.fabric.ledger.capacity(link))
    else return none
  links[at]
}

spec fn Search.will_forward(self, link: Link, feed: Feed) -> Bool {
  @service.fabric.will_forward(@preview.plan, link, feed)
}

spec fn Search.is_full(self, link: Link) -> Bool {
  claim if result { @preview.plan.links().has(link) }

  @service.fabric.is_overloaded_by(@preview.plan, link)
}

// These are the service's specs, for this request and those who give way to it.
spec fn Search.gives_way(self, listener: Device, feed: Feed) -> Bool {
  @request.sets_aside(listener, feed, other => level_of(@roster, other) < @level)
}

spec fn Search.would_yield(self, link: Link, feed: Feed, listener: Device) -> Bool {
  @service.would_yield(@request, link, feed, listener, @roster, @level)
}

spec fn Search.would_keep(self, link: Link, feed: Feed) -> Bool {
  @service.would_need(@request, link, feed, other => level_of(@roster, other) < @level)
}

spec fn Search.least_use(self, link: Link, feed: Feed) -> Int {
  @service.would_use(@request, link, feed, other => level_of(@roster, other) < @level)
}

spec fn Search.least_load(self, link: Link) -> Int {
  @service.least_load(@request, link, @roster, @level)
}
