// The terms that the public calls' claims are made in.
part of network

// Only a subscription can be below `firm`, and only a repeat of one on hold gets as far as a
// change.
spec fn Network.may_be_asked(self, request: Request, level: Level, is_repeat: Bool) -> Bool {
  @service.knows_sender_of(request)
    and if request is :subscribe(own, _) {
      not is_repeat or (@held.has(own) and level_of(@roster, own) == level)
    } else {
      level == firm and not is_repeat
    }
}

// All that may differ is the levels of some flags, and proofs/later_answers.stet shows that no
// answer depends on those.
spec fn Network.is_like(self, other: Network) -> Bool {
  identical(self, Network { ..other, flags: @flags }) and @flags.have_order_of(other.flags)
}

// The subscription is there, served or on hold, with this priority and for just these sources. They
// count whether or not they're on the air, or even plugged in.
spec fn Network.has_asked_for(self, own: Subscription, sources: Sources, level: Int) -> Bool {
  opaque

  Subscription { listener, group } = own
  wants_newcomers: Bool? = if @held.has(own) and @roster.get(own) is some(terms) {
    terms.sources is not :only(_)
  } else {
    @service.filter(listener, group)?.wants_by_default
  }

  level_of(@roster, own) == level
    and wants_newcomers == (sources is not :only(_))
    and every source: Device {
      (@service.wants(listener, group, source)
          or is_asked(@roster, listener, Feed { source, group }))
        == (source != listener and asks_for(sources, source))
    }
}

// The subscription is served all that it asked for. Unless that's nothing, it has this level, and
// is the newest of that level unless it's a repeat, which keeps its turn.
spec fn Network.has_subscribed(
  self,
  before: Network,
  own: Subscription,
  sources: Sources,
  level: Int,
  is_repeat: Bool,
) -> Bool {
  Subscription { listener, group } = own
  not @held.has(own)
    and (every source: Device {
      @service.wants(listener, group, source) == (source != listener and asks_for(sources, source))
    })
    and (level < firm or not @roster.has(own))
    and if any source: Device { @service.wants(listener, group, source) } {
      level_of(@roster, own) == level
        and if is_repeat {
          @roster.get(own)?.turn == before.roster.get(own)?.turn
        } else {
          every other, _ in @roster {
            if other != own and level_of(@roster, other) == level { outranks(@roster, other, own) }
          }
        }
    } else {
      true
    }
}

// No subscription has changed, apart from `own` and from going on or off hold.
spec fn Network.keeps_others(self, before: Network, own: Subscription?) -> Bool {
  (every other: Subscription {
    other == own or identical(@roster.get(other), before.roster.get(other))
  })
    and every listener: Device {
      every feed: Feed {
        other = Subscription { listener, group: feed.group }
        other == own
          or @roster.has(other)
          or @service.wants(listener, feed.group, feed.source)
            == before.service.wants(listener, feed.group, feed.source)
      }
    }
}

// The changes list just the others that went on or off hold, and those that went on had to.
spec fn Network.is_true_report(
  self,
  changes: Changes,
  before: Network,
  own: Subscription?,
) -> Bool {
  is_in_rank_order(@roster, changes.put_on_hold)
    and is_in_rank_order(@roster, changes.restored)
    and (every rival in changes.put_on_hold { is_outranked(@service, @roster, rival) })
    and every other: Subscription {
      changes.put_on_hold.has(other) == (@held.has(other) and not before.held.has(other))
        and changes.restored.has(other)
          == (other != own and before.held.has(other) and not @held.has(other))
    }
}

// Every other listener gets what it got, unless the changes say why not.
spec fn Network.only_affects(self, changes: Changes, before: Network, own: Subscription?) -> Bool {
  every listener: Device {
    every feed: Feed {
      other = Subscription { listener, group: feed.group }
      did_get = before.service.gets(listener, feed)
      other == own
        or @service.gets(listener, feed) == did_get
        or if did_get { changes.put_on_hold.has(other) } else { changes.restored.has(other) }
    }
  }
}

// What a link would carry if only the firm subscriptions were served.
spec fn firm_load(service: Service, roster: Roster, link: Link) -> Int {
  opaque

  service.feeds.keys().sum(feed => firm_use(service, roster, link, feed))
}

spec fn firm_use(service: Service, roster: Roster, link: Link, feed: Feed) -> Int {
  if service.is_firmly_needed(link, feed, roster) { service.rate(feed) } else { 0 }
}
