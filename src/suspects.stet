// A search's first step: which feeds may lead to rivals over the full links, and in what order to
// try them.
part of rivals

// The feeds that may lead to rivals over overloaded links, each with those links.
type Suspects = Map<Feed, Set<Link>>

fn Search.suspects(self, flags: Flags) -> Suspects {
  claim @has_suspects(flags, result)

  var suspects = Suspects()
  for done, link in @full {
    invariant every feed: Feed {
      links_of(suspects, feed)
        == @full[..done].filter(other => @may_lead_to_rival(flags, other, feed))
    }

    @add_suspects(edit suspects, flags, link)
  }

  suspects
}

fn Search.add_suspects(self, edit suspects: Suspects, flags: Flags, link: Link) {
  proved require every feed: Feed { not links_of(suspects, feed).has(link) }
  claim every feed: Feed {
    links_of(suspects, feed)
      == links_of(old suspects, feed)
        + if @may_lead_to_rival(flags, link, feed) { [link] } else { [] }
  }

  var feeds = flags.feeds_below(link, @level)
  if @request is :announce(stream) { feeds.push(stream.feed) }
  for done, feed in feeds {
    invariant every other: Feed {
      is_added = feeds[..done].has(other) and @will_forward(link, other)
      links_of(suspects, other)
        == links_of(old suspects, other) + if is_added { [link] } else { [] }
    }

    if @will_carry(link, feed) { suspects.get_or_insert(feed, Set()).add(link) }
  }
}

// The suspects in the order of their flags on the full links. Rivals are set aside in this order,
// which decides which of several full cables a later refusal names. So it mustn't depend on the
// flags' levels, which a refusal may change.
fn Search.in_flag_order(self, flags: Flags, suspects: Suspects) -> List<Feed> {
  proved require flags.cover(@service, @roster) and @has_suspects(flags, suspects)
  claim result.all_distinct(feed => feed)
  claim every feed: Feed {
    if links_of(suspects, feed).size > 0 { result.has(feed) }
  }

  claim result.filter(feed => @has_rivals(feed)) == @feeds_in_order(flags)

  feeds = Set.of(suspects.keys())
  var ordered = Set<Feed>()
  proof feeds_with_rivals_are_suspects(self, flags, suspects)
  for done, link in @full {
    invariant every feed: Feed {
      if feeds.has(feed) and any other in @full[..done] {
        flags.order(other).has(feed) and @will_forward(other, feed)
      } {
        ordered.has(feed)
      }
    }

    invariant ordered.keys().filter(feed => @has_rivals(feed))
      == @flagged_in_order(flags, @full[..done])

    @add_flagged(edit ordered, flags, feeds, link)
  }

  if @request is :announce(stream) and feeds.has(stream.feed) {
    proof one_more_key_is_filtered(ordered.keys(), stream.feed, feed => @has_rivals(feed))
    ordered.add(stream.feed)
  }

  prove ordered.keys().filter(feed => @has_rivals(feed)) == @feeds_in_order(flags)
  ordered.into_list()
}

fn Search.add_flagged(self, edit ordered: Set<Feed>, flags: Flags, feeds: Set<Feed>, link: Link) {
  proved require every feed: Feed {
    if @has_rivals(feed) { feeds.has(feed) }
  }

  claim every feed: Feed {
    ordered.has(feed)
      == ((old ordered).has(feed)
        or (feeds.has(feed) and flags.order(link).has(feed) and @will_forward(link, feed)))
  }

  claim ordered.keys().filter(feed => @has_rivals(feed))
    == @after_flags((old ordered).keys().filter(feed => @has_rivals(feed)), link, flags.order(link))

  flagged = flags.in_order(link, feeds)
  for done, feed in flagged {
    invariant every other: Feed {
      ordered.has(other)
        == ((old ordered).has(other) or (flagged[..done].has(other) and @will_forward(link, other)))
    }

    invariant ordered.keys().filter(other => @has_rivals(other)) == @after_flags(
      (old ordered).keys().filter(other => @has_rivals(other)),
      link,
      flagged[..done],
    )

    proof one_more_key_is_filtered(ordered.keys(), feed, other => @has_rivals(other))
    if @will_carry(link, feed) { ordered.add(feed) }
  }

  proof only_suspects_are_listed(
    self,
    (old ordered).keys().filter(feed => @has_rivals(feed)),
    link,
    flags.order(link),
    feeds,
  )
}
