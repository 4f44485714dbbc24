// Looks at where feeds would go under a plan that doesn't fit, and so can't be applied.
part of fabric

// A plan, with its grafts and cuts in a form that's quick to test.
internal type Preview {
  pub readonly plan: Plan,
  grafts: Set<(Feed, Link)>,
  cuts: Set<(Feed, Link)>,
}
  claim every feed: Feed {
    every link: Link {
      @grafts.has((feed, link)) == @plan.grafts.has((feed, link))
        and @cuts.has((feed, link)) == @plan.cuts.has((feed, link))
    }
  }

internal fn Preview.new(take plan: Plan) -> Preview {
  claim identical(result.plan, plan)

  Preview { grafts: Set.of(plan.grafts), cuts: Set.of(plan.cuts), plan }
}

// What `carries` would say.
internal fn Fabric.will_carry(self, preview: Preview, link: Link, feed: Feed) -> Bool {
  claim result == @will_forward(preview.plan, link, feed)

  preview.grafts.has((feed, link)) or (@carries(link, feed) and not preview.cuts.has((feed, link)))
}

// In the order in which a refusal would try them.
internal fn Fabric.overloaded_links(self, plan: Plan) -> List<Link> {
  claim every link: Link { result.has(link) == @is_overloaded_by(plan, link) }
  claim result.all_distinct(link => link)

  plan.demands.keys()
    .filter(link => @ledger.overload(link, plan.demands[link], plan.resize) is not none)
}

// Cuts a stream from those of the links that are spare.
internal fn Plan.prune(edit self, stream: Stream, links: Set<Link>, spare: Set<Link>) {
  claim @has_cut(old self, stream, link => links.has(link) and spare.has(link))
  claim if every link in links { (old self).links().has(link) } { @links() == (old self).links() }

  for link in links {
    invariant @has_cut(
      old self,
      stream,
      other => links.has(other) and not _rest.has(other) and spare.has(other),
    )
    invariant if every other in links { (old self).links().has(other) } {
      @links() == (old self).links()
    }

    if spare.has(link) { @cut(stream, link) }
  }
}

// What `forwards` would say.
internal spec fn Fabric.will_forward(self, plan: Plan, link: Link, feed: Feed) -> Bool {
  plan.leaves_open(link, feed, @forwards(link, feed))
}
