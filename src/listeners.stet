// One group's listeners, filed so that a source's audience is found without asking them all.
import ./sources { Filter, Heading }
import ./tree { Device }

// A heading is only in `filed` while it has a listener.
internal type Listeners {
  pub readonly filters: Map<Device, Filter> = Map(),
  filed: Map<Heading, Set<Device>> = Map(),
}
  claim every listener: Device {
    every heading: Heading {
      is_filed(@filed, heading, listener)
        == (@filters.get(listener) is some(filter) and filter.comes_under(heading))
    }
  }

internal fn Listeners.new() -> Listeners {
  claim result.filters.is_empty()

  Listeners {}
}

// Replaces a listener's filter. One that's empty isn't kept.
internal fn Listeners.keep(edit self, listener: Device, take filter: Filter) {
  claim every other: Device {
    other == listener or identical(@filters.get(other), (old @filters).get(other))
  }

  claim if @filters.get(listener) is some(kept) {
    identical(kept, filter)
  } else {
    every source: Device { not filter.wants(source) }
  }

  if @filters.get(listener) is some(replaced) { unfile(edit @filed, listener, replaced.headings()) }
  file(edit @filed, listener, filter.headings())
  if filter.is_empty() { @filters.swap_remove(listener) } else { @filters.put(listener, filter) }
}

// The listeners who want a source, in the order of `filters`.
internal fn Listeners.audience(self, source: Device) -> List<Device> {
  claim every listener: Device {
    result.has(listener) == (@filters.get(listener) is some(filter) and filter.wants(source))
  }

  (@filed_under(:any_source) + @filed_under(:source(source)))
    .filter(listener => @filters[listener].wants(source))
    .sorted_by(listener => @filters.position(listener) else panic("each of these has a filter"))
}

// How many listeners `audience` would have to ask.
internal fn Listeners.candidate_count(self, source: Device) -> Int {
  (@filed.get(:any_source)?.size else 0) + (@filed.get(:source(source))?.size else 0)
}

fn Listeners.filed_under(self, heading: Heading) -> List<Device> {
  claim every listener: Device { result.has(listener) == is_filed(@filed, heading, listener) }

  listeners = @filed.get(heading) else return []
  listeners.keys()
}

fn file(edit filed: Map<Heading, Set<Device>>, listener: Device, headings: [Heading]) {
  claim every other: Device {
    every heading: Heading {
      is_filed(filed, heading, other)
        == (is_filed(old filed, heading, other) or (other == listener and headings.has(heading)))
    }
  }

  for heading in headings { filed.get_or_insert(heading, Set()).add(listener) }
}

fn unfile(edit filed: Map<Heading, Set<Device>>, listener: Device, headings: [Heading]) {
  claim every other: Device {
    every heading: Heading {
      is_filed(filed, heading, other)
        == (is_filed(old filed, heading, other)
          and not (other == listener and headings.has(heading)))
    }
  }

  for heading in headings {
    edit listeners = filed[heading]
    listeners.swap_remove(listener)
    if listeners.is_empty() { filed.swap_remove(heading) }
  }
}

spec fn is_filed(filed: Map<Heading, Set<Device>>, heading: Heading, listener: Device) -> Bool {
  filed.get(heading) is some(listeners) and listeners.has(listener)
}
