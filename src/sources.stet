// Which of a group's sources a listener wants.
import ./tree { Device }

// `all` and `all_but` cover the sources that go on the air later, too.
pub type Sources = all | only(List<Device>) | all_but(List<Device>)

internal fn Sources.named(self) -> [Device] {
  match self {
    :all => []
    :only(named) | :all_but(named) => named
  }
}

// A listener's wish, in a form that's quick to test.
internal type Filter {
  listener: Device,
  pub readonly wants_by_default: Bool,
  exceptions: Set<Device>,
}

// What a listener is filed under: each source that it asks for by name, or else `any_source`.
internal type Heading = any_source | source(Device)

internal fn Filter.new(listener: Device, sources: Sources) -> Filter {
  claim every source: Device {
    result.wants(source) == (source != listener and asks_for(sources, source))
  }

  match sources {
    :all => Filter { listener, wants_by_default: true, exceptions: Set() }
    :only(named) => Filter { listener, wants_by_default: false, exceptions: Set.of(named) }
    :all_but(named) => Filter { listener, wants_by_default: true, exceptions: Set.of(named) }
  }
}

// What a listener that has no subscription wants.
internal fn Filter.nothing(listener: Device) -> Filter {
  claim every source: Device { not result.wants(source) }

  Filter { listener, wants_by_default: false, exceptions: Set() }
}

// No device gets its own packets back, since they would cross its cable twice.
internal fn Filter.wants(self, source: Device) -> Bool {
  source != @listener and @exceptions.has(source) != @wants_by_default
}

// Whether two of a listener's filters want the same sources, now and later.
internal fn Filter.agrees_with(self, other: Filter) -> Bool {
  require @listener == other.listener

  claim result
    == (@wants_by_default == other.wants_by_default
      and every source: Device { @wants(source) == other.wants(source) })

  listed = @differences(other) else return false
  listed.all(source => @wants(source) == other.wants(source))
}

internal fn Filter.is_empty(self) -> Bool {
  claim if result {
    every source: Device { not @wants(source) }
  }

  not @wants_by_default and @exceptions.is_empty()
}

internal fn Filter.headings(self) -> List<Heading> {
  claim every heading: Heading { result.has(heading) == @comes_under(heading) }

  if @wants_by_default { [:any_source] } else { @exceptions.keys().map(named => :source(named)) }
}

// The sources that it may want, or none if that could be any.
internal fn Filter.candidates(self) -> List<Device>? {
  if @wants_by_default { none } else { @exceptions.keys() }
}

// The sources that two of a listener's filters may disagree on, or none if that could be any.
internal fn Filter.differences(self, other: Filter) -> List<Device>? {
  require @listener == other.listener

  claim if result is some(listed) {
    listed.all_distinct(source => source)
      and every source: Device { listed.has(source) or @wants(source) == other.wants(source) }
  }

  if @wants_by_default != other.wants_by_default { return none }
  if other.exceptions.is_empty() { return @exceptions.keys() }
  @exceptions.union(other.exceptions).into_list()
}

internal spec fn Filter.names(self, source: Device) -> Bool { @exceptions.has(source) }

internal spec fn Filter.comes_under(self, heading: Heading) -> Bool {
  match heading {
    :any_source => @wants_by_default
    :source(source) => not @wants_by_default and @names(source)
  }
}

internal spec fn asks_for(sources: Sources, source: Device) -> Bool {
  match sources {
    :all => true
    :only(named) => named.has(source)
    :all_but(named) => not named.has(source)
  }
}
