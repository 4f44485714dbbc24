import ./sources { Sources }
import ./tree { Node }

fn device(number: u32) -> Device { Device { node: Node(number) } }

fn Listeners.subscribe(edit self, number: u32, sources: Sources) {
  @keep(device(number), Filter(device(number), sources))
}

test "an audience is in the order that it joined, however each asked for the source" {
  var listeners = Listeners()
  camera = device(9)
  listeners.subscribe(3, :only([camera]))
  listeners.subscribe(1, :all)
  listeners.subscribe(4, :all_but([camera]))
  listeners.subscribe(2, :only([device(8), camera]))
  expect listeners.audience(camera) == [device(3), device(1), device(2)]
}

test "a source isn't in its own audience, even if it names itself" {
  var listeners = Listeners()
  listeners.subscribe(9, :only([device(9)]))
  expect listeners.audience(device(9)).is_empty()
}

test "a heading is forgotten with its last listener" {
  var listeners = Listeners()
  listeners.subscribe(1, :all)
  for number in 2..100 { listeners.subscribe(1, :only([device(u32(number))])) }
  expect listeners.filed.keys() == [:source(device(99))]
}
