// Measures work and memory by the runtime's own counts, which are the same on any machine.
import runtime
import stagecast { Network }
import tasks

const memory_limit = 1 << 30

// What each kind of call cost, by its name.
pub type Costs = Map<Text, Int>

pub fn steps_to<E>(call: fn() fails E) -> Int fails E {
  before = steps_so_far()
  call()
  steps_so_far() - before
}

// The calls that cost at least twice as much in the large network.
pub fn doubled(small: Costs, large: Costs) -> List<Text> {
  large.keys().filter(call => large[call] >= 2 * small[call])
}

// The runtime only counts bytes against a limit, so `bytes_held` has to be called inside this.
pub fn metered<R: Copy + Owned, E: Copy>(work: concurrent fn() -> R fails E) -> R
    fails E | tasks.StopReport {
  tasks.isolated(limits: tasks.Limits { memory: memory_limit }, work)
}

// A value is freed after its last use, so this borrows the network that it's meant to count.
pub fn bytes_held(_net: Network) -> Int {
  memory_limit - (runtime.read(:memory_left) else panic("this is only called inside `metered`"))
}

fn steps_so_far() -> Int {
  runtime.read(:test_steps) else panic("this is only called in a test")
}
