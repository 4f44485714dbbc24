// Two networks get the same calls, but one is spared every refusal and every served repeat. The
// model lets an answer name any of several full cables, and has no order for grants or receivers.
// These two have to agree on all of that.
import random
import stagecast { CableFull, Changes, NoFreePort, Switch }
import ../helpers/model { Member, Request, top_priority }
import ../helpers/rig { Rig, random_capacity, random_repeat, random_request }

type Outcome = granted(Changes) | refused(CableFull)

type Refused =
  | new_feed
  | higher_rate
  | firm
  | with_priority
  | repeat_on_hold
  | capacity
  | no_free_port

type Twins { busy: Rig, spared: Rig, full_switch: Switch, refused: List<Refused> = [] }

test "a network that's spared refusals and served repeats gives the same answers" (seed: u32) {
  set_time_limit(120s)
  _ = rehearse(seed, 150)
}

test "a spared network gives the same answers after many refusals of every kind" {
  set_time_limit(120s)
  refused = List.filled_by(12, seed => rehearse(u32(seed), 300)).flat_map(twins => twins.refused)

  // They have to have reached what they're here for.
  expect Refused.all.filter(kind => refused.count(other => other == kind) < 20) == []
}

fn rehearse(seed: u32, length: Int) -> Twins {
  var rng = random.new(seed), rig = Rig([0, 1])
  for n in 0..16 { rig.plug_in(edit rng, is_device: n >= 5) }
  full_switch = rig.net.add_switch("full", rig.net.root(), 1)
  for _ in 0..63 { _ = rig.net.add_device("idle", full_switch, 1) }

  var twins = Twins { spared: rig, busy: rig, full_switch }
  priorities = [1, 2, 7, top_priority]
  for _ in 0..length {
    if random_repeat(edit rng, twins.busy.model) is some(repeat) { twins.ask(repeat) }
    twins.ask(random_request(edit rng, rig.devices.keys(), rig.groups, priorities))
    if rng.below(3) == 0 { twins.ask(random_capacity(edit rng, rig.links.keys())) }
    if rng.below(20) == 0 { twins.refuse_a_port() }
    twins.expect_same_answers()
  }

  twins
}

fn Twins.refuse_a_port(edit self) {
  expect @busy.net.add_device("one more", @full_switch, 1) fails NoFreePort { .. }
  expect @busy.net.add_switch("one more", @full_switch, 1) fails NoFreePort { .. }
  @refused.push(:no_free_port)
}

fn Twins.ask(edit self, request: Request) {
  outcome = @busy.outcome_of(request)
  expect @spared.outcome_of(request) == outcome
  if outcome is :refused(_) {
    @refused.push(@busy.kind_of(request))
  } else if not @busy.is_served_repeat(request) {
    @spared.ask_both(request)
  }

  @busy.ask_both(request)
}

// Asks a copy, so the network itself never sees the request.
fn Rig.outcome_of(take self, request: Request) -> Outcome {
  changes = @ask_network(request) catch full { return :refused(full) }
  :granted(changes)
}

fn Rig.is_served_repeat(self, request: Request) -> Bool {
  request is :subscribe(member, wish, priority)
    and @model.wishes.has(member)
    and @model.is_repeat(member, wish, priority)
}

fn Rig.kind_of(self, refused: Request) -> Refused {
  match refused {
    :announce(feed, _) => if @model.rates.has(feed) { :higher_rate } else { :new_feed }
    :subscribe(member, wish, priority) if @model.is_repeat(member, wish, priority) =>
      :repeat_on_hold
    :subscribe(_, _, priority) => if priority == top_priority { :firm } else { :with_priority }
    :set_capacity(_, _) => :capacity
    :withdraw(_) | :leave(_) => panic("these are never refused")
  }
}

fn Twins.expect_same_answers(self) {
  busy = @busy.net
  spared = @spared.net
  expect busy.on_hold() == spared.on_hold()
  for _, link in @busy.links {
    expect busy.load(link).reserved == spared.load(link).reserved
    expect busy.load(link).capacity == spared.load(link).capacity
  }

  for number, device in @busy.devices {
    for group in @busy.groups {
      feed = @busy.feed(Member { device: number, group })
      expect busy.standing(device, feed.group) == spared.standing(device, feed.group)
      expect busy.why_on_hold(device, feed.group) == spared.why_on_hold(device, feed.group)
      expect busy.granted(device, feed.group) == spared.granted(device, feed.group)
      expect busy.send(feed) == spared.send(feed)
      for _, switch in @busy.switches {
        expect busy.forward(switch, feed) == spared.forward(switch, feed)
      }
    }
  }
}
