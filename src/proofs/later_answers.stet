// A refusal changes no later answer. It may refresh flags, so the network isn't left identical. But
// it's left alike, and two networks that are alike give the same answers and stay alike.
part of network

// Each way to change a network. The plain calls do just what their `_and_report` forms do.
pub type Call =
  | add_switch(Text, Switch, Rate)
  | add_device(Text, Switch, Rate)
  | announce(Feed, Rate)
  | withdraw(Feed)
  | subscribe(Device, Group, Sources, Priority?)
  | unsubscribe(Device, Group)
  | set_capacity(Link, Rate)

type Answer =
  | switch(Switch)
  | device(Device)
  | changes(Changes)
  | full(CableFull)
  | no_port(NoFreePort)

// One copy of a network makes a call that's refused, and the other is spared it. Then both make the
// same calls, and are asked the same questions at the end.
pub fn a_refusal_changes_no_later_answer(
  net: Network,
  refused: Call,
  later: [Call],
  switch: Switch,
  port: Port,
  link: Link,
  feed: Feed,
) -> Bool {
  claim result

  var busy = copy net, spared = copy net
  if answer(edit busy, refused) is not :full(_) | :no_port(_) { return true }
  for call in later {
    // The refusal left them alike, and each call keeps them so.
    invariant busy.is_like(spared)

    if not answer_alike(edit busy, edit spared, call) { return false }
  }

  read_alike(busy, spared, switch, port, link, feed)
}

fn answer(edit net: Network, call: Call) -> Answer {
  match call {
    :add_switch(name, parent, capacity) => Answer.switch(net.add_switch(name, parent, capacity))
    :add_device(name, parent, capacity) => :device(net.add_device(name, parent, capacity))
    :announce(feed, rate) => :changes(net.announce_and_report(feed, rate))
    :withdraw(feed) => :changes(net.withdraw_and_report(feed))
    :subscribe(listener, group, sources, priority) =>
      :changes(net.subscribe_and_report(listener, group, sources, priority))
    :unsubscribe(listener, group) => :changes(net.unsubscribe_and_report(listener, group))
    :set_capacity(link, capacity) => :changes(net.set_capacity_and_report(link, capacity))
  } catch refusal {
    match refusal {
      CableFull(full) => :full(full)
      NoFreePort(no_port) => :no_port(no_port)
    }
  }
}

fn answer_alike(edit net: Network, edit twin: Network, call: Call) -> Bool {
  proved require net.is_like(twin)
  claim result and net.is_like(twin)

  match call {
    :add_switch(_, _, _) | :add_device(_, _, _) => answer(edit net, call) == answer(edit twin, call)
    :announce(feed, rate) => announce_alike(edit net, edit twin, feed, rate)
    :withdraw(feed) => withdraw_alike(edit net, edit twin, feed)
    :subscribe(listener, group, sources, priority) =>
      subscribe_alike(edit net, edit twin, Subscription { listener, group }, sources, priority)
    :unsubscribe(listener, group) =>
      unsubscribe_alike(edit net, edit twin, Subscription { listener, group })
    :set_capacity(link, capacity) => set_capacity_alike(edit net, edit twin, link, capacity)
  }
}

fn announce_alike(edit net: Network, edit twin: Network, feed: Feed, rate: Rate) -> Bool {
  proved require net.is_like(twin)
  claim result and net.is_like(twin)

  proof like_networks_change_alike(net, twin, :announce(Stream { feed, rate }), firm, false)
  answer(edit net, :announce(feed, rate)) == answer(edit twin, :announce(feed, rate))
}

fn withdraw_alike(edit net: Network, edit twin: Network, feed: Feed) -> Bool {
  proved require net.is_like(twin)
  claim result and net.is_like(twin)

  proof like_networks_change_alike(net, twin, :withdraw(feed), firm, false)
  answer(edit net, :withdraw(feed)) == answer(edit twin, :withdraw(feed))
}

fn subscribe_alike(
  edit net: Network,
  edit twin: Network,
  own: Subscription,
  sources: Sources,
  priority: Priority?,
) -> Bool {
  proved require net.is_like(twin)
  claim result and net.is_like(twin)

  call = Call.subscribe(own.listener, own.group, sources, priority)
  proof like_networks_change_alike(net, twin, :subscribe(own, sources), priority else firm, false)
  proof like_networks_change_alike(net, twin, :subscribe(own, sources), priority else firm, true)
  answer(edit net, call) == answer(edit twin, call)
}

fn unsubscribe_alike(edit net: Network, edit twin: Network, own: Subscription) -> Bool {
  proved require net.is_like(twin)
  claim result and net.is_like(twin)

  call = Call.unsubscribe(own.listener, own.group)
  proof like_networks_change_alike(net, twin, :subscribe(own, :only([])), firm, false)
  answer(edit net, call) == answer(edit twin, call)
}

fn set_capacity_alike(edit net: Network, edit twin: Network, link: Link, capacity: Rate) -> Bool {
  proved require net.is_like(twin)
  claim result and net.is_like(twin)

  call = Call.set_capacity(link, capacity)
  proof like_networks_change_alike(net, twin, :resize(Resize { link, capacity }), firm, false)
  answer(edit net, call) == answer(edit twin, call)
}

// The feed's source and group stand for any device and group.
fn read_alike(
  net: Network,
  twin: Network,
  switch: Switch,
  port: Port,
  link: Link,
  feed: Feed,
) -> Bool {
  proved require net.is_like(twin)
  claim result

  Feed { source, group } = feed
  net.root() == twin.root()
    and net.standing(source, group) == twin.standing(source, group)
    and net.on_hold() == twin.on_hold()
    and net.why_on_hold(source, group) == twin.why_on_hold(source, group)
    and net.granted(source, group) == twin.granted(source, group)
    and net.forward(switch, feed) == twin.forward(switch, feed)
    and net.send(feed) == twin.send(feed)
    and net.load(link) == twin.load(link)
    and net.link_at(switch, port) == twin.link_at(switch, port)
    and net.device_at_end(link) == twin.device_at_end(link)
    and net.switch_at_end(link) == twin.switch_at_end(link)
    and net.name(source) == twin.name(source)
}
