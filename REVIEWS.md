# Reviews

## 2027-01-08, at 3b7ff99
**No bug found.**

### What I tried
All of it ran from a separate project that imports the package.
- 300,000 random calls on 2,500 small trees, against a new model in Python. They had many equal
  priorities, devices that name themselves, repeated and empty lists of sources, parts added
  midway, and rates near the largest Int. They led to about 55,000 refusals, 17,000 holds and 8,000
  restorations. After each call I compared the report or refusal, loads, holds and their reasons,
  standings, grants and deliveries, both by `send` and by moving the packet with `forward`. All agreed.
- README.md's examples, all 64 ports in use, empty and non-ASCII names, and a copy of a network.
- The same calls timed with and without holds, and the gaps that README.md and NOTES.md name.

### For the owner to decide
The tickets or README.md allow each of these, but each could hurt a user.

1. **Lending part of a trunk and getting it back can leave priority 7 waiting for priority 1.** Behind
   a trunk of 1000 Mbit/s, M gets 600 at priority 7, and N's 450 at priority 1 is on hold. Changing
   the trunk to 500 puts M on hold and restores N. Changing it back to 1000 leaves M on hold, since
   coming back displaces nobody. M has to subscribe again. Should a raised capacity go to the higher
   priority?
2. **Holds slow every change, even in a shallow tree.** README.md says that each change tries each
   hold, but only warns of trees that are thousands of switches deep. These are at most four deep,
   apart from the last. At the size of an opera house, the cost is small.

   | Calls | With holds | With room for all |
   |-|-|-|
   | 200 sources announce 1 Mbit/s each to 200 listeners behind a trunk of 100 | 0.2 s | not timed |
   | The same, with 1,000 of each | 28 s | 0.4 s |
   | After that, one subscription to another group, away from the trunk | 56 ms | 14 µs |
   | 50,000 sources announce to just one such listener | 106 s | 0.1 s |
   | 30,000 listeners to one feed leave, one by one | 77 s | 10 ms |
   | One lower capacity puts 20,000 on hold along a chain of 20,000 switches | 9 s | not timed |

3. **A refused capacity is worded as if the cable had it, and its `needed` may not be enough.** A trunk
   of 1000 carries a firm 600 toward the booth and a firm 700 back. Asking for 500 gives "it carries
   600 Mbit/s of 500 Mbit/s, and would need 600 Mbit/s". Asking for 600 is then refused too, and needs
   700. This belongs with the open question in NOTES.md.
4. **Another network's link can change a capacity here, with no warning.** I passed the link of another
   network's first device to `set_capacity`. It cut this network's trunk to 100 Mbit/s, and put a
   subscription on hold. The owner accepted this limit before capacities could be changed.

Colliding group numbers did no harm: with 4,000 at one switch, `forward` was right and took 2 µs.

### What's called proved
I read each sentence against its claims. They hold, apart from one corner, and README.md now says
these too:
- It said that a subscription that succeeds is served, but `:only([])` leaves it absent. What's proved
  is that it isn't on hold.
- Only higher ranks can put a subscription on hold, but lower ones can keep it there (see 1).
- No claim says that every subscription or announcement that fits puts nobody on hold. That's tested.
- `device_at_end` is only tested. In a copy where it gave the wrong end of the link, all 413 claims were
  still proved, and two tests failed.

## 2027-01-08, at 70f1e52
**No bug found.** This looked where the review above didn't.

### What I tried
All of it ran from separate projects that import the package.
- Whether older programs get the same answers. 200,000 random firm calls printed the same bytes here
  as at f27c833, 8b2607d and 25657e3, and so did 200,000 with priorities at 25657e3. The benchmark is
  as fast as at the last two, within this machine's noise.
- 160,000 random calls on 400 larger trees, against a new model in Python. They had up to 140 parts,
  full switches, routes of up to 83 cables, and the lowest and highest group numbers. I compared
  reports, loads, grants, receivers and the exact words of each refusal and reason. In 15,000 refusals
  several links were overloaded, and the one named always met the rule in NOTES.md. All agreed.
- Making up a device, by JSON, empty braces or a private module. None of them builds.
- Two million groups that came and went among holds and new capacities. Memory stayed under 14 MB.
- `stet release` of a program that imports the package, and `subscribe` passed as a function.
- The time that refusals take, and the rules in NOTES.md that could surprise a user.

### For the owner to decide
The tickets or NOTES.md allow each of these, but each could hurt a user. Rates are in Mbit/s, and the
last three start from the network in the ticket on changing a capacity.

1. **Priorities make refusals thousands of times slower in a large network, with nobody on hold.** I
   gave the benchmark's network cables that fill up (1000 for a device's), and made random
   subscriptions. With all of them at priority 1, nobody can give way, so the answers are those for
   firm ones. The ticket lets work grow with the subscriptions on a full cable, and an opera house
   wouldn't notice, so I don't call it a bug. But README.md's times are all for trunks that never
   fill. Should networks this large be fast when they're full?

   | Subscriptions | Firm | All at priority 1 |
   |-|-|-|
   | 20,000, with trunks of 1000 (16,750 are refused either way) | 0.04 s | 99 s |
   | 200,000, with trunks of 10,000 | 0.8 s | stopped at 92,000, after 8 minutes |
   | 2,000, with just 16 switches, 320 devices and 500 feeds of 10 | under 0.01 s | 0.3 s |

   Two smaller costs go beyond what README.md's "Speed" would lead you to expect:
   - A refusal can grow with the tree's depth, and not its logarithm. A laptop on a cable of 100 gets
     one feed of 60, and asks for another that's already at its switch. At priority 5, refusing it
     took 1.4 µs with the sources 10 switches away, 44 µs at 1,000 and 6 ms at 100,000. Firm, it took
     0.1 µs at each. Does rule 11 in NOTES.md mean to allow for the length of a rival's route?
   - The cost outlasts its cause. With 10,000 firm listeners to one feed behind a full trunk, and one
     priority in use elsewhere, a refusal took 0.7 µs. Once a laptop there had taken that feed at
     priority 1 and left again, each took 810 µs.
2. **One stray feed can cut the lighting desk off from its console.** The desk takes group 3 at
   priority 7, and gets the console's 8. Camera A announces 100 on group 3 by mistake. That succeeds,
   the desk goes on hold whole, and the console's packets reach nobody. Plain `announce` says nothing.
   The desk has to be firm, or name its source. Should a new feed cost a listener the ones that it has?
3. **A camera that restarts can be locked out.** M takes group 1, firm. A withdraws, and the desk then
   takes group 1, firm, which costs nothing yet. A announces its 600 again and is refused for the
   desk's cable, so M has no picture. Had A stayed on the air, the desk would have been refused instead.
4. **Repeating a subscription changes who gives way.** M takes group 1 and then N group 2, both at
   priority 4. The desk takes group 3, firm, which puts N on hold. If M first repeats its very same
   call, M goes on hold instead. So a program that retries or refreshes its subscriptions loses their
   places. Should a repeat that changes nothing keep its age?
