# Reviews

## 2027-01-08, at 3b7ff99
**No bug found.**

### What I tried
All of it ran from a separate project that imports the package.
- 300,000 random calls on 2,500 small trees, against a new model in Python. They had many equal
  priorities, devices that name themselves, repeated and empty lists of sources, parts added
  midway, and rates near the largest Int. They led to about 55,000 refusals, 17,000 holds and 8,000
  restorations. After each call I compared the report or refusal, loads, holds and their reasons,
  standings, grants and deliveries, both by `send` and by moving the packet with `forward`. All agreed.
- README.md's examples, all 64 ports in use, empty and non-ASCII names, and a copy of a network.
- The same calls timed with and without holds, and the gaps that README.md and NOTES.md name.

### For the owner to decide
The tickets or README.md allow each of these, but each could hurt a user.

1. **Lending part of a trunk and getting it back can leave priority 7 waiting for priority 1.** Behind
   a trunk of 1000 Mbit/s, M gets 600 at priority 7, and N's 450 at priority 1 is on hold. Changing
   the trunk to 500 puts M on hold and restores N. Changing it back to 1000 leaves M on hold, since
   coming back displaces nobody. M has to subscribe again. Should a raised capacity go to the higher
   priority?
2. **Holds slow every change, even in a shallow tree.** README.md says that each change tries each
   hold, but only warns of trees that are thousands of switches deep. These are at most four deep,
   apart from the last. At the size of an opera house, the cost is small.

   | Calls | With holds | With room for all |
   |-|-|-|
   | 200 sources announce 1 Mbit/s each to 200 listeners behind a trunk of 100 | 0.2 s | not timed |
   | The same, with 1,000 of each | 28 s | 0.4 s |
   | After that, one subscription to another group, away from the trunk | 56 ms | 14 µs |
   | 50,000 sources announce to just one such listener | 106 s | 0.1 s |
   | 30,000 listeners to one feed leave, one by one | 77 s | 10 ms |
   | One lower capacity puts 20,000 on hold along a chain of 20,000 switches | 9 s | not timed |

3. **A refused capacity is worded as if the cable had it, and its `needed` may not be enough.** A trunk
   of 1000 carries a firm 600 toward the booth and a firm 700 back. Asking for 500 gives "it carries
   600 Mbit/s of 500 Mbit/s, and would need 600 Mbit/s". Asking for 600 is then refused too, and needs
   700. This belongs with the open question in NOTES.md.
4. **Another network's link can change a capacity here, with no warning.** I passed the link of another
   network's first device to `set_capacity`. It cut this network's trunk to 100 Mbit/s, and put a
   subscription on hold. The owner accepted this limit before capacities could be changed.

Colliding group numbers did no harm: with 4,000 at one switch, `forward` was right and took 2 µs.

### What's called proved
I read each sentence against its claims. They hold, apart from one corner, and README.md now says
these too:
- It said that a subscription that succeeds is served, but `:only([])` leaves it absent. What's proved
  is that it isn't on hold.
- Only higher ranks can put a subscription on hold, but lower ones can keep it there (see 1).
- No claim says that every subscription or announcement that fits puts nobody on hold. That's tested.
- `device_at_end` is only tested. In a copy where it gave the wrong end of the link, all 413 claims were
  still proved, and two tests failed.
