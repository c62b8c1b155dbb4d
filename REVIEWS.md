# Reviews

## 2027-01-09, at b365cb6

One bug, which takes a small memory limit. No wrong count, wrong mean, lost result or panic was found.

### Bug: results that were already read shut everyone out when memory is short

**Input.** Start `STET_MEMORY=64M tmp/main --listen 127.0.0.1:9000 --events 1000`. On one connection,
send this call 2500 times in turn, reading each reply to its `end`, and forgetting none:

    histogram mass(muon1 + muon2) bins 1000 from 76 to 106 where muons >= 2; charge(muon1 + muon2) == 0; pt(muon2) > 20

**Right answer.** All are answered. README.md keeps a result for an hour "unless it has been delivered
and a new call needs its place", and says that "a script that reads its results can go on calling, and
needn't `forget` them". It does allow a refusal when memory is short, but here nothing is running, and
all that fills the memory is delivered results. The owner has already had this lockout mended once,
for the limits of 2048 and 4096.

**What it did.** Call 1370 got `error busy: memory is short`. Retrying every 20 s, the script got three
more in, and then none. A second address was refused all six times. After two minutes `status` showed
`aboard=0`, and the first ticket still fetched its result, so nothing had given way. Forgetting 100
tickets let the script go on.

With 128M, one such script finishes, a second is refused from its 750th call, and a third address from
its first. With 256M, this call is never refused, but `met+1+2+…+239 bins 1000 from 0 to 100` is, from
the second script's 9th.

### For the owner to decide

These are gaps that README.md or NOTES.md names, so they aren't counted as bugs.

- **Should one address be able to slow the others a hundredfold, even without picks?** Four calls, each
  with `sin(… * 1e300)` nested 240 deep around `met + K`, fit its budget. They took another address's
  light call from 1.1 s to 104 s. README.md gives about 23 s for a whole budget, and warns of more only
  for steps on members. Nobody would make these calls by accident.
- **Should 0 always be an exact edge in a range such as -pi to pi?** Its ends have more digits than the
  12 that NOTES.md allows for. `0 bins 26 from -3.141592653589793 to 3.141592653589793` puts every
  entry in the bin below 0, as do 52 and 94 bins. The other even counts up to 100 use the bin above. It
  only matters for a quantity that's often exactly on an edge.

NOTES.md's open question is as it says: the mean of 0 and 5e-324 is given as 0. That should hurt nobody.

### What was tried, and was right

- 2000 generated calls with picks, pairs, `by`, `sum`, `any`, `each` and undefined values, against a new
  Python model. They were then made 60 at a time, boarding at 100 places, and every digit was the same.
- About 3000 means against exact fractions, from 1e-305 to 1e15 and with terms that cancel, and 1500
  decimal ranges with a value on every edge. Most of the ticket's cases, with its partial means on a
  100 s lap.
- Odd numbers, names and bytes, nesting of 255 and 256, lines of 4096 and 4097 bytes, a line cut short,
  and sets of 1 and 10^12 events.
- Pipelined and half-closed connections, a reader that stalled for 150 s, 50 watchers of an abandoned
  call, forgetting twice, a minute's silence, and a shutdown in mid-lap followed by a restart.
- Up to 250 large calls at once in 32M to 1G, which were answered or refused, and never ended the server.
  128 connections retrying a refused call without pause slowed the scan to a third, and didn't stall it.

Not tried: waiting out a result's hour, or a real network.
