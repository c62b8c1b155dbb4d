# Reviews

## 2027-01-09, at ea05ed3

No new bug. This review looked where the one below didn't. That one's bug is still there: with 64M, call
1370 is refused. The script can go on again once its results' hour is over.

### For the owner to decide

- **Should one address be able to take all of the memory for running calls?** NOTES.md sets memory aside
  for each call as if it shared nothing, so this isn't counted as a bug. But unlike the other limits, it
  has no share for each address, and an ordinary scan of cuts reaches it.
  - With `STET_MEMORY=1G`, send README.md's `each clean` call from one address on 120 connections, with
    0 to 119 in place of its last `50`. 110 get tickets, and they need only 300 calculations and 19 MB.
    Another address then gets `error busy: memory is short`, even for `met bins 10 from 0 to 100`.
  - While 128 such connections kept calling, another address's Z call was refused 19 times in 28. With
    2G it was never refused. With 256M, 27 calls fill the server.
  - A large machine doesn't stop someone who means it. With 24 GB, 59 copies of a call that matches pairs
    with pairs, and two small calls, shut another address out for their 9 s lap. The server used 30 MB.

### Too small to count

- A very long `--min-lap` isn't kept to. With `8760h` and 10^12 events, a stretch takes 1.2 s, not 2.07 s.
- README.md allows a connection for each megabyte, but the limit on open files counts too. With a hard
  limit of 1024, three addresses took 704 connections, and each later address got one.

### What was tried, and was right

- A real hour. A result was there at 59 minutes and gone at 63, and an address with 2048 undelivered
  results was refused until then. A lap of 62 minutes finished. Readers that stalled for 66 minutes got
  their results, though two of those had expired.
- 96 ways for a stalled reader to hang up, with up to 14 MB of further commands waiting to be sent.
  Each connection was let go within 2 s.
- 380,000 calls on 32 connections, with forgets and reset watchers. Every answer was right, and the
  server stayed at 14 MB. Scripts that connect for each call, and then close or reset, were never refused.
- Memory filled with five shapes of call, from 16M to 1G, and large calls forgotten and replaced without
  pause, with `STET_CORES` up to 16. The server never ended.
- `status` and shutdown under the heaviest calls, on four processors and on one. A process stopped for
  70 s in mid-lap, 5000 watchers of one call, a call sent a byte at a time, a port in use, and two IPv4
  addresses on an IPv6 listener.
- 2200 values of `sin`, `cos`, `exp`, `log` and `sqrt` against Python's, across the range of floats.
  Sixteen identities between picks, pairs and named particles, on all 10 million events.
- 150 generated sets of picks, each sent under four namings and orders. They shared every calculation.
  Picks with names such as `jet_`, `e` and `s`, and calls of up to 6566 calculations, which are refused.
- Laps against the program before it had means. One call takes 7% longer, and 100 or 200 light calls
  at once take up to a quarter longer.

Not tried: a real network, or several IPv6 clients. The server library counts a whole /48 as one address.

## 2027-01-09, at b365cb6

One bug, which takes a small memory limit. No wrong count, wrong mean, lost result or panic was found.

### Bug: results that were already read shut everyone out when memory is short

**Input.** Start `STET_MEMORY=64M tmp/main --listen 127.0.0.1:9000 --events 1000`. On one connection,
send this call 2500 times in turn, reading each reply to its `end`, and forgetting none:

    histogram mass(muon1 + muon2) bins 1000 from 76 to 106 where muons >= 2; charge(muon1 + muon2) == 0; pt(muon2) > 20

**Right answer.** All are answered. README.md keeps a result for an hour "unless it has been delivered
and a new call needs its place", and says that "a script that reads its results can go on calling, and
needn't `forget` them". It does allow a refusal when memory is short, but here nothing is running, and
all that fills the memory is delivered results. The owner has already had this lockout mended once,
for the limits of 2048 and 4096.

**What it did.** Call 1370 got `error busy: memory is short`. Retrying every 20 s, the script got three
more in, and then none. A second address was refused all six times. After two minutes `status` showed
`aboard=0`, and the first ticket still fetched its result, so nothing had given way. Forgetting 100
tickets let the script go on.

With 128M, one such script finishes, a second is refused from its 750th call, and a third address from
its first. With 256M, this call is never refused, but `met+1+2+…+239 bins 1000 from 0 to 100` is, from
the second script's 9th.

### For the owner to decide

These are gaps that README.md or NOTES.md names, so they aren't counted as bugs.

- **Should one address be able to slow the others a hundredfold, even without picks?** Four calls, each
  with `sin(… * 1e300)` nested 240 deep around `met + K`, fit its budget. They took another address's
  light call from 1.1 s to 104 s. README.md gives about 23 s for a whole budget, and warns of more only
  for steps on members. Nobody would make these calls by accident.
- **Should 0 always be an exact edge in a range such as -pi to pi?** Its ends have more digits than the
  12 that NOTES.md allows for. `0 bins 26 from -3.141592653589793 to 3.141592653589793` puts every
  entry in the bin below 0, as do 52 and 94 bins. The other even counts up to 100 use the bin above. It
  only matters for a quantity that's often exactly on an edge.

NOTES.md's open question is as it says: the mean of 0 and 5e-324 is given as 0. That should hurt nobody.

### What was tried, and was right

- 2000 generated calls with picks, pairs, `by`, `sum`, `any`, `each` and undefined values, against a new
  Python model. They were then made 60 at a time, boarding at 100 places, and every digit was the same.
- About 3000 means against exact fractions, from 1e-305 to 1e15 and with terms that cancel, and 1500
  decimal ranges with a value on every edge. Most of the ticket's cases, with its partial means on a
  100 s lap.
- Odd numbers, names and bytes, nesting of 255 and 256, lines of 4096 and 4097 bytes, a line cut short,
  and sets of 1 and 10^12 events.
- Pipelined and half-closed connections, a reader that stalled for 150 s, 50 watchers of an abandoned
  call, forgetting twice, a minute's silence, and a shutdown in mid-lap followed by a restart.
- Up to 250 large calls at once in 32M to 1G, which were answered or refused, and never ended the server.
  128 connections retrying a refused call without pause slowed the scan to a third, and didn't stall it.

Not tried: waiting out a result's hour, or a real network.
