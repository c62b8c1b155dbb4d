# Notes

## Open questions about the spec

- **How long is a result kept for a client that has disconnected?** Here it can be fetched by its
  ticket for at least an hour. A restart forgets all results, but the same call then gives the same
  answer.
- **May one physicist slow everyone?** Everyone rides at the same speed, so 128 of the largest calls
  from one address take a lap from 1 s to about 10 minutes, even after that client disconnects. A
  budget of calculations for each address would stop that, and would refuse some valid calls.
- **Should a result that has been delivered still be kept?** Here it is, so an address that makes 2048
  calls in an hour without `forget` is refused, and two such addresses shut out everyone until their
  results expire. Dropping delivered results would stop that, but a client that crashed before it read
  one couldn't fetch it again.
- **Does the scan circle with nobody aboard?** Here it rests where it is, and the next call boards there.
- **What about a value below the first bin?** The spec names only overflow. It's counted separately,
  as underflow, and is part of the same sum.
- **Does an event survive a condition that's undefined for it,** such as `pt(muon2) > 20` with only
  one muon? Here it doesn't, and it doesn't survive that condition's `not` either.

## Rules that must always hold

1. My finished call has seen every event exactly once, wherever it boarded, and it takes one lap.
2. My bins, underflow, overflow and undefined values add up to my selected entries, in every picture.
3. My table starts with all the events, never grows from one condition to the next, and ends with my
   selected entries.
4. My answer is the same whoever else is aboard.
5. A calculation that several calls need is done once for each event.
6. A slow reader holds up nobody, and still gets its final result.

## Other rules

- A call goes on when its connection closes. Only `forget` cancels it, and its watchers are then told
  that there's no such call.
- `status` is as of the scan's last stretch, so with `--min-lap` it can be a hundredth of a lap behind.
- Anyone who has a ticket may watch or forget its call.
- When the server is full, a new call is refused. No result is dropped early to make room.
- A call is also refused unless there's memory to scan it and all the running calls as if they shared
  nothing. On four cores that's about 5 MB for one of the largest. A quarter of memory is set aside
  for connections, so about 95 of those calls fit in 1G.
- `false and undefined` is false, and `true or undefined` is true. Anything else that uses an
  undefined value is undefined.
- `delta_phi` is from 0 to pi. Photons and jets have no charge.
- A histogram's edges have to be within 1e15 of 0, and a formula may be nested 255 deep.
- A bin has just the values that `EDGE <= x < NEXT_EDGE` selects, if the range's ends can be written
  with the same number of decimal places, at most 18, in at most 12 digits after any leading zeros.
  Otherwise an inner edge may be off by rounding.
- A connection is never closed for reading slowly. Its next command, and its minute of silence, wait
  until its machine has received the whole result.
- A line that isn't a command, or is too long, closes the connection, and so does a minute of silence
  between calls. Other errors leave it open.
- A shutdown doesn't wait for laps, and gives a slow reader only a few seconds. An unfinished call
  gets `error stopping`.
