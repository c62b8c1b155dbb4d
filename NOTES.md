# Notes

## Rules that must always hold

1. My finished call has seen every event exactly once, wherever it boarded, and it takes one lap.
2. My bins, underflow, overflow and undefined values add up to my selected entries, in every picture.
3. My table starts with all the events, and never grows from one condition to the next. Without
   `each`, it ends with my selected entries.
4. My answer is the same whoever else is aboard, down to the last digit of its mean.
5. A calculation that several calls need is done once for each event.
6. A slow reader holds up nobody, and still gets its final result.
7. A result that no reader has received is kept for its hour, whatever anyone else calls for.
8. A reader that's already watching a call gets its result, even if that expires or gives way meanwhile.
9. One address's running calls never need more than 2000 calculations, even when they arrive at once.
10. My pick has exactly those members of its sources that meet my condition, each once, however many
    particles the event has.
11. With `each`, every member of every surviving event is entered exactly once.
12. My mean covers exactly the entries that are in my picture's bins, and is never below LOW or above
    HIGH.
13. Results that have been delivered never get my call refused, either for their places or for the
    memory that's counted for them.
14. An address with several running calls or undelivered results never has more than half of the memory
    counted as its own.
15. Short memory never ends the server.

Rules 13 and 14 are about the memory that's counted. Pages that are stranded by an unread result aren't
counted as anyone's, and may get calls refused, because rules 7 and 15 come first.

## Other rules

Calls and tickets:
- With nobody aboard, the scan rests where it is, and the next call boards there.
- `status` is as of the scan's last stretch, so with `--min-lap` it can be a hundredth of a lap behind.
- The watchers of a call that's forgotten are told that there's no such call.
- A restart forgets all results, but the same call then gives the same answer.

Letting a call in:
- A call that's over several limits is told first of its address's half of memory, next that `memory is
  short`, and last of its address's budget of calculations.
- A result counts as delivered when the server sees that it has been acknowledged, which can be a
  fraction of a second after it arrived, but is before that connection's next command. If the reader
  resets its connection first, the result counts as not delivered.
- A call that would have memory if the results that are being sent weren't counted waits up to half a
  second for them to be delivered, before it's refused.
- The oldest result is the one that finished first, and either will do in a tie. A result belongs to
  the address that made the call, whoever read it.
- The memory that there is for calls and results is 70% of the limit, less up to a quarter of it for
  connections and 1 MB for the server, which makes 460 MB in 1G. Less of it is handed out while the server
  finds that it's using well over what it has counted.
- A running call counts as if it shared nothing. On four cores that's about 5 MB for one of the largest
  without members, and 320 MB for one that matches pairs with pairs throughout. A result counts for 2 to
  90 KB, and about 26 KB if it's an ordinary one of 1000 bins.

Formulas and picks:
- `false and undefined` is false, and `true or undefined` is true. Anything else that uses an undefined
  value is undefined, so an event doesn't survive the `not` of a condition that's undefined for it.
- `delta_phi` is from 0 to pi. Photons and jets have no charge.
- A pick is drawn from pairs if any one of its sources is.
- The words of a call itself, such as `histogram`, `of` and `bins`, already mean something, so a pick
  can't be called `of`, `bin` or `pair`.
- A pick is calculated and counted even if nothing uses it.
- A histogram's edges have to be within 1e15 of 0, and a formula may be nested 255 deep.
- A bin has just the values that `EDGE <= x < NEXT_EDGE` selects, if the range's ends can be written
  with the same number of decimal places, at most 18, in at most 12 digits after any leading zeros.
  Otherwise an inner edge may be off by rounding, unless it's the middle one from -X to X.

Connections:
- A line that isn't a command, or is too long, closes the connection, and so does a minute of silence
  between calls. Other errors leave it open.
- A connection's next command, and its minute of silence, wait until its machine has received the whole
  result. If the reader hangs up before then, the server lets go of the connection.
- A shutdown doesn't wait for laps, and gives a slow reader only a few seconds. An unfinished call
  gets `error stopping`.
