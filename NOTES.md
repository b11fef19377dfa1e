# Notes

## Rules that must always hold
What this page says of a hunt goes for a sweep too, apart from how a hunt draws its plans.

1. What I receive is always an unchanged prefix of what the other side sent. It only ends cleanly at
   a planned close or at its sender's own, and is reset if it's broken off in any other way, so that
   a part can't pass for the whole. The one exception is a byte of TCP urgent data, which is lost
   from a stream that still ends cleanly.
2. When one direction is closed, by a cut or by its sender, the other keeps working, however fast
   the closed one's sender goes on.
3. A recipe is only called reliable if it failed on repeated runs and an uncut run passed.
4. A recipe repeats the run that it came from: each cut lands on exactly the byte that it names.
5. Narrowing only removes cuts, and what it leaves is a plan that really failed.
6. My bytes and my reports never end up in another run, or in someone else's hunt. So a client that
   dials in during one run never takes part in another. It has dialed in when its first line reaches
   the relay, whenever it connected.
7. A run never goes to a caller that hung up without sending, before the other side dialed.
8. `clean` has to be earned. A hunt that had plans to try needs a run with a cut that passed. A sweep
   needs every chosen place to be covered, and a place only counts as covered if a run that passed
   really made that cut, before its report came.
9. A skipped run is never taken for a failure, or for a pass.

## Other rules that a user would notice
Callers:
- A second caller on a side is only refused if the first is still waiting 100 ms later. If the run
  starts by then, a second server waits for the next, and a second client is told that one is
  already waiting.
- A waiting caller that sent bytes and closed gives way even to a newcomer that then hangs up.
- Before it announces a run, the relay takes the connections that are queued for it, up to 4096. So
  a report doesn't overtake a retry that was sent before it.
- A first line has at most 4096 bytes, not counting its line ending.

Streams:
- Bytes that are sent before `go` are kept, and begin the stream if their sender gets the run.
- What a sender sends after its direction was closed is read and dropped. That delays others no
  more than carrying it would, and never gets the sender cut off.
- An end whose direction the recipe closes keeps its connection until the report. Any other is
  closed within a few seconds once both directions have ended.
- Cuts at the same offset take place in the recipe's order. One that the stream never reaches does
  nothing.

Reports:
- A report ends its run, even if it's the tenth skip in a row. Streams that are still open get half
  a second more, and are then reset.
- A report that comes before its run is announced, or before both sides have dialed in, is an error,
  and ends the hunt. So a server that's gone for good means an error, and no finding. A tenth skip
  that comes too early gets that error, and not `error too many skips`.
- No error is followed by a `skipped` line, since an error isn't a finding.
- A hunt ends if a report takes more than an hour, beyond the run's pauses.

Hunts:
- In each direction, a hunt draws on at most 256 places of each kind: the first 128, and a sample of
  the rest.
- A plan that comes up again is run if it was skipped, but not if it has passed. So there may be
  fewer runs than `tries`.
- A hunt stops at its third flaky recipe, since each further one could look reliable by luck.

Sweeps:
- A sweep's places are in what the relay read during the first run that wasn't skipped, which
  includes the half second after its report. A direction isn't read any further once its receiver is
  found to have gone.
- A sweep lists its places in ascending order, the client's first. With R plans, which is their
  number divided by the batch and rounded up, the Nth plan has the Nth place and every Rth after it.
- Any run of a sweep that passes can cover places, including those that narrow or repeat a recipe. A
  missed place isn't tried again.
- A pause covers its place even if its receiver has hung up by then.
- A side that's on but has no chosen place gets `covered SIDE 0/0`.
- The last runs of a long sweep come as promptly as the first, and a short range works in a stream
  of any size.

The relay:
- A number in an option, such as the end of a range, has to be below 2^63.
- Nothing is saved. A shutdown ends every hunt, and resets the runs that are under way.
