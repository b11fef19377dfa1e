# Notes

## Open questions about the spec
- **When has a client dialed in?** Today it's when its first line reaches the relay. So one that
  connects during a run, but sends that line after the next is announced, joins the next. The
  alternative is to go by the connection, and refuse a client that connects ahead of its `run` line.

## Rules that must always hold
What this page says of a hunt goes for a sweep too, apart from how a hunt draws its plans.

1. What I receive is always an unchanged prefix of what the other side sent, unless it sent TCP
   urgent data. An urgent byte is lost, since the relay can neither read it nor tell that it came.
2. When one direction is closed, by a cut or by its sender, the other keeps working, however fast
   the closed one's sender goes on.
3. A recipe is only called reliable if it failed on repeated runs and an uncut run passed.
4. A recipe repeats the run that it came from: each cut lands on exactly the byte that it names.
5. Narrowing only removes cuts, and what it leaves is a plan that really failed.
6. My bytes and my reports never end up in another run, or in someone else's hunt.
7. A stream only ends cleanly at a planned close or at its sender's own. One that's broken off in
   any other way is reset, so that a part can't pass for the whole. A lost urgent byte doesn't
   break a stream off, so one that lacks it still ends cleanly.
8. A place only counts as covered if a run that passed really made that cut, before its report came.
9. A sweep is only `clean` if every chosen place is covered.
10. A skipped run is never taken for a failure, or for a pass.
11. If I only report `pass` and `fail`, I get the runs and findings that I got before there was `skip`.
12. A run never goes to a caller that hung up without sending, before the other side dialed.
13. A client that dials in during one run never takes part in another.
14. A hunt that had plans to try is only `clean` if a run with a cut passed.

## Other rules that a user would notice
- A report ends its run. Streams that are still open get half a second more, and are then reset.
- A report that comes before its run is announced, or before both sides have dialed in, is an error,
  and ends the hunt. So a server that's gone for good means an error, and no finding.
- The tenth skip in a row ends its run like any report, before it gets `error too many skips`. If it
  comes too early, it gets that error instead.
- A skipped run that was to confirm a recipe is made again, and doesn't break the row of failures.
- A skipped plan is run if it comes up again. A hunt still tries no more than `tries` plans.
- No error is followed by a `skipped` line, since an error isn't a finding.
- A hunt ends if a report takes more than an hour, beyond the run's pauses.
- A second caller on a side is only refused if the place is still taken 100 ms later. If the run
  starts by then, a second server waits for the next, and a second client is told that one is
  already waiting.
- A caller that closes without having sent anything gives up its place, unless the other side was
  already waiting. So a client that only listens should wait for `go` before it half-closes.
- Before it announces a run, the relay takes the connections that are queued for it, up to 4096. So
  a report doesn't overtake a retry that was sent before it.
- Bytes that are sent before `go` are kept, and begin the stream if their sender gets the run.
- A waiting caller that sent bytes and closed gives way to any newcomer, even one that then hangs up.
- What a sender sends after its direction was closed is read and dropped. That delays others no
  more than carrying it would, and never gets the sender cut off.
- An end whose direction the recipe closes keeps its connection until the report. Any other is
  closed within a few seconds once both directions have ended.
- Cuts at the same offset take place in the recipe's order. One that the stream never reaches does
  nothing.
- In each direction, a hunt draws on at most 256 places of each kind: the first 128, and a sample of
  the rest. A zero byte counts as part of a number, since it's usually in a binary one.
- A plan that has already passed in a hunt isn't tried again, so there may be fewer runs than
  `tries`. If there's nowhere to make the cuts that were asked for, the hunt is `clean`, where a
  sweep gets an error.
- A hunt stops at its third flaky recipe, since each further one could look reliable by luck. It
  reports the one that failed most often.
- A sweep's places are in what the relay read during the first run that wasn't skipped, which
  includes the half second after its report. A direction isn't read any further once its receiver is
  found to have gone.
- A sweep lists its places in ascending order, the client's first. With R plans, which is their
  number divided by the batch and rounded up, the Nth plan has the Nth place and every Rth after it.
- Any run of a sweep that passes can cover places, including those that narrow or repeat a recipe. A
  missed place isn't tried again, so a skipped plan leaves its places uncovered.
- A pause covers its place even if its receiver has hung up by then.
- A side that's on but has no chosen place gets `covered SIDE 0/0`.
- The last runs of a long sweep come as promptly as the first, and a short range works in a stream
  of any size.
- A number in an option, such as the end of a range, has to be below 2^63.
- A first line has at most 4096 bytes.
- Nothing is saved. A shutdown ends every hunt, and resets the runs that are under way.
