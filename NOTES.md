# Notes

## Open questions about the spec
- **Does the test server dial in, or listen?** The spec says that the client and the server both
  dial in, so the relay connects to nothing. A server that can only listen needs a few lines that
  dial the relay and hand it the socket.
- **Is a run that was closed early a failure?** Only the client can tell a clean "connection lost"
  from a bug. So it's shown each run's cuts beforehand, and closes can be left out of a hunt.
- **How many runs are "repeated runs"?** Five, unless the client asks for another number, and never
  fewer than two.
- **Should a server that crashes for good give a finding?** Today the next run never starts, and a
  report for it ends the hunt with an error and no recipe. The alternative is to answer `broken`
  with the last plan that failed.
- **Is a caller that closes before `go` gone, or just done sending?** TCP doesn't say. Today it's
  taken as gone if it sent nothing, so a client that only listens has to wait for `go` before it
  half-closes. If it sent something it keeps its place, so a server that greets early and then dies
  is used for the next run. The alternative is to refuse bytes and closes before `go`.

## Rules that must always hold
1. What I receive is always an unchanged prefix of what the other side sent.
2. When one direction is closed, by a cut or by its sender, the other keeps working.
3. A recipe is only called reliable if it failed on repeated runs and an uncut run passed.
4. A recipe repeats the run that it came from: each cut lands on exactly the byte that it names.
5. Narrowing only removes cuts, and what it leaves is a plan that really failed.
6. My bytes and my reports never end up in another run, or in someone else's hunt.
7. A stream only ends cleanly at a planned close or at its sender's own. One that's broken off in
   any other way is reset, so that a part can't pass for the whole.

## Other rules that a user would notice
- A report ends its run. Streams that are still open get half a second more, and are then reset.
- A report that comes before its run is announced, or before both sides have dialed in, is an error,
  and ends the hunt.
- A hunt ends if a report takes more than an hour, beyond the run's pauses.
- One client and one server may wait for a hunt's next run, and a second of either is refused if
  the place is still taken 100 ms later. One that hangs up without having sent anything gives up its
  place.
- Bytes that are sent before `go` are kept, and begin the stream.
- What a sender sends after its direction was closed is read and dropped.
- An end whose direction the recipe closes keeps its connection until the report. Any other is
  closed within a few seconds once both directions have ended.
- Cuts at the same offset take place in the recipe's order. One that the stream never reaches does
  nothing.
- In each direction, a hunt draws on at most 256 places of each kind: the first 128, and a sample of
  the rest. A zero byte counts as part of a number, since it's usually in a binary one.
- A plan that has already passed in a hunt isn't tried again, so there may be fewer runs than
  `tries`. If there's nowhere to make the cuts that were asked for, the hunt is `clean`.
- A hunt stops at its third flaky recipe, since each further one could look reliable by luck. It
  reports the one that failed most often.
- A first line has at most 4096 bytes.
- Nothing is saved. A shutdown ends every hunt, and resets the runs that are under way.
