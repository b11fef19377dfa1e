# Notes

## Open questions about the spec
- **Does the test server dial in, or listen?** The spec says that the client and the server both
  dial in, so the relay connects to nothing. A server that can only listen needs a few lines that
  dial the relay and hand it the socket.
- **Is a run that was closed early a failure?** Only the client can tell a clean "connection lost"
  from a bug. So it's shown each run's cuts beforehand, and closes can be left out of a hunt.
- **How many runs are "repeated runs"?** Five, unless the client asks for another number, and never
  fewer than two.

## Rules that must always hold
1. What I receive is always an unchanged prefix of what the other side sent.
2. When one direction is closed, by a cut or by its sender, the other keeps working.
3. A recipe is only called reliable if it failed on repeated runs and an uncut run passed.
4. A recipe repeats the run that it came from: each cut lands on exactly the byte that it names.
5. Narrowing only removes cuts, and what it leaves is a plan that really failed.
6. My bytes and my reports never end up in another run, or in someone else's hunt.
