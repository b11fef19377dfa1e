# Reviews

## 2027-01-08, at c50d0f5: no bug found

Tried on the built relay, with real sockets:
- 1,000 random hunts, sweeps and replays, twelve at a time, with steady and flaky bugs and up to 70%
  of runs skipped. Every finding, `covered` line and `skipped` line agreed with its transcript.
- Resets before `go`, during a pause and while the other side writes, an answer that's held while
  its sender closes, and up to 100 MB sent before `go`. No part passed for the whole.
- 140 seconds of silence, of a byte a second, of not reading and of waiting to be paired. No byte was
  lost. With pauses of 1 ms and of 20 ms, a receiver saw all 299 cuts of a sweep.
- A sweep of 100,000 places whose bug needs the last of each side, a range past 4 GB, and sixty
  sweeps with too many places at once. The relay peaked at 31 MB.
- Options at their limits, lines of 4096 and 4097 bytes, strangers, SIGTERM, SIGKILL, a key from
  before a restart, and the demo.

### For the owner to decide
README.md or NOTES.md allows each of these, but each could hurt a user. All were seen. Unless it says
otherwise, the client sends `GET 1234\r\n` and the server answers `OK\r\n`.

1. **A sweep can be `clean` though the receiver never saw the split.** The client sends 200,000
   bytes, and the server fails if a read ends at offset 190001.
   `sweep server=off client=190001-190001` finds that. But if the server takes 2 ms over each read of
   4 KB, it ends `clean`, `covered client 1/1`: the pause is over before the server gets that far.
2. **A sweep can be `clean` for just the start of a stream.** The client sends its line and then 100
   more bytes over 200 ms, and reports `pass`. In the first run only, the server hangs up after the
   line. `sweep server=off cut=1ms` ends `clean`, `covered client 29/29`, though the later runs carry
   109 places. A layout that shifts hides a bug in the same way: with `id=a é\n` first and
   `id=abcdefgh é\n` later, `places=awkward` ends `clean` without ever splitting the `é`.
3. **Skipped plans come back, and can end a hunt whose rig is up.** The ticket says that after a skip
   the relay goes on "as it does after a pass, and adds no extra try". `hunt split=off stall=off`
   makes 17 runs if all pass, and 18 if the second is skipped. If the client always skips
   `client:0:close` and `server:0:close`, the other 14 plans pass, those two are dealt ten more times
   in a row, and it ends `error too many skips`. If they were dropped, as plans that passed are, it
   would end `clean`, `skipped 2`. This is the second open question in NOTES.md.
4. **A hunt is `clean` when no cut was judged.** `hunt tries=9`, with the first run passed and all
   the rest skipped, ends `clean`, `skipped 9`. A script that reads just the finding takes that for
   success. `hunt stall=off close=off` on one-byte streams ends `clean` after the uncut run alone.
5. **A restarted server that speaks first is locked out by its dead self.** A server dials ahead,
   sends `220 hi\r\n` before `go`, and exits. Its replacement gets
   `error a server is already waiting`, and the client's next run is with the dead one. And a client
   that only listens, and half-closes before `go`, is dropped with no error.
6. **`broken` can name an innocent recipe.** In `sweep server=off batch=1 cut=1ms`, the run with
   `client:6:1ms` passes but wedges the server. It ends `broken client:7:1ms`, and counts 6 as covered.
7. **One skip can leave a needless cut in a recipe.** In `sweep server=off batch=2 cut=1ms`, only
   offset 6 matters, and the narrowing run `client:6:1ms` is skipped. It ends
   `reliable client:1:1ms client:6:1ms`, as the ticket asks.
