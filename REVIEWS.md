# Reviews

## 2027-01-08, at 9bba78e: two bugs

Tried on the built relay, with real sockets, where the review below didn't go:
- TCP urgent data, and senders that stream at full speed for up to 45 seconds. Those found the bugs.
- Pauses of 600000ms, and ten minutes or more of dripping bytes, of reading slowly or not at all, of
  waiting to be paired, and of holding an answer for a closed direction. No byte was lost.
- 6,000 resets straight after `go`, 1,500 runs stopped with both directions open, and closes and
  resets with 1 to 300,000 bytes sent before `go`. No part passed for the whole.
- A sweep of 100,000 places whose last plan needs 60 of its 100 cuts, and one of 40 round trips.
- A relay that's full, with 256 file descriptors. Idle strangers cost no hunt or waiting server its
  place.
- Numbers and characters in other encodings, a client that retries, and the demo in nine ways.

### Bugs
1. **A byte that's sent as TCP urgent data is dropped from the middle of the stream.**
   - Input: the uncut run of `hunt`. The server sets `SO_OOBINLINE`, as FTP and Telnet servers do.
     The client sends `NOOP\r\n`, then `ABOR\r\n` with `MSG_OOB`, as Python's `ftplib.FTP.abort`
     does, then `QUIT\r\n`, and half-closes.
   - Right answer: the server reads `NOOP\r\nABOR\r\nQUIT\r\n`, as it does with no relay. SPEC.md says
     that what's delivered is always an unchanged prefix of what was sent, and no page makes an
     exception. If such a stream can't be carried, rule 7 in NOTES.md calls for a reset.
   - Seen, every time: it reads `NOOP\r\nABOR\rQUIT\r\n` and then a clean end, with no warning. A
     server without `SO_OOBINLINE` doesn't get the byte out of band either. A sound server that
     answers `ftplib`'s `abort` directly is found `broken uncut`. And `sweep server=off` of `abc`,
     an urgent `!` and `def` ends `clean`, `covered client 5/5`, though there are six places.
2. **Fast sending into a closed direction stalls the other direction and other people's hunts, and
   can get the sender cut off.**
   - Input: `replay client:5:close`. The client sends a cached 64 MB file over and over with a
     blocking `sendfile`, as a throughput test would, at about 5 GB/s on loopback. The server sends
     it one byte every 100 ms. Hunts and sweeps make such cuts too.
   - Right answer: the extra bytes are read and dropped, as NOTES.md says, and the server's bytes
     go on arriving, since "closing one direction leaves the other working". Other hunts' findings
     don't change. With `client:5:1ms` in place of the close, no byte took as long as 10 ms.
   - Seen: in six runs of 20 seconds, the server's slowest byte took from 1.4 to 10.4 seconds. In
     runs of just 2 seconds it took up to 1.5. In two of five runs of 45 seconds, the connection was
     broken off before any report, so the server's direction ended too. The relay logged
     `task stopped: it used its 10000 ms of processor time without waiting or yielding`.
   - Also seen: `hunt stall=off close=off` beside such a run, from another process, with sound code
     and a timeout of 2 seconds, ended `flaky 1/6 …` four times in five. Beside `client:5:1ms` it
     was `clean`.
   - It depends on timing, so try it several times. This was on four cores. A plain `sendall` loop
     stalls other hunts too, though less surely, and single uploads of 100 MB and 1 GB were fine.

### For the owner to decide
These add to the seven below. All were seen.

1. **`places=awkward` leaves out many places inside numbers and characters, and still ends `clean`.**
   Each of these servers fails if a read ends at the `|`: the HTTP chunk size `1|a\r\n`, the JSON
   `[1e|10]`, the binary length `01|2c`, and the middle of the first character of `テスト` in
   Shift JIS or of `日本` in EUC-JP or UTF-16. Each sweep ends `clean` with full coverage.
   `places=all` finds each, and notes it as `between ordinary bytes`. README.md doesn't say that
   numbers mean plain decimals, or that characters mean UTF-8.
2. **Narrowing can trade a reliable recipe for a flaky one.** The client sends 36 bytes, and each
   split has a 40% chance of making the server fail. Five of six runs of `sweep server=off cut=5ms`
   ended with a finding such as `flaky 3/6 client:31:5ms`. Yet the first plan that failed, of 12
   cuts, replayed as `reliable` five times in six. No finding names that plan.
3. **A client's retry becomes the next run.** Under `replay server:1:close`, the client sees the
   early end, dials again and sends `retry`, gets no `go`, closes, and reports `pass`. The next
   run's server reads `retry`, and that run's real client gets neither `go` nor an error. NOTES.md
   lets a sender keep its place, but this sits badly with rule 6.

## 2027-01-08, at c50d0f5: no bug found

Tried on the built relay, with real sockets:
- 1,000 random hunts, sweeps and replays, twelve at a time, with steady and flaky bugs and up to 70%
  of runs skipped. Every finding, `covered` line and `skipped` line agreed with its transcript.
- Resets before `go`, during a pause and while the other side writes, an answer that's held while
  its sender closes, and up to 100 MB sent before `go`. No part passed for the whole.
- 140 seconds of silence, of a byte a second, of not reading and of waiting to be paired. No byte was
  lost. With pauses of 1 ms and of 20 ms, a receiver saw all 299 cuts of a sweep.
- A sweep of 100,000 places whose bug needs the last of each side, a range past 4 GB, and sixty
  sweeps with too many places at once. The relay peaked at 31 MB.
- Options at their limits, lines of 4096 and 4097 bytes, strangers, SIGTERM, SIGKILL, a key from
  before a restart, and the demo.

### For the owner to decide
README.md or NOTES.md allows each of these, but each could hurt a user. All were seen. Unless it says
otherwise, the client sends `GET 1234\r\n` and the server answers `OK\r\n`.

1. **A sweep can be `clean` though the receiver never saw the split.** The client sends 200,000
   bytes, and the server fails if a read ends at offset 190001.
   `sweep server=off client=190001-190001` finds that. But if the server takes 2 ms over each read of
   4 KB, it ends `clean`, `covered client 1/1`: the pause is over before the server gets that far.
2. **A sweep can be `clean` for just the start of a stream.** The client sends its line and then 100
   more bytes over 200 ms, and reports `pass`. In the first run only, the server hangs up after the
   line. `sweep server=off cut=1ms` ends `clean`, `covered client 29/29`, though the later runs carry
   109 places. A layout that shifts hides a bug in the same way: with `id=a é\n` first and
   `id=abcdefgh é\n` later, `places=awkward` ends `clean` without ever splitting the `é`.
3. **Skipped plans come back, and can end a hunt whose rig is up.** The ticket says that after a skip
   the relay goes on "as it does after a pass, and adds no extra try". `hunt split=off stall=off`
   makes 17 runs if all pass, and 18 if the second is skipped. If the client always skips
   `client:0:close` and `server:0:close`, the other 14 plans pass, those two are dealt ten more times
   in a row, and it ends `error too many skips`. If they were dropped, as plans that passed are, it
   would end `clean`, `skipped 2`. This is the second open question in NOTES.md.
4. **A hunt is `clean` when no cut was judged.** `hunt tries=9`, with the first run passed and all
   the rest skipped, ends `clean`, `skipped 9`. A script that reads just the finding takes that for
   success. `hunt stall=off close=off` on one-byte streams ends `clean` after the uncut run alone.
5. **A restarted server that speaks first is locked out by its dead self.** A server dials ahead,
   sends `220 hi\r\n` before `go`, and exits. Its replacement gets
   `error a server is already waiting`, and the client's next run is with the dead one. And a client
   that only listens, and half-closes before `go`, is dropped with no error.
6. **`broken` can name an innocent recipe.** In `sweep server=off batch=1 cut=1ms`, the run with
   `client:6:1ms` passes but wedges the server. It ends `broken client:7:1ms`, and counts 6 as covered.
7. **One skip can leave a needless cut in a recipe.** In `sweep server=off batch=2 cut=1ms`, only
   offset 6 matters, and the narrowing run `client:6:1ms` is skipped. It ends
   `reliable client:1:1ms client:6:1ms`, as the ticket asks.
