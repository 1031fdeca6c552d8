# Notes

## Open questions
- **The brief names no download protocol,** so this program defines one. If partners already speak another, the wire format and the rules for requests have to change to match it.
- **Who may use the server?** The brief doesn't say. Anyone who can reach it may start a campaign, and a campaign's random key keeps it private.
- **Is silence a failure?** Not here, since a slow client looks just like one that has crashed. Whatever runs the client has to say when it has given up.
- **Should a fault that never arrived be sent again?** The server can't tell what arrived. It counts a fault as sent once the reply is saved, and never sends it twice, since that would make a trial's faults depend on the client. So if a client hangs up early, or the network or the server really fails during a reply, the client can pass without having met that fault. It can't be failed because of it. A client that takes one piece on each connection, and never checks it, is told that it passed `damage@middle` and `damage@last`. The alternative is to count a pair only if the client's next request shows that it got as far as the fault, but then a client that always starts over would never cover some pairs.
- **Should a campaign's requests be limited?** Only `JOIN` is. Every request but `REPORT` saves the whole campaign, which is about 90 KB when it's full, and a `GET` can send 8 MiB. That matters if strangers can reach the server.

## Rules that must always hold
1. My client is never failed for something that the protocol allows.
2. My client never passes with the wrong file.
3. The same trial number always gives me the same file and the same faults.
4. A sequence is reported as a reproduction only if my client really failed on it. A new reproduction is a trial that my client failed twice.
5. Every search ends, and my client has passed with any one fault of the reproduction left out.
6. While a pair of fault and stage is untested, each new trial tests a form that an untested pair still lacks. A pair is `passed` only if my client passed every form of it, and `failed` only if my client failed on it alone. A trial tests a fault only if no replacement comes after it.
7. A verdict that I was given never changes, even if the server crashes, and nobody without my key can see or disturb my results.

## Other rules
PROTOCOL.md has the rules for requests, verdicts, reports and quotas. Besides those:
- A `damage` fault spoils both the check and what it covers: one bit of a piece, or the version in a FILE line.
- An odd-numbered file keeps its size when it's replaced. An even-numbered one gets a new size.
- A file is replaced before its last piece is sent, so nobody ever has all of an old version.
- Even a trial with no faults takes two `GET`s, because the first reply stops after the middle piece.
- While shrinking, a failure for any reason counts, even if the first failure had another.
- The trials of a search, including its last, aren't new ones in the sense of rule 6, so they needn't have an untested pair.
- A search whose faults already have a reproduction still ends with a second run, but failing that adds no line to the report.
- A reproduction that was saved after just one failure stays in the report.
- A failed trial covers none of its pairs, since one bug may have hidden another.
- A replacement comes after another fault in a new trial only once the client has passed every form of that fault.
- In a campaign that was saved before pairs had forms, the earlier passes of `cut` and `replace` count for no form.
- Two campaigns whose clients behave alike are given the same trials.
- A passed `REPLAY` doesn't take a reproduction off the report.
