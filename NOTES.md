# Notes

## Open questions
- **The brief names no download protocol,** so this program defines one. If partners already speak another, the wire format and the rules for requests have to change to match it.
- **Who may use the server?** The brief doesn't say. Anyone who can reach it may start a campaign, and a campaign's random key keeps it private.
- **Is silence a failure?** Not here, since a slow client looks just like one that has crashed. Whatever runs the client has to say when it has given up.

## Rules that must always hold
1. My client is never failed for something that the protocol allows.
2. My client never passes with the wrong file.
3. The same trial number always gives me the same file and the same faults.
4. A sequence is reported as a reproduction only if my client really failed on it.
5. Shrinking ends, and my client has passed with any one fault of the reproduction left out.
6. While a pair of fault and stage is untested, each new trial includes one, and no pair is called tested unless it was sent.
7. A verdict that I was given never changes, even if the server crashes, and nobody without my key can see or disturb my results.
