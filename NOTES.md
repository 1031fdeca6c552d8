# Notes

## Open questions
- Should a campaign that was saved with a false `passed` lose it? Rule 13 says so, but saved campaigns have to open with the reports that they had, and nothing saved shows which passes were of a fault alone. For now a form that was saved as passed stays passed, and `FOLLOW` tests every pair afresh.
- Should `FOLLOW` also hand on the trial that started a search? If it comes after a stray failure and before that one's rerun, the smallest failure is the stray, and a new trial that really failed isn't listed. For now the list has just the smallest failure, as PROTOCOL.md says.

## Rules that must always hold
1. My client is never failed for something that the protocol allows.
2. My client never passes with the wrong file.
3. The same trial number always gives me the same file and the same faults.
4. A sequence is reported as a reproduction only if my client really failed on it. A new reproduction is a trial that my client failed twice.
5. Every search ends, and ends unconfirmed only if my client has passed the trial that started it. My client has passed with any one fault of the reproduction left out.
6. While a pair of fault and stage is untested, each new trial tests a form that an untested pair still lacks. A pair is `passed` only if my client passed every form of it alone, and `failed` only if my client failed on it alone. A trial tests a fault only if no replacement comes after it.
7. A verdict that I was given never changes, even if the server crashes, and nobody without my key can see or disturb my results.
8. The list of a campaign that follows another has every reproduction of the old campaign, and every entry that wasn't `passed` there. No campaign is `covered` until it has given my client a verdict on each entry, including those that I added.
9. An entry is `passed` only if my client passed that very trial in this campaign. A failure in an older campaign never counts toward a reproduction in this one.
10. Following a campaign changes none of its results, and neither key opens the other's campaign.
11. A number that `RECHECK` accepted stays in my list, just once, even if the server crashes.
12. Adding a number changes no pair, reproduction or earlier entry, and no other campaign.
13. Starting over never fails my client, and never gets a pair `passed` whose fault, alone, always spoils its file.
14. Only a campaign that was really started counts against my address's limit.

## Other rules
PROTOCOL.md has the rules for requests, verdicts, rechecks, reports and quotas. Besides those:
- A fault counts as sent once its reply is saved, even if the network or the server then fails.
- A `damage` fault spoils both the check and what it covers: one bit of a piece, or the version in a FILE line.
- An odd-numbered file keeps its size when it's replaced. An even-numbered one has its size drawn again.
- A file is replaced before its last piece is sent, so nobody ever has all of an old version.
- Even a trial with no faults takes two `GET`s, because the first reply stops after the middle piece.
- While shrinking, a failure for any reason counts, even if the first failure had another.
- Rechecks and the trials of a search, including its last, aren't new trials in the sense of rule 6, so they needn't have an untested pair.
- Entries, searches, replays and dropped runs don't count among the first new trials, which combine faults. A campaign that was saved before those were counted starts counting from none.
- A search whose faults already have a reproduction still ends with a second run, but failing that adds no line to the report.
- A search gets an UNCONFIRMED line for each smallest failure that's then passed. Passing the first trial straight after one of those adds no second line.
- A reproduction that was saved after just one failure stays in the report.
- A failed trial covers none of its pairs, since one bug may have hidden another.
- A replacement comes after another fault in a new trial only once the client has passed a trial that tested that fault.
- In a campaign that was saved before pairs had forms, the earlier passes of `cut` and `replace` count for no form.
- Two campaigns that start with the same list, and whose clients behave alike and add the same numbers at the same points, are given the same trials.
- A passed `REPLAY` doesn't take a reproduction off the report.
- A `JOIN` or `FOLLOW` that finds its address's limit taken by campaigns that are still being saved waits to see whether they are.
- A `blocked` campaign still takes numbers and gives its untested entries, and can be followed.
- A campaign with more than 200 trials to hand on can't be followed. Its partner can `JOIN`, and add the numbers that matter.
- Unlike `FOLLOW`, `RECHECK` drops no passed entry to make room.
