# Notes

## Rules that must always hold
1. My client is never failed for something that the protocol allows, such as starting over.
2. My client never passes with the wrong file.
3. The same trial number always gives me the same file and the same faults.
4. A trial becomes a reproduction only if my client really failed it twice in this campaign, and has passed it with any one of its faults left out.
5. Every search ends, and ends unconfirmed only if my client has passed the trial that started it.
6. While a pair of fault and stage is untested, each new trial has a form that an untested pair still lacks, with no replacement after it.
7. A pair becomes `passed` only if my client passed every form of it alone, so starting over can't hide a fault that always spoils its file. It's `failed` only if my client failed on it alone.
8. A verdict or a reproduction that I was given never changes, even if the server crashes or is upgraded.
9. Nobody without my key can see or disturb my results, even with the key of a campaign that follows mine, or that mine follows. Following a campaign changes none of its results, and adding a number changes no pair, reproduction or earlier entry.
10. My list has each number that `RECHECK` accepted, and from the campaign that I followed, every reproduction and every entry that wasn't `passed`. Each stays there, just once, even if the server crashes.
11. An entry is `passed` only if my client passed that very trial in this campaign. No campaign is `covered` until it has given my client a verdict on each entry.
12. Only a campaign that was really started counts against my address's limit.

## Other rules
PROTOCOL.md has the rules for requests, verdicts, rechecks, reports and quotas. These are the rest.

**Downloads**
- A fault counts as sent once its reply is saved, even if the server then fails.
- A `damage` fault spoils both the check and what it covers: one bit of a piece, or the version in a FILE line.
- An odd-numbered file keeps its size when it's replaced. An even-numbered one has its size drawn again.
- A file is replaced before its last piece is sent, so nobody ever has all of an old version.
- Even a trial with no faults takes two `GET`s, because the first reply stops after the middle piece.

**New trials**
- A new trial is one from `NEXT` that's neither an entry nor part of a search. One that's dropped without a verdict doesn't count among the first ten, which combine faults.
- A replacement comes after another fault in a new trial only once the client has passed a trial that had that fault with no replacement after it.
- Two campaigns that start with the same list, and whose clients behave alike and add the same numbers at the same points, are given the same trials.

**Searches**
- During a search, a failure for any reason counts, even if the first failure had another.
- A search whose faults already have a reproduction still ends with a second run, but failing that adds no line to the report.
- A search gets an UNCONFIRMED line for each smallest failure that's then passed. Passing the first trial straight after one of those adds no second line.
- `FOLLOW` hands on just one trial from a search, even if that later turns out to be a stray, which the client passes when it's run again.

**Campaigns**
- A `JOIN` or `FOLLOW` that finds its address's limit taken by campaigns that are still being saved waits to see whether they are.
- A `blocked` campaign still takes numbers and gives its untested entries, and can be followed.

**Campaigns that an earlier build saved**
- A form that was saved as passed stays passed, even if that pass came among other faults.
- Passes of `cut` and `replace` that were saved before pairs had forms count for no form.
- A campaign that was saved before new trials were counted starts counting from none.
