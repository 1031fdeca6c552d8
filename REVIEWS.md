# Reviews

## 2027-01-09, at e15dff6

### Bug 1: a client that spoils its file after a repeat is told all is well, if it starts over after a cut

**Input.** A client that writes piece 0 twice when that piece is repeated, and that starts its download again whenever the connection closes. PROTOCOL.md allows starting over. Save this beside example/client.py, and run it with the server's address:

    import client

    class Download(client.Download):
        def read_reply(self, stream):
            try:
                return super().read_reply(stream)
            except client.Cut:
                self.pieces = []  # allowed: start over after a closed connection
                raise

        def read_piece(self, stream, index, length, check):
            is_repeat = index == 0 and len(self.pieces) == 1
            super().read_piece(stream, index, length, check)
            if is_repeat:
                self.pieces[0] *= 2  # the client's bug: piece 0 is written twice

    client.Download = Download
    client.main()

**The right answer** is `PAIR repeat@first failed`, with a reproduction, by the time that the campaign is `covered`. README.md says that "a client that mishandles any one form has failed that pair by the time that it's `covered`", and that "a fault that always spoils a client's file is found, even if the client's requests are all right". The same client gets that answer if it resumes after a cut instead.

**The program** gives twelve `PASS`es, `STATUS covered`, twenty `passed` pairs and no reproduction. Yet `--replay 41724`, which is `repeat@first` alone, gets `FAIL wrong_checksum`, and a client like this failed that fault on all 900 files. Only if it goes on past `covered` does it fail, at trial 17. The report does meet the letter of PROTOCOL.md's definition of `passed`.

It isn't just piece 0. A client that writes every repeated piece twice, and starts over after a cut, is told `repeat@middle passed`. If it also starts over after a damaged piece, it's told `repeat@first passed` too. It fails each of those alone.

### For the owner to decide
These follow the documents, but could hurt a partner. I saw each one.
- **`covered` can come before any large file.** A client that mishandles every file over 4 MiB is `covered`, and fails `REPLAY 609`, which has no faults. 98 of the 900 files are that large.
- **A cut just after a PIECE line needn't be tested.** A client that takes the missing piece for an empty one is `covered` with twenty `passed` pairs, and fails `REPLAY 12051` (`cut@last`).
- **A campaign can be full before it's covered.** A client that gives up at once on any trial with three faults or more gets `ERR full` after 1,600 trials. It's still `exploring`, with all four `last` pairs untested.
- **One added number can stop a campaign from ever being followed.** In that campaign, `RECHECK key 417` is accepted, and `FOLLOW` then gets `ERR full` until 417 is passed. After adding 41721 and failing it, there are 201 reproductions, and `FOLLOW` is refused for good. NOTES.md asks about this.
- **The example client stops at `blocked`,** and leaves the rest of its list untested. Given 417 and 72143, a client that always gives up never runs the second.
- **A client that hangs up early passes pairs that it never met.** One that takes a piece on each connection, and checks none, is told `damage@middle passed` and `damage@last passed`. The owner has accepted this.

### What I tried, and found nothing wrong with
- A client and a model of the report, written for this review, over 87,000 trials with drawn bugs, stray failures, replays, added numbers, `FOLLOW` and restarts. Every report matched, and so did the faults that arrived.
- Twelve callers on one key, with the server killed twenty times. No accepted number was lost or listed twice, and no verdict changed.
- Each data file cut short, emptied, altered and removed. The server either refused to start or had every result. Also a folder in use, and one behind a link.
- Lines of 256 and 257 bytes, CR LF, a line with no ending, signs, leading zeros, huge numbers, a key in upper case, and 2,000 requests queued behind a cut.
- The largest file read at 10 and 50 KB/s, silent connections, and 2,500 downloads of it on one connection.
- The example client with each of its five bugs, followed with and without the bug, and for 250 trials.

I didn't try the removal after 30 days, or a full disk.

### What README.md called proved
On a scratch copy, all 141 claims still held after two slips in src/talk.stet: having `RECHECK` also start a run, and saving a time of use that's ten days early. Each makes false a sentence that README.md called proved.

## 2027-01-09, a second review, at 2491d77

The code hasn't changed since the review above, so bug 1 is still open. This one looked elsewhere.

### Bug 2: a `JOIN` that gets `ERR busy` uses up its address's limit

**Input.** Start a new server, and stop it from saving, as a full disk would. Run four example clients, which each send `JOIN` again once a second, and then let it save:

    tmp/main --listen 127.0.0.1:7070 --data data & server=$!
    sleep 2
    prlimit --pid $server --fsize=0:
    (for i in 1 2 3 4; do python3 example/client.py 127.0.0.1:7070 & done; wait)
    prlimit --pid $server --fsize=unlimited:
    sleep 3
    python3 example/client.py 127.0.0.1:7070

**The right answer** is `ERR busy` while the server can't save, and a `KEY` once it can. PROTOCOL.md says to send the request again after `busy`, and that `too_many` means "Your address has started too many campaigns". It may start 200 at once, and this address has started none.

**The program** gives all four clients `ERR too_many` after 50 seconds. Once it can save again, the fifth gets `ERR too_many` too, while another address gets a `KEY`. The first address then gets one key every 86 seconds, so its 200 would take nearly five hours to come back. No result is lost.

### For the owner to decide
None of these breaks a rule in the documents, but each could hurt a partner. I saw each one.
- **One stray failure during a search hides a real one.** A client always fails 556414243, and adds that number. It fails it, and then sends one stray `GIVEUP` on the search's first trial, 556. Only 556 is run again. The entry ends as `unconfirmed`, and the campaign is `covered` with no reproduction.
- **No piece ever follows a damaged or repeated one in the same reply.** PROTOCOL.md doesn't promise that, or say that it goes untested. A client that spoils its file whenever one does follow is `covered`, with no reproduction after 300 trials.
- **A very slow reader gets a reset that isn't one of its trial's faults.** On trial 813, which has none, the connection is reset if the client reads a steady 1 KB/s, or pauses for 70 seconds, as at a breakpoint. At 4 KB/s, or after 50 seconds, it isn't. PROTOCOL.md says that a client may take as long as it likes, and warns only that a silent connection is closed.
- **A replacement that shrinks the file needn't be tested at each stage.** A client that doesn't truncate its file for a smaller version is told `replace@middle passed`, and fails `REPLAY 10033`. It does get a reproduction for `replace@last`.
- **Each `--replay` of the example client starts a campaign.** So the 201st in a row gets `ERR too_many`. It also exits with 0 after a `FAIL`, which a script would take for success.
- **The example client can't use an IPv6 address as the server takes it.** Given `[::1]:PORT`, it waits a minute and says that the server isn't answering. `::1:PORT` works.
- **A restart gives every address a new 200 campaigns,** even one that had just been refused.

### What I tried, and found nothing wrong with
- Data from the builds at 3073a78, 4dc5b02, 8c5cc82 and 5d553d2, with 75 campaigns each, most of them left during a run or a search. Open tickets and reproductions were kept, each client's bug was found, and the example client failed its reproductions when they were replayed.
- Writes that fail partway through adding numbers, by a limit on the size of files. The server said `busy`, still gave reports, and recovered without a restart. The list had as many entries as were accepted.
- A store that has filled its memory, and a restart while it's full.
- Removal after 30 days, on data from a scratch build that dated its campaigns early. Each `JOIN` removed 100 once they were due, even with the store full. A refused `RECHECK` kept a campaign, and a `REPORT` didn't.
- A request sent a byte at a time, one sent after 45 seconds, and a client that closes its sending side before it reads.
- 300 clients on a file of over 7 MB, 400 `DONE`s at once, and 3,000 queued `REPORT`s of a full list.
- The limit on `JOIN` with IPv4 and IPv6 clients on one port.
- 1,500 trials of a correct client. None came twice, and the first 300 had every two faults together.
- Eleven new buggy clients, such as one that keeps an old version's count of pieces, and one that copes with only one replacement. Each got a reproduction.

I didn't try a disk that's really full, or a clock that jumps.
