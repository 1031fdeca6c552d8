# Reviews

## 2027-01-09, at e15dff6

### Bug 1: a client that spoils its file after a repeat is told all is well, if it starts over after a cut

**Input.** A client that writes piece 0 twice when that piece is repeated, and that starts its download again whenever the connection closes. PROTOCOL.md allows starting over. Save this beside example/client.py, and run it with the server's address:

    import client

    class Download(client.Download):
        def read_reply(self, stream):
            try:
                return super().read_reply(stream)
            except client.Cut:
                self.pieces = []  # allowed: start over after a closed connection
                raise

        def read_piece(self, stream, index, length, check):
            is_repeat = index == 0 and len(self.pieces) == 1
            super().read_piece(stream, index, length, check)
            if is_repeat:
                self.pieces[0] *= 2  # the client's bug: piece 0 is written twice

    client.Download = Download
    client.main()

**The right answer** is `PAIR repeat@first failed`, with a reproduction, by the time that the campaign is `covered`. README.md says that "a client that mishandles any one form has failed that pair by the time that it's `covered`", and that "a fault that always spoils a client's file is found, even if the client's requests are all right". The same client gets that answer if it resumes after a cut instead.

**The program** gives twelve `PASS`es, `STATUS covered`, twenty `passed` pairs and no reproduction. Yet `--replay 41724`, which is `repeat@first` alone, gets `FAIL wrong_checksum`, and a client like this failed that fault on all 900 files. Only if it goes on past `covered` does it fail, at trial 17. The report does meet the letter of PROTOCOL.md's definition of `passed`.

It isn't just piece 0. A client that writes every repeated piece twice, and starts over after a cut, is told `repeat@middle passed`. If it also starts over after a damaged piece, it's told `repeat@first passed` too. It fails each of those alone.

### For the owner to decide
These follow the documents, but could hurt a partner. I saw each one.
- **`covered` can come before any large file.** A client that mishandles every file over 4 MiB is `covered`, and fails `REPLAY 609`, which has no faults. 98 of the 900 files are that large.
- **A cut just after a PIECE line needn't be tested.** A client that takes the missing piece for an empty one is `covered` with twenty `passed` pairs, and fails `REPLAY 12051` (`cut@last`).
- **A campaign can be full before it's covered.** A client that gives up at once on any trial with three faults or more gets `ERR full` after 1,600 trials. It's still `exploring`, with all four `last` pairs untested.
- **One added number can stop a campaign from ever being followed.** In that campaign, `RECHECK key 417` is accepted, and `FOLLOW` then gets `ERR full` until 417 is passed. After adding 41721 and failing it, there are 201 reproductions, and `FOLLOW` is refused for good. NOTES.md asks about this.
- **The example client stops at `blocked`,** and leaves the rest of its list untested. Given 417 and 72143, a client that always gives up never runs the second.
- **A client that hangs up early passes pairs that it never met.** One that takes a piece on each connection, and checks none, is told `damage@middle passed` and `damage@last passed`. The owner has accepted this.

### What I tried, and found nothing wrong with
- A client and a model of the report, written for this review, over 87,000 trials with drawn bugs, stray failures, replays, added numbers, `FOLLOW` and restarts. Every report matched, and so did the faults that arrived.
- Twelve callers on one key, with the server killed twenty times. No accepted number was lost or listed twice, and no verdict changed.
- Each data file cut short, emptied, altered and removed. The server either refused to start or had every result. Also a folder in use, and one behind a link.
- Lines of 256 and 257 bytes, CR LF, a line with no ending, signs, leading zeros, huge numbers, a key in upper case, and 2,000 requests queued behind a cut.
- The largest file read at 10 and 50 KB/s, silent connections, and 2,500 downloads of it on one connection.
- The example client with each of its five bugs, followed with and without the bug, and for 250 trials.

I didn't try the removal after 30 days, or a full disk.

### What README.md called proved
On a scratch copy, all 141 claims still held after two slips in src/talk.stet: having `RECHECK` also start a run, and saving a time of use that's ten days early. Each makes false a sentence that README.md called proved.
