# The protocol

A request is one line of words, of at most 256 bytes, that ends with LF or CR LF. The server's lines end with LF. Numbers are decimal. A connection holds no state, so any request may be sent on any connection.

## Getting a trial

| Request | Reply | |
|-|-|-|
| `JOIN` | `KEY key` | Starts a campaign. Keep the key private. |
| `FOLLOW key` | `KEY newkey` | Starts a campaign that first rechecks the failures of that one (see below). |
| `RECHECK key number` | `RECHECK number faults result` | Adds that trial to the campaign's list of trials to recheck (see below). |
| `NEXT key` | `TRIAL number ticket` | Runs the trial that the server chooses. Until that run has a verdict, you get the same ticket again. |
| `REPLAY key number` | `TRIAL number ticket` | Runs the trial with that number. It's judged, but doesn't count toward the campaign. An unfinished run is dropped without a verdict. |

A ticket stands for one run of one trial, and works until the campaign's next run starts. It contains the key, so keep it private too.

`NEXT` picks the pairs of fault and stage that the client has passed least often. While a pair is untested, each new trial has a form (see below) that an untested pair still lacks, with no `replace` after it. The first ten new trials combine up to six faults, to bring out bugs such as a limit on retries. After those, or once there are ten reproductions, each new trial has just one fault until no pair is untested. So a client with such a limit still gets to the end, and a correct one takes 38 new trials at most.

After a failure, `NEXT` gives smaller trials on the same file, until the client has passed with each one of the remaining faults left out. It then gives the smallest trial that the client failed once more, with a new ticket:
- If the client fails again, for any reason, the search ends. The trial is a *reproduction*, and later trials avoid that combination of faults. So start a new campaign for each new build of the client, by `FOLLOW`.
- If the client passes, that's a pass like any other, and the earlier failure is *unconfirmed*. It doesn't fail a pair, block the campaign or count toward `full`, and later trials don't avoid it.

A pass ends a search only if it's of the trial that started it. So after a smaller trial turns out unconfirmed, that first trial is given again. If the client fails it, the search goes on from there, without the trials that were passed.

## Rechecking

`FOLLOW` starts a campaign as `JOIN` does, with nothing passed or failed, but with a *list* of trials to recheck. The list has, in this order:
1. The old campaign's reproductions, in its report's order.
2. The smallest failed trial of its search, if one is under way. If that has just turned out unconfirmed, it's the trial that started the search.
3. Its own list, in order, whatever the results, so that a bug which comes back is caught.

A number is listed once, at its first place, and UNCONFIRMED lines add nothing. A list holds 200 at most. To make it fit, entries that were `passed` in the old list are dropped, last first, unless they also came from 1 or 2. If that isn't enough, the answer is `ERR full`, and no campaign starts.

`FOLLOW` counts as use of the old campaign, even when it's refused. It changes nothing else there, so an open ticket still works. From then on the two are independent.

`RECHECK` puts a trial at the end of any campaign's list, as `untested`, and answers with the entry's line of the report. From then on it's an entry like any other. If the number is listed already, nothing changes and the line has its present result, so the request is safe to repeat. Its errors are `unknown_key`, then `unknown_trial`, and then `full` for a new number when the list has 200 entries. It counts as use of the campaign even when it's refused, and uses none of your address's limit.

Unless a run from `NEXT` is open or a search is under way, `NEXT` gives the first untested entry, even if it has the faults of a reproduction or the campaign has 200 of those. New trials begin when none is left.

| Result | Meaning |
|-|-|
| `untested` | The entry hasn't had its turn, or the search that it started hasn't ended. |
| `passed` | The client passed it. That counts toward the pairs like any pass from `NEXT`. |
| `failed` | The client failed it, and failed the last run of the search that followed, even if that added no REPRODUCTION line. |
| `unconfirmed` | The client failed it, but passed it when that search gave it again. |

Only an entry's own turn settles it, and its result then never changes. A `REPLAY` doesn't settle it, nor does the same number in another entry's search, or in a run or a search that was under way when it was added. A recheck that's dropped by `REPLAY` is given again.

## Downloading

| Request | Meaning |
|-|-|
| `GET ticket` | Send the file from its start. |
| `GET ticket version count` | I have the first `count` pieces of that version. Send the ones after them. |
| `DONE ticket checksum` | I have the whole file, and this is its SHA-256 in hex. |
| `GIVEUP ticket` | I can't finish. Have your test harness send this if the client crashes or hangs. |

The reply to `GET` is a FILE line, then any number of pieces in order, then `END`:

    FILE version size pieces check
    PIECE index length check
    (exactly `length` bytes, with no line ending after them)
    END

Pieces count from 0, and the file is all of them in order. A check is a CRC-32 (the one in zlib) as eight lower-case hex digits. A piece's check covers its bytes. A FILE line's covers the text `version size pieces`, with its two spaces.

**`END` ends the reply, and not the file.** A reply may stop early, or have no pieces at all. Ask again until you have as many pieces as the FILE line says.

If the version that you name isn't the latest, you get the latest from piece 0.

## What may go wrong

| Fault | What you see | What to do |
|-|-|-|
| `cut` | The connection closes before a FILE line or a piece is whole. | Drop that part, connect again and resume. |
| `damage` | A check doesn't match. A PIECE line's index and length can still be trusted. | Drop that FILE line or piece, and ask again. |
| `replace` | The connection closes, and the next FILE line has a new version. Its size may be the same. | Drop all the pieces of the old version. |
| `repeat` | A FILE line or a piece comes twice. | Ignore the second. |

A fault strikes at one of five stages: the FILE line that starts the download (`opening`), the `first` piece, a piece in the `middle`, the FILE line of a reply after that piece (`resume`), or the `last` piece. A reply has at most one fault, and a trial has at most six.

The twenty pairs of fault and stage have 28 *forms*. Which one you meet depends on the file and its version.

| Fault | Form | Stages |
|-|-|-|
| `cut` | Inside a line: some of the line arrives, but not its ending. | all five |
| `cut` | Inside a piece's bytes: at least one of them arrives. | `first`, `middle`, `last` |
| `replace` | The file keeps its size. | all five |
| `replace` | The file's size changes. | all five |
| `damage`, `repeat` | Each has just one. | all five |

A cut may also fall just before a line or just after a PIECE line. That counts for no form.

## Verdicts

`DONE` and `GIVEUP` are answered with `PASS` or `FAIL reason explanation…`, and so is a `GET` that breaks a rule. The verdict is then the answer to every request with that ticket, so if you lose it, ask again.

These are the only ways to fail:

| Reason | The client |
|-|-|
| `unknown_version` | named a version that the file hasn't had in this run |
| `skipped_piece` | claimed a piece that hadn't been sent intact in this run |
| `incomplete` | sent `DONE` before every piece of the latest version had been sent intact in this run |
| `wrong_checksum` | sent `DONE` with a checksum other than the latest version's |
| `gave_up` | sent `GIVEUP` |

Everything else is allowed. A client may take as long as it likes, hang up at any point, use several connections at once, repeat a request, ask again for pieces that it has, name an old version, or start from the beginning every time. But a fault is sent only once, so a client that hangs up before one arrives isn't tested by it.

## The report

`REPORT key` is answered with a STATUS line, a PAIR line for each of the twenty pairs, a line for each reproduction, a line for each of the latest 20 unconfirmed failures (oldest first), a line for each entry of the list (in its order), and `END`:

    STATUS status
    PAIR fault@stage result
    REPRODUCTION number faults original reason explanation…
    UNCONFIRMED number faults original reason explanation…
    RECHECK number faults result
    END

The status is the first of these that applies:

| Status | Meaning |
|-|-|
| `shrinking` | The client has failed, and the next trials look for a reproduction. This lasts until it has failed the smallest failed trial again, or passed the trial that started the search. |
| `blocked` | A trial with no faults is a reproduction. Mend that first. |
| `rechecking` | Some entries of the list are untested. |
| `exploring` | Some pairs are untested. |
| `covered` | No pair is untested. Further trials bring new files and new combinations. |

A pair's result is `failed` if that fault alone is a reproduction, `passed` if the client has passed each of its forms, in a trial from `NEXT` with no other fault, and otherwise `untested`. A client may drop its pieces after any other fault, and then the checksum can't show what this one does to them.

In a reproduction, `number` is the trial to give to `REPLAY`, `faults` lists its faults with commas between them (or is `none`), and `original` is the trial that it was shrunk from. The reason is that of the client's second failure. An UNCONFIRMED line has the same fields, for the failure that didn't repeat.

## Errors

Any request may get `ERR word`, which never counts against the client.

| Word | Meaning |
|-|-|
| `syntax` | The line isn't a request. The server closes the connection. |
| `busy` | The server has no room for the connection, or couldn't save. It closes the connection. Send the request again later. |
| `full` | The campaign has 200 reproductions or more, and chooses no new trials. For `FOLLOW` and `RECHECK`, the list would have more than 200 entries. |
| `too_many` | Your address has started too many campaigns, by `JOIN` and `FOLLOW` together. It may start 200 at once, and 1,000 a day after that. A `FOLLOW` that gets `unknown_key` or `full` uses none of those, and both outrank `too_many`. Nor does a `JOIN` or `FOLLOW` that gets `busy` use any. |
| `unknown_key` | No campaign has this key. One may be removed after 30 days with no request but `REPORT`. |
| `unknown_trial` | No trial has this number. |
| `expired_ticket` | The ticket isn't for the campaign's latest run. |

If a connection's first line looks like HTTP, such as `GET / HTTP/1.1`, the server closes it with no reply. That keeps a web page from sending requests through a browser. The same line later on gets `ERR syntax`.

The server also closes a connection that's been silent for a minute.

## Limits

- **`covered` promises no size of file.** A campaign may be covered without meeting a large one. To be sure of the largest, add 609 by `RECHECK`.
- **No piece follows a damaged or repeated one in a reply.** So a client that mishandles such a piece isn't caught.
- **`covered` promises only the 28 forms.** A cut just after a PIECE line may never come, and a replacement that changes the file's size may make it larger and never smaller, or the other way round.
- **A client that reads very slowly, or pauses for a minute, may be reset,** even in a trial with no faults. That isn't a verdict, so connect again and resume.
- **A campaign with more than 200 trials to hand on can't be followed.** At 200 reproductions, one added number is enough, until it's passed. If it becomes a reproduction too, `JOIN` and add the numbers that matter.
- **A restart of the server renews every address's allowance** of 200 campaigns, even one that had just been refused.

## Trial numbers

A trial's number spells it out, so it gives the same file and the same faults on any server. It has three digits for the file (100 to 999), and then two for each fault, in rising order.

| Digit | 1 | 2 | 3 | 4 | 5 |
|-|-|-|-|-|-|
| The first is the stage | opening | first | middle | resume | last |
| The second is the fault | cut | damage | replace | repeat | |

So 417 is file 417 with no faults, and 4173142 is the same file with `cut@middle` and then `damage@resume`. Files have 5 to 128 pieces of up to 64 KiB each.
