// How far a trial's download has got, and what the next reply holds.
//
// A reply stops at its first fault, so that a client which reacts to one can't miss the next. What
// a client asks for only decides where a reply starts. Where it stops, and with what fault, depends
// on nothing but the trial and the number of replies before it.
import server/store
import ./attachments { Attachment }
import ./trials { Fault, Stage, Trial }

// What a client says that it has: the first `pieces` pieces of that version.
pub data Held { version: Size, pieces: Size }

// A reply has the FILE line and the pieces `start..stop`, and then suffers its fault. One whose
// fault strikes the FILE line has no pieces.
pub data Reply { attachment: Attachment, start: Int, stop: Int, fault: Fault? }

pub type Download {
  pub readonly trial: Trial,
  pub readonly faults_sent: Size = 0,
  pub readonly intact: Size = 0,           // how many of this version's pieces have gone out whole
  pub readonly replaced: List<Size> = [],  // the same for each earlier version
}
  claim @faults_sent <= @trial.faults.size
  claim @intact <= Attachment(@trial.file, @replaced.size + 1).pieces

  // The download never gets past a fault without suffering it.
  claim if @trial.faults.get(@faults_sent) is some(next) {
    @intact <= pieces_before(next.stage, Attachment(@trial.file, @replaced.size + 1))
  }

pub Download is store.Row

pub fn Download.new(trial: Trial) -> Download {
  claim result.trial == trial and result.faults_sent == 0
  claim result.intact == 0 and result.replaced.is_empty()
  claim every held: Held {
    result.could_hold(held) == (held.version == 1 and held.pieces == 0)
  }

  Download { trial }
}

pub fn Download.version(self) -> Int { @replaced.size + 1 }

pub fn Download.attachment(self) -> Attachment { Attachment(@trial.file, @version()) }

pub fn Download.is_complete(self) -> Bool {
  claim result == @could_hold(Held { version: @version(), pieces: @attachment().pieces })

  // Nobody gets the whole file without being sent every fault.
  claim if result { @faults_sent == @trial.faults.size }

  @intact == @attachment().pieces
}

// How many pieces of a version have gone out whole, or none if there's been no such version.
pub fn Download.intact_in(self, version: Size) -> Size? {
  if version == @version() { @intact } else { @replaced.get(version - 1) }
}

// Whether the client could have what it says. This goes by all that was sent, since the server
// can't know what arrived.
pub fn Download.could_hold(self, held: Held) -> Bool {
  @intact_in(held.version) is some(intact) and held.pieces <= intact
}

fn pieces_before(stage: Stage, attachment: Attachment) -> Int {
  match stage {
    :opening | :first => 0
    :middle => attachment.middle
    :resume => attachment.middle + 1
    :last => attachment.pieces - 1
  }
}

// The version that one of a trial's faults strikes, and how many of its pieces come before that.
pub fn place_of(trial: Trial, fault: Fault) -> (Attachment, Int) {
  replacements = trial.faults.count(it => it.kind is :replace and it.code() < fault.code())
  attachment = Attachment(trial.file, replacements + 1)
  (attachment, pieces_before(fault.stage, attachment))
}

// Where the next reply stops, and the fault that stops it.
fn Download.next_stop(self, attachment: Attachment) -> (Int, Fault?) {
  // Even a clean download pauses after the middle piece, so that every one has a resume stage.
  is_past_pause = @intact > attachment.middle
  clean_stop = if is_past_pause { attachment.pieces } else { attachment.middle + 1 }
  fault = @trial.faults.get(@faults_sent) else return (clean_stop, none)
  if fault.stage is :resume | :last and not is_past_pause { return (clean_stop, none) }

  // A replacement comes before the last piece, so that nobody has all of an old version.
  gets_piece_through = match fault.kind {
    :cut | :damage => false
    :replace => fault.stage is :first | :middle
    :repeat => not fault.stage.is_file_line()
  }

  (pieces_before(fault.stage, attachment) + if gets_piece_through { 1 } else { 0 }, fault)
}

// Plans the next reply, and counts it as sent.
pub fn Download.reply_to(edit self, held: Held?) -> Reply {
  require if held is some(pieces) { @could_hold(pieces) }

  claim is_next_reply(old self, held, result, self)

  attachment = @attachment()
  (stop, fault) = @next_stop(attachment)
  start = if fault is some(it) and it.stage.is_file_line() {
    stop
  } else if held is some(it) and it.version == attachment.version {
    it.pieces
  } else {
    0
  }

  @intact = stop
  if fault is not none { @faults_sent += 1 }
  if fault?.kind == :replace {
    @replaced.push(@intact)
    @intact = 0
  }

  Reply { attachment, start, stop, fault }
}

// Whether `reply` is a right one for a client that has `held`, and `after` counts it as sent.
pub spec fn is_next_reply(before: Download, held: Held?, reply: Reply, after: Download) -> Bool {
  reply.attachment == Attachment(before.trial.file, before.replaced.size + 1)
    and starts_where_asked(reply, held)
    and 0 <= reply.start <= before.intact
    and reply.start <= reply.stop <= reply.attachment.pieces
    and has_next_fault(before, reply, after)
    and counts_its_pieces(before, reply, after)
}

// A client that names an old version, or none, gets the latest from its start.
spec fn starts_where_asked(reply: Reply, held: Held?) -> Bool {
  if reply.fault is some(fault) and fault.stage is :opening | :resume {
    return reply.start == reply.stop
  }

  reply.start
    == if held is some(it) and it.version == reply.attachment.version { it.pieces } else { 0 }
}

// The faults come in the trial's order, none is skipped, and only a replacement brings a version.
spec fn has_next_fault(before: Download, reply: Reply, after: Download) -> Bool {
  after.trial == before.trial
    and after.version() == before.version() + (if reply.fault?.kind == :replace { 1 } else { 0 })
    and match reply.fault {
      some(fault) => before.trial.faults.get(before.faults_sent) == fault
        and after.faults_sent == before.faults_sent + 1
      none => after.faults_sent == before.faults_sent
    }
}

// A client may keep what it had, and add to that the whole pieces of this reply, but no more. A new
// version starts with no pieces.
spec fn counts_its_pieces(before: Download, reply: Reply, after: Download) -> Bool {
  every kept: Held {
    is_in_reply = kept.version == reply.attachment.version and kept.pieces <= reply.stop
    is_new_and_empty = kept.version == after.version() and kept.pieces == 0
    after.could_hold(kept) == (before.could_hold(kept) or is_in_reply or is_new_and_empty)
  }
}

// Whatever two clients ask for, their replies differ only in where they start, and their downloads
// stay in step. Nothing calls this. It's here to be proved.
pub fn requests_change_only_the_start(download: Download, one: Held?, other: Held?) -> Bool {
  require if one is some(held) { download.could_hold(held) }
  require if other is some(held) { download.could_hold(held) }

  claim result

  var first = download, second = download
  (first_reply, second_reply) = (first.reply_to(one), second.reply_to(other))
  first == second and first_reply == Reply { ..second_reply, start: first_reply.start }
}
