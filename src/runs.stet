// One client's go at one trial, and the judge. Only this module can give a run its verdict, and it
// does so only in answer to a request. Silence, slowness and dropped connections are never judged.
import server/store
import ./attachments { Checksum }
import ./downloads { Download, Held, Reply }
import ./trials { Fault, Trial }

// `intact` is how many of the version's pieces had gone out whole.
pub type Mistake =
  | unknown_version(version: Size)
  | skipped_piece(held: Held, intact: Size)
  | incomplete(version: Int, intact: Size)
  | wrong_checksum
  | gave_up

pub type Verdict = passed | failed(Mistake)

pub type Run { pub readonly download: Download, pub readonly verdict: Verdict? = none }
  // Nobody passes without having been sent the whole file.
  claim if @verdict is some(:passed) { @download.is_complete() }

pub Run is store.Row

pub fn Run.new(trial: Trial) -> Run {
  claim result.download == Download(trial) and result.verdict is none

  Run { download: Download(trial) }
}

pub fn Run.trial(self) -> Trial { @download.trial }

pub fn Run.has_passed(self) -> Bool { @verdict is some(:passed) }

pub fn Run.has_failed(self) -> Bool { @verdict is some(:failed(_)) }

pub fn Run.faults_sent(self) -> List<Fault> { copy @download.trial.faults[..@download.faults_sent] }

// What a client can do in a run.
pub type Action = get(Held?) | done(Checksum) | give_up

pub type Answer = reply(Reply) | verdict(Verdict)

pub fn Run.answer(edit self, action: Action) -> Answer {
  claim is_fair(old self, action, result, self)

  if @verdict is some(verdict) { return :verdict(verdict) }
  verdict: Verdict = match action {
    :get(held) => {
      :failed(mistake_in_get(@download, held) else return :reply(@download.reply_to(held)))
    }
    :done(checksum) => judge_file(@download, checksum)
    :give_up => :failed(:gave_up)
  }

  @verdict = verdict
  :verdict(verdict)
}

// Whether `answer` is a fair one to `action`, which took a run from `before` to `after`.
pub spec fn is_fair(before: Run, action: Action, answer: Answer, after: Run) -> Bool {
  // A verdict is final, and it's the answer to every later request.
  if before.verdict is some(verdict) {
    return answer == :verdict(verdict) and identical(after, before)
  }

  allowed = is_allowed(before.download, action)
  match answer {
    :reply(reply) => allowed
      and after.verdict is none
      and action is :get(held)
      and downloads.is_next_reply(before.download, held, reply, after.download)
    :verdict(verdict) => after.verdict == verdict
      and after.download == before.download
      and if verdict is :passed { allowed and action is :done(_) } else { not allowed }
  }
}

// The rules in PROTOCOL.md.
spec fn is_allowed(download: Download, action: Action) -> Bool {
  match action {
    :get(none) => true
    :get(some(held)) => download.could_hold(held)
    :done(checksum) => download.is_complete() and checksum == download.attachment().checksum()
    :give_up => false
  }
}

fn mistake_in_get(download: Download, claimed: Held?) -> Mistake? {
  held = try claimed
  intact = download.intact_in(held.version) else return :unknown_version(held.version)
  if held.pieces > intact { :skipped_piece(held, intact) } else { none }
}

fn judge_file(download: Download, checksum: Checksum) -> Verdict {
  if not download.is_complete() {
    return :failed(:incomplete(download.version(), download.intact))
  }

  if checksum == download.attachment().checksum() { :passed } else { :failed(:wrong_checksum) }
}
