// The trials that a campaign took over from the one that it follows or that its client added, and
// how each has gone. Only the trials are handed on, so no verdict of the older campaign can count
// in this one.
import server/store
import ./trials { Trial }

pub type Outcome = untested | passed | failed | unconfirmed

pub data Recheck { trial: Trial, outcome: Outcome }

pub type Rechecks { pub readonly entries: List<Recheck> = [] }

pub Rechecks is store.Row

pub fn Rechecks.new(list: [Trial] = []) -> Rechecks {
  claim result.entries.size == list.size
  claim every at, entry in result.entries { entry.trial == list[at] and entry.outcome is :untested }

  Rechecks { entries: list.map(trial => Recheck { trial, outcome: :untested }) }
}

pub fn Rechecks.entry_for(self, trial: Trial) -> Recheck? {
  @entries.first_where(it => it.trial == trial)
}

pub spec fn Rechecks.has(self, trial: Trial) -> Bool {
  any entry in @entries { entry.trial == trial }
}

// Puts the trial at the end, and returns its entry.
pub fn Rechecks.add(edit self, trial: Trial) -> Recheck {
  proved require not @has(trial)

  entry = Recheck { trial, outcome: :untested }
  @entries.push(entry)
  entry
}

// The first untested entry. Its turn lasts until it's settled, through any search that it starts.
pub fn Rechecks.due(self) -> Trial? {
  claim (result is none) == every entry in @entries { entry.outcome is not :untested }
  claim every at, entry in @entries {
    if @is_due(at) { result == entry.trial }
  }

  @entries.first_where(it => it.outcome is :untested)?.trial
}

pub spec fn Rechecks.is_due(self, at: Int) -> Bool {
  0 <= at < @entries.size
    and @entries[at].outcome is :untested
    and every earlier in 0..at { @entries[earlier].outcome is not :untested }
}

// Ends the turn of the entry that's due, if there is one.
pub fn Rechecks.settle(edit self, outcome: Outcome) {
  claim is_settled(old self, outcome, self)

  at = @entries.find_where(it => it.outcome is :untested) else return
  @entries[at].outcome = outcome
}

// Whether the entry that was due now has this outcome, and nothing else has changed.
pub spec fn is_settled(before: Rechecks, outcome: Outcome, after: Rechecks) -> Bool {
  after.entries.size == before.entries.size and every at, entry in before.entries {
    after.entries[at] == if before.is_due(at) { Recheck { ..entry, outcome } } else { entry }
  }
}

// The list for the campaign that follows: the failures, and then these entries, each once. It's
// longer than `limit` only if there's nothing more to drop.
pub fn Rechecks.next_list(self, failures: [Trial], limit: Size) -> List<Trial> {
  claim result.all_distinct(trial => trial)
  claim every trial in failures { result.has(trial) }
  claim every trial in result {
    failures.has(trial) or any entry in @entries { entry.trial == trial }
  }

  // An entry is dropped only if it was passed, and there's no room for it.
  claim every entry in @entries {
    result.has(entry.trial) or (entry.outcome is :passed and result.size >= limit)
  }

  claim if result.size > limit {
    every trial in result { failures.has(trial) or @is_outstanding(trial) }
  }

  var list = List<Trial>()
  for trial in failures { list.push_unique(trial) }
  for entry in @entries { list.push_unique(entry.trial) }

  needed = failures + @entries.filter(it => it.outcome is not :passed).map(it => it.trial)
  for at in reverse 0..list.size {
    if list.size > limit and not needed.has(list[at]) { list.remove(at) }
  }

  list
}

// Whether this trial is an entry that hasn't been passed.
pub spec fn Rechecks.is_outstanding(self, trial: Trial) -> Bool {
  any entry in @entries { entry.trial == trial and entry.outcome is not :passed }
}
