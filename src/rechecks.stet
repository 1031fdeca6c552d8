// The trials that a campaign took over from the one that it follows, and how each has gone. Only
// the trials are handed on, so no verdict of the older campaign can count in this one.
import server/store
import ./trials { Trial }

pub type Outcome = untested | passed | failed | unconfirmed

pub data Recheck { trial: Trial, outcome: Outcome }

pub type Rechecks { pub readonly entries: List<Recheck> = [] }

pub Rechecks is store.Row

pub fn Rechecks.new(list: [Trial] = []) -> Rechecks {
  Rechecks { entries: list.map(trial => Recheck { trial, outcome: :untested }) }
}

// The first untested entry. Its turn lasts until it's settled, through any search that it starts.
pub fn Rechecks.due(self) -> Trial? { @entries.first_where(it => it.outcome is :untested)?.trial }

// Ends the turn of the entry that's due, if there is one.
pub fn Rechecks.settle(edit self, outcome: Outcome) {
  at = @entries.find_where(it => it.outcome is :untested) else return
  @entries[at].outcome = outcome
}

// The list for the campaign that follows: the failures, and then these entries, each once. It's
// longer than `limit` only if there's nothing more to drop.
pub fn Rechecks.next_list(self, failures: [Trial], limit: Size) -> List<Trial> {
  var list = List<Trial>()
  for trial in failures { list.push_unique(trial) }
  for entry in @entries { list.push_unique(entry.trial) }

  needed = failures + @entries.filter(it => it.outcome is not :passed).map(it => it.trial)
  for at in reverse 0..list.size {
    if list.size > limit and not needed.has(list[at]) { list.remove(at) }
  }

  list
}
