// The saved campaigns.
part state_proofs

import sha256
import server/saved_state
import server/store
import ./campaigns { Campaign, Refusal }
import ./rechecks { Recheck }
import ./trials { Trial }

const keep_unused_for = 720h  // 30 days
const max_removals_per_join = 100

// A campaign is stored under the hash of its key, so the data folder gives no key away.
type KeyHash = [u8; 32]

fn hash_of(key: Str) -> KeyHash { sha256.sha256(key) }

data SavedCampaign { campaign: Campaign, last_used: Moment }

data SavedCampaignIndexes { last_used: store.Index<Moment> }

SavedCampaignIndexes is store.Indexes<KeyHash, SavedCampaign> {
  fn add_keys(edit self, _id: KeyHash, saved: SavedCampaign) { @last_used.add(saved.last_used) }
}

pub type State {
  campaigns: store.Table<KeyHash, SavedCampaign, store.InMemory, SavedCampaignIndexes> =
    store.Table(),
}

pub State is store.Tables

pub const database = saved_state.Database<State>.new()

pub State is saved_state.Stored {
  // This runs after every change, and nothing is saved if a rule is broken.
  fn rules(before: State, after: State, edit tx: saved_state.Tx) {
    results_stand = after.campaigns.all_changes(before.campaigns, (_, old_row, new_row) => {
      earlier = old_row?.campaign else return true
      later = new_row?.campaign else return true
      keeps_results(earlier, later)
    })

    kept_results = tx.keeps_rule("a verdict or a reproduction never changes", results_stand)
    proved require kept_results

    entries_stand = after.campaigns.all_changes(before.campaigns, (_, old_row, new_row) => {
      earlier = old_row?.campaign else return true
      later = new_row?.campaign else return true
      keeps_list(earlier.rechecks.entries, later.rechecks.entries)
    })

    kept_entries = tx.keeps_rule("an entry or its result never changes", entries_stand)
    proved require kept_entries

    // Removing a campaign would get around the rules above.
    only_unused_go = after.campaigns.all_changes(before.campaigns, (_, old_row, new_row) => {
      removed = old_row else return true
      new_row is not none or tx.now - removed.last_used >= 720h
    })

    tx.guard_rule("a campaign is kept until it has gone unused for 30 days", only_unused_go)
  }
}

fn keeps_results(earlier: Campaign, later: Campaign) -> Bool {
  if later.reproductions.first_items(earlier.reproductions.size) != earlier.reproductions {
    return false
  }

  if later.serial != earlier.serial { return later.serial > earlier.serial }
  earlier.run?.verdict is none or later.run == earlier.run
}

// A list may only grow at its end, by untested trials that it doesn't have yet.
fn keeps_list(earlier: [Recheck], later: [Recheck]) -> Bool {
  later.size >= earlier.size and every at, recheck in later {
    if at < earlier.size {
      recheck.trial == earlier[at].trial
        and (earlier[at].outcome is :untested or recheck.outcome == earlier[at].outcome)
    } else {
      recheck.outcome is :untested and every other in 0..at { later[other].trial != recheck.trial }
    }
  }
}

// A new campaign also clears out some that nobody uses any more.
pub fn State.join(edit self, key: Str, now: Moment, list: [Trial] = []) {
  claim every other: KeyHash {
    other == sha256.sha256(key)
      or @campaigns.row(other) is none
      or identical(@campaigns.row(other), (old @campaigns).row(other))
  }

  claim if @saved_under(key) is some(saved) { saved.campaign == Campaign(list) }

  // This comes first, so that a new campaign can never take the place of an old one.
  @campaigns.insert(hash_of(key), SavedCampaign { campaign: Campaign(list), last_used: now })
  _ = @campaigns.remove_range_by(
    it => it.last_used,
    :before(now - keep_unused_for),
    max_removals_per_join,
  )
}

// What a key opens. This doesn't call `hash_of`, so that a slip there can't change the claims too.
spec fn State.saved_under(self, key: Str) -> SavedCampaign? { @campaigns.row(sha256.sha256(key)) }

pub fn State.campaign(self, key: Str) -> Campaign fails Refusal {
  claim if @saved_under(key) is some(saved) {
    succeeds and identical(result, saved.campaign)
  } else {
    fails :unknown_key
  }

  @campaigns.get(hash_of(key))?.campaign else fail Refusal.unknown_key
}

// How an edit ended. A refusal is a value here, so that it doesn't undo the store's change.
pub type Attempt<T> = done(T) | refused(Refusal)

pub fn Attempt.value(take self) -> T fails Refusal {
  match take self {
    :done(value) => value
    :refused(refusal) => fail refusal
  }
}

// Edits the campaign that has this key, and counts that as use even if the edit is refused.
pub fn State.use_campaign<T: Owned>(
  edit self,
  key: Str,
  now: Moment,
  make_edit: fn(edit Campaign) -> T fails Refusal,
) -> Attempt<T> fails Refusal {
  claim @campaigns.differs_only_at(old @campaigns, sha256.sha256(key))

  // A failure would undo the change, so the right key has to succeed for its use to be saved.
  claim if (old self).saved_under(key) is none {
    fails :unknown_key
  } else {
    succeeds and @saved_under(key)?.last_used == now
  }

  var saved = @campaigns.get(hash_of(key)) else fail Refusal.unknown_key
  attempt: Attempt<T> = (:done(make_edit(edit saved.campaign))) catch refusal { :refused(refusal) }
  saved.last_used = now
  @campaigns.put(hash_of(key), saved)
  attempt
}
