// The saved campaigns.
import sha256
import server/saved_state
import server/store

// A campaign is stored under the hash of its key, so the data folder gives no key away.
type KeyHash = [u8; 32]

fn hash_of(key: Str) -> KeyHash { sha256.sha256(key) }

data Entry { last_used: Moment }

pub type State { campaigns: store.Table<KeyHash, Entry> = store.Table() }

pub State is store.Tables

pub const database = saved_state.Database<State>.new()

pub State is saved_state.Stored {
  fn rules(_before: State, _after: State, edit _tx: saved_state.Tx) {}
}

pub fn State.join(edit self, key: Str, now: Moment) {
  @campaigns.insert(hash_of(key), Entry { last_used: now })
}
