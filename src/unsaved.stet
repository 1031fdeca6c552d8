// The new campaigns that are waiting to be saved. Each has been charged to its address's limit, but
// that's given back if the save fails, so it's too soon to refuse another on its account.
import tasks

const settled = tasks.Notify.new()

pub shared port Unsaved = Counts { add, remove, has }

default Unsaved = Counts {}

pub type Counts { by_source: Map<u64, Int> = Map() }

pub fn Counts.add(edit self, source: u64) { @by_source.increment(source) }

pub fn Counts.remove(edit self, source: u64) {
  edit count = @by_source.get(source) else return  // A cleanup may be run again.
  count -= 1
  if count == 0 { @by_source.swap_remove(source) }
  settled.wake_all()
}

pub fn Counts.has(self, source: u64) -> Bool { @by_source.has(source) }

// Counts one campaign as unsaved until it's dropped.
pub unique type Pending { source: u64 } cleanup Unsaved.remove(source)

pub fn Pending.new(source: u64) -> Pending {
  Unsaved.add(source)
  Pending { source }
}

// Waits until the address has room for a campaign, or none that's unsaved. Returns false if the
// task is canceled first.
pub fn wait_for_room(source: u64, has_room: nonblocking fn() -> Bool) -> Bool {
  settled.wait_until(forever, () => has_room() or not Unsaved.has(source))
}
