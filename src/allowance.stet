// The limit on starting campaigns. Anyone may join, so it keeps one address from filling the store.
import error
import tasks
import server/rate
import ./campaigns { Refusal }

const joins = rate.Rate { name: "joins", n: 1000, per: 24h, burst: 200 }

// Charges one campaign to the address that `source` stands for, and then calls `save`. The charge
// is given back if that fails. It's inline so that a proof about its caller can see into `save`.
pub inline fn spend(source: u64, save: fn() fails error.Error) {
  // A wait is canceled by a shutdown, say. This fails as the store does when it can't save, so the
  // client gets ERR busy. Every error.Error has an HTTP status, but this one goes only to the log.
  if not wait_for_room(source) { fail error.new(503, code: "canceled") }

  receipt = rate.try_charge(joins, "{source}", 1) else fail Refusal.too_many

  // This is held for its cleanup, which lets the address's other requests stop waiting. That runs
  // however this function ends, and after any refund.
  _pending = Pending(source)
  save() catch e {
    rate.refund(joins, take receipt)
    fail e
  }

  rate.commit(take receipt)
}

// Waits until the address has room for a campaign, or none that's unsaved. An unsaved one may give
// its charge back, so it's too soon to refuse another on its account. Returns false if the task is
// canceled first.
fn wait_for_room(source: u64) -> Bool {
  settled.wait_until(forever, () => {
    rate.remaining(joins, "{source}").n > 0 or not Unsaved.has(source)
  })
}

const settled = tasks.Notify.new()

// How many campaigns each address has that are charged, but still waiting to be saved.
pub shared port Unsaved = Counts { add, remove, has }

default Unsaved = Counts {}

pub type Counts { by_source: Map<u64, Int> = Map() }

pub fn Counts.add(edit self, source: u64) { @by_source.increment(source) }

pub fn Counts.remove(edit self, source: u64) {
  edit count = @by_source.get(source) else return  // A cleanup may be run again.
  count -= 1
  if count == 0 { @by_source.swap_remove(source) }
  settled.wake_all()
}

pub fn Counts.has(self, source: u64) -> Bool { @by_source.has(source) }

// Counts one campaign as unsaved until it's dropped.
unique type Pending { source: u64 } cleanup Unsaved.remove(source)

fn Pending.new(source: u64) -> Pending {
  Unsaved.add(source)
  Pending { source }
}
