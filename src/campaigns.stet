// One client's campaign: the run that it's on, and what its earlier runs have shown.
part turns, turn_proofs

import server/store
import ./coverage { Coverage }
import ./findings { Finding }
import ./rechecks { Outcome, Recheck, Rechecks }
import ./runs { Action, Answer, Run }
import ./trials { Fault, Trial, all_faults }

const max_reproductions = 200
const max_unconfirmed = 20
const max_rechecks = 200

// Why a request isn't carried out. None of these counts against the client.
pub type Refusal = unknown_key | unknown_trial | expired_ticket | full | too_many

pub type Campaign {
  pub readonly serial: Size = 0,  // Runs are numbered from 1, and this is the latest.
  pub readonly run: Run? = none,
  is_replay: Bool = false,  // The client chose that run.
  pub readonly coverage: Coverage = Coverage(),
  pub readonly shrinking: Finding? = none,
  pub readonly reproductions: List<Finding> = [],
  pub readonly unconfirmed: List<Finding> = [],  // failures that didn't repeat, oldest first
  pub readonly rechecks: Rechecks = Rechecks(),
  is_entry_waiting: Bool = false,  // The entry that's due was added after the latest turn began.
  new_trials: Size = 0,            // how many have had a verdict, leaving out entries and searches
}
  claim every finding in @reproductions { finding.is_minimal() }

  // Unless the entry that's due is still waiting for its turn, the search or the open run is that
  // entry's, so it settles no other.
  claim if not @is_entry_waiting and @rechecks.due() is some(trial) {
    if @shrinking is some(finding) {
      finding.found_in == trial
    } else if @awaits_verdict() {
      @run?.trial() == trial
    }
  }

pub Campaign is store.Row

// `list` has the trials to recheck before any new one.
pub fn Campaign.new(list: [Trial] = []) -> Campaign {
  claim result.run is none and result.shrinking is none and result.reproductions.is_empty()
  claim result.unconfirmed.is_empty() and result.coverage == Coverage()
  claim every fault: Fault { result.is_untested(fault) }
  claim result.rechecks == Rechecks(list)

  Campaign { rechecks: Rechecks(list) }
}

// A run that a client has been given.
pub data Assignment { serial: Size, trial: Trial }

// Returns the same run until it has a verdict, so the request is safe to repeat.
pub fn Campaign.next(edit self, quota: Size = max_reproductions) -> Assignment fails Refusal {
  claim has_same_results(self, old self)
  claim if fails { identical(self, old self) and @reproductions.size >= quota }

  // Asking again leaves a download where it was.
  claim if (old self).awaits_verdict() {
    succeeds
      and identical(self, old self)
      and result.serial == @serial
      and @run?.trial() == result.trial
  } else if succeeds {
    has_started(old self, result, self) and not @is_replay
  }

  claim if not (old self).awaits_verdict() and @shrinking is some(finding) {
    succeeds
      and (finding.is_candidate(result.trial)
        or (finding.next_candidate() is none and result.trial == finding.standing_failure()))
  }

  // Unless a failure is being shrunk, the rechecks come first. After those, a new trial tests a
  // form that an untested pair lacks, while there is one.
  claim if not (old self).awaits_verdict() and @shrinking is none {
    if @rechecks.due() is some(trial) {
      succeeds and result.trial == trial
    } else if succeeds and any fault in all_faults { @is_untested(fault) } {
      any fault in result.trial.faults {
        @is_untested(fault)
          and @coverage.tests_lacking_form(result.trial, fault)
          and if @new_trials >= 10 or @reproductions.size >= 10 {
            every other in result.trial.faults { other == fault }
          }
      }
    }
  }

  // An entry waits until the turn that's under way has ended, and no longer.
  claim if succeeds {
    @is_entry_waiting == (old @is_entry_waiting and (old self).is_in_turn())
  }

  if @run is some(run) and run.verdict is none and not @is_replay {
    return Assignment { serial: @serial, trial: run.trial() }
  }

  (trial, purpose) = @choose_run(quota)
  @start(trial, purpose)
}

// Starts a run of the client's own choice. An unfinished run is dropped without a verdict.
pub fn Campaign.replay(edit self, trial: Trial) -> Assignment {
  claim has_same_results(self, old self) and @is_entry_waiting == old @is_entry_waiting
  claim result.trial == trial and has_started(old self, result, self) and @is_replay

  @start(trial, :replay)
}

// Adds the trial to the list unless it's there already, and returns its entry.
pub fn Campaign.recheck(edit self, trial: Trial) -> Recheck fails Refusal {
  claim if (old @rechecks).has(trial) {
    succeeds
      and result.trial == trial
      and @rechecks.entries.has(result)
      and identical(self, old self)
  } else if old @rechecks.entries.size >= 200 {
    fails :full and identical(self, old self)
  } else {
    succeeds
      and result == Recheck { trial, outcome: :untested }
      and @rechecks.entries == old @rechecks.entries + [result]
      and @is_entry_waiting == (old @is_entry_waiting or (old @rechecks).due() is none)
  }

  // No pair, reproduction, search or run changes.
  claim identical(self, Campaign {
    ..old self,
    rechecks: @rechecks,
    is_entry_waiting: @is_entry_waiting,
  })

  if @rechecks.entry_for(trial) is some(entry) { return entry }
  if @rechecks.entries.size >= max_rechecks { fail Refusal.full }

  // A run or a search may be under way, whose verdict would say nothing of this entry.
  if @rechecks.due() is none { @is_entry_waiting = true }
  @rechecks.add(trial)
}

pub spec fn Campaign.has_no_room_for(self, trial: Trial) -> Bool {
  @rechecks.entries.size >= 200 and not @rechecks.has(trial)
}

// The trials that a campaign which follows this one has to recheck.
pub fn Campaign.list_to_follow(self) -> List<Trial> fails Refusal {
  claim if succeeds {
    result.size <= 200
      and result.all_distinct(trial => trial)
      and (every finding in @reproductions { result.has(finding.trial()) })
      and (if @shrinking is some(finding) { result.has(finding.standing_failure()) })
      and every entry in @rechecks.entries {
        result.has(entry.trial) or (entry.outcome is :passed and result.size == 200)
      }
  }

  claim if succeeds {
    every trial in result {
      @must_hand_on(trial) or any entry in @rechecks.entries { entry.trial == trial }
    }
  }

  claim if fails { fails :full and @has_too_much_to_hand_on() }

  list = @rechecks.next_list(@failures(), max_rechecks)
  if list.size > max_rechecks { fail Refusal.full }
  list
}

// Whether the next list can't do without this trial.
spec fn Campaign.must_hand_on(self, trial: Trial) -> Bool {
  (any finding in @reproductions { finding.trial() == trial })
    or @shrinking?.standing_failure() == trial
    or @rechecks.is_outstanding(trial)
}

// Whether there are more than 200 of those.
pub spec fn Campaign.has_too_much_to_hand_on(self) -> Bool {
  any needed: List<Trial> {
    needed.size > 200
      and needed.all_distinct(trial => trial)
      and every trial in needed { @must_hand_on(trial) }
  }
}

// The reproductions, and then the standing failure of any search that's under way.
fn Campaign.failures(self) -> List<Trial> {
  var failures = @reproductions.map(finding => finding.trial())
  if @shrinking is some(finding) { failures.push(finding.standing_failure()) }
  failures
}

// Whether a run that the server chose is still open.
spec fn Campaign.awaits_verdict(self) -> Bool {
  @run is some(run) and run.verdict is none and not @is_replay
}

spec fn Campaign.is_in_turn(self) -> Bool { @awaits_verdict() or @shrinking is not none }

// Whether the campaign is at the start of the trial that the client was told of, with a new ticket.
spec fn has_started(before: Campaign, assignment: Assignment, after: Campaign) -> Bool {
  after.serial == before.serial + 1
    and assignment.serial == after.serial
    and after.run == Run(assignment.trial)
}

spec fn has_same_results(a: Campaign, b: Campaign) -> Bool {
  identical(a.coverage, b.coverage)
    and identical(a.shrinking, b.shrinking)
    and identical(a.reproductions, b.reproductions)
    and identical(a.unconfirmed, b.unconfirmed)
    and identical(a.rechecks, b.rechecks)
    and a.new_trials == b.new_trials
}

// Whether a reproduction has exactly these faults.
pub spec fn Campaign.reproduces(self, faults: [Fault]) -> Bool {
  any finding in @reproductions { finding.run.download.trial.faults == faults }
}

// Whether the client has neither passed every form of this fault nor failed on it alone.
pub spec fn Campaign.is_untested(self, fault: Fault) -> Bool {
  not @coverage.has_reportable_pass(fault) and not @reproduces([fault])
}

pub fn Campaign.answer(edit self, serial: Size, action: Action) -> Answer fails Refusal {
  // A late request from an earlier run can't be held against this one.
  claim fails == (serial != old @serial or old @run is none)
  claim if fails { identical(self, old self) }

  // The request that the client made is the one that's judged, and the result is kept.
  claim if succeeds {
    old @run is some(before) and @run is some(after) and runs.is_fair(before, action, result, after)
  }

  claim @serial == old @serial and @is_replay == old @is_replay
  claim @is_entry_waiting == old @is_entry_waiting

  // This is the whole rule for the campaign's results. turn_proofs.stet has what follows from it.
  claim has_learned(old self, self)

  if serial != @serial { fail Refusal.expired_ticket }
  var run = @run else fail Refusal.expired_ticket
  was_open = run.verdict is none
  answer = run.answer(action)
  @run = run
  if was_open and answer is :verdict(_) { @learn_from(run) }
  answer
}
