// What each run is for, and what a campaign learns from its verdict.
//
// A turn is a new trial or an entry of the list, along with the search that follows if the client
// fails it. A replay may interrupt a turn, but is no part of it.
part of campaigns

// How many new trials combine faults before the untested pairs are each given alone.
const combined_trials = 10

type Purpose =
  | new_trial  // It begins a turn, with a trial that the coverage chose.
  | entry      // It begins the turn of the entry that's due.
  | search     // It carries on a turn whose first run failed.
  | replay     // The client chose it, so the campaign learns nothing from it.

// What the current run is for, until the campaign has learned from its verdict.
fn Campaign.purpose(self) -> Purpose {
  if @is_replay { return :replay }
  if @shrinking is not none { return :search }
  if @is_entry_turn() { :entry } else { :new_trial }
}

// Whether the turn that's under way began with the entry that's due, and so will settle it.
fn Campaign.is_entry_turn(self) -> Bool { not @is_entry_waiting and @rechecks.due() is not none }

// The run that NEXT starts. A search comes first, then the list, and then new trials.
fn Campaign.choose_run(self, quota: Size) -> (Trial, Purpose) fails Refusal {
  if @shrinking is some(finding) { return (finding.next_trial(), :search) }
  if @rechecks.due() is some(trial) { return (trial, :entry) }
  if @reproductions.size >= quota { fail Refusal.full }
  known_failures = @reproductions.map(it => it.trial().faults)
  (@coverage.choose(seed: @serial, known_failures, isolate: not @is_combining()), :new_trial)
}

// Combinations show a limit on retries, but a client with one fails nearly all of them, so they
// can't go on until it's covered. Reproductions from the list count too, or each FOLLOW would add
// more of the same.
fn Campaign.is_combining(self) -> Bool { max(@new_trials, @reproductions.size) < combined_trials }

fn Campaign.start(edit self, trial: Trial, purpose: Purpose) -> Assignment {
  proved require match purpose {
    :new_trial => @shrinking is none and @rechecks.due() is none
    :entry => @shrinking is none and @rechecks.due() == trial
    :search => @shrinking is not none
    :replay => true
  }

  claim @purpose() == purpose

  @serial += 1
  @run = Run(trial)
  @is_replay = purpose is :replay
  if purpose is :new_trial | :entry { @is_entry_waiting = false }  // A turn begins.
  Assignment { serial: @serial, trial }
}

// Takes in the current run, which has just had its verdict.
fn Campaign.learn_from(edit self, run: Run) {
  proved require not @awaits_verdict()
  proved require if @purpose() is :entry { @rechecks.due() == run.trial() }

  match @purpose() {
    :new_trial => {
      @new_trials += 1
      @search_or_end_turn(run)
    }
    :entry => @search_or_end_turn(run)
    :search => @continue_search(run)
    :replay => return
  }

  @coverage.record(run)
}

// Takes in a turn's first run.
fn Campaign.search_or_end_turn(edit self, run: Run) {
  proved require not @awaits_verdict()
  proved require if @is_entry_turn() { @rechecks.due() == run.trial() }

  if run.has_failed() { @shrinking = Finding(run) } else { @end_turn(:passed) }
}

fn Campaign.continue_search(edit self, run: Run) {
  proved require @shrinking is not none and not @awaits_verdict()

  var finding = @shrinking else panic("a search is under way")
  step = finding.record(run)
  if step.stray is some(stray) {
    @unconfirmed = @unconfirmed.last_items(max_unconfirmed - 1) + [stray]
  }

  match step.ending {
    none => @shrinking = finding
    some(:unconfirmed) => @end_turn(:unconfirmed)
    some(:reproduced) => {
      // A failure with no faults can't be avoided, so it may be found many times.
      is_new = @reproductions.all(known => known.trial().faults != finding.trial().faults)
      if is_new { @reproductions.push(finding) }
      @end_turn(:failed)
    }
  }
}

fn Campaign.end_turn(edit self, outcome: Outcome) {
  proved require not @awaits_verdict()

  @shrinking = none
  if @is_entry_turn() { @rechecks.settle(outcome) }
}
