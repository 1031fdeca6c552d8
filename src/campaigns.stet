// One client's campaign: the run that it's on, and what its earlier runs have shown.
import server/store
import ./coverage { Coverage }
import ./runs { Action, Answer, Run }
import ./trials { Trial }

// Why a request isn't carried out. None of these counts against the client.
pub type Refusal = unknown_key | unknown_trial | expired_ticket

pub type Campaign {
  pub readonly serial: Size = 0,  // Runs are numbered from 1, and this is the latest.
  pub readonly run: Run? = none,
  is_replay: Bool = false,  // The campaign learns nothing from a run that the client chose.
  pub readonly coverage: Coverage = Coverage(),
}

pub Campaign is store.Row

pub fn Campaign.new() -> Campaign { Campaign {} }

// A run that a client has been given.
pub data Assignment { serial: Size, trial: Trial }

// Returns the same run until it has a verdict, so the request is safe to repeat.
pub fn Campaign.next(edit self) -> Assignment {
  if @run is some(run) and run.verdict is none and not @is_replay {
    return Assignment { serial: @serial, trial: run.trial() }
  }

  @start(@coverage.choose(seed: @serial), is_replay: false)
}

// Starts a run of the client's own choice. An unfinished run is dropped without a verdict.
pub fn Campaign.replay(edit self, trial: Trial) -> Assignment { @start(trial, is_replay: true) }

fn Campaign.start(edit self, trial: Trial, is_replay: Bool) -> Assignment {
  @serial += 1
  @run = Run(trial)
  @is_replay = is_replay
  Assignment { serial: @serial, trial }
}

pub fn Campaign.answer(edit self, serial: Size, action: Action) -> Answer fails Refusal {
  // A late request from an earlier run can't be held against this one.
  claim if serial != old @serial { fails and identical(self, old self) }

  if serial != @serial { fail Refusal.expired_ticket }
  var run = @run else fail Refusal.expired_ticket
  was_open = run.verdict is none
  answer = run.answer(action)
  if was_open and answer is :verdict(_) and not @is_replay { @coverage.record(run) }
  @run = run
  answer
}
