// One client's campaign: the run that it's on, and what its earlier runs have shown.
import server/store
import ./runs { Action, Answer, Run }
import ./trials { Trial }

// Why a request isn't carried out. None of these counts against the client.
pub type Refusal = unknown_key | unknown_trial | expired_ticket

pub type Campaign {
  pub readonly serial: Size = 0,  // Runs are numbered from 1, and this is the latest.
  pub readonly run: Run? = none,
}

pub Campaign is store.Row

pub fn Campaign.new() -> Campaign { Campaign {} }

// A run that a client has been given.
pub data Assignment { serial: Size, trial: Trial }

// Starts a run of the client's own choice. An unfinished run is dropped without a verdict.
pub fn Campaign.replay(edit self, trial: Trial) -> Assignment {
  @serial += 1
  @run = Run(trial)
  Assignment { serial: @serial, trial }
}

pub fn Campaign.answer(edit self, serial: Size, action: Action) -> Answer fails Refusal {
  // A late request from an earlier run can't be held against this one.
  claim if serial != old @serial { fails and identical(self, old self) }

  if serial != @serial { fail Refusal.expired_ticket }
  edit run = @run else fail Refusal.expired_ticket
  run.answer(action)
}
