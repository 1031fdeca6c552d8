// What a request in a run does to a campaign's results. `has_learned` is the whole rule, and
// `Campaign.answer` is proved to keep it. The lemmas after it add no rule. Each shows that it rules
// out some harm to a partner, so a mistake that the code and the rule share would fail there.
part of campaigns

// The campaign learns from each run that it chose, as that gets its verdict, and from nothing else.
spec fn has_learned(before: Campaign, after: Campaign) -> Bool {
  if before.awaits_verdict() and after.run is some(run) and run.verdict is not none {
    before.run?.trial() == run.trial()
      and coverage.is_credited(before.coverage, run, after.coverage)
      and has_searched(before, run, after)
      and rechecks.is_settled(before.rechecks, outcome_after(before, run), after.rechecks)
      and after.new_trials == before.new_trials + if before.is_on_new_trial() { 1 } else { 0 }
  } else {
    has_same_results(after, before)
  }
}

// Whether the run has taken the search for a reproduction one step on. No failure is forgotten, and
// no reproduction is lost or made up.
spec fn has_searched(before: Campaign, run: Run, after: Campaign) -> Bool {
  has_filed(before, run, after) and match after.shrinking {
    some(finding) =>
      outcome_of_turn(before, run) is :untested and findings.follows(before.shrinking, run, finding)
    none => outcome_of_turn(before, run) is not :untested
  }
}

// Only a rerun files anything. A pass leaves the earlier failure among the latest 20 that are
// unconfirmed. A second failure makes a reproduction, unless there's one with the same faults.
spec fn has_filed(before: Campaign, run: Run, after: Campaign) -> Bool {
  if before.shrinking is some(finding) and finding.is_rerun(run.trial()) {
    if run.has_passed() {
      return after.reproductions == before.reproductions
        and after.unconfirmed == before.unconfirmed.last_items(19) + [finding]
    }

    if not before.reproduces(run.trial().faults) {
      return after.unconfirmed == before.unconfirmed
        and after.reproductions.last() is some(added)
        and after.reproductions == before.reproductions + [added]
        and findings.follows(finding, run, added)
    }
  }

  after.reproductions == before.reproductions and after.unconfirmed == before.unconfirmed
}

// How this run's verdict ends the turn, which is `untested` if the turn goes on.
spec fn outcome_of_turn(before: Campaign, run: Run) -> Outcome {
  finding = before.shrinking else return if run.has_passed() { :passed } else { :untested }
  if run.has_failed() and finding.is_rerun(run.trial()) { return :failed }
  if run.has_passed() and run.trial() == finding.found_in { :unconfirmed } else { :untested }
}

// What this run's verdict makes of the entry that's due.
spec fn outcome_after(before: Campaign, run: Run) -> Outcome {
  if before.is_entry_waiting { :untested } else { outcome_of_turn(before, run) }
}

// Whether the latest run from NEXT is neither an entry nor part of a search.
spec fn Campaign.is_on_new_trial(self) -> Bool {
  @shrinking is none and (@is_entry_waiting or @rechecks.due() is none)
}

// A search ends with a reproduction, or with a pass of the very trial that started it.
pub proof fn no_failure_is_written_off(before: Campaign, after: Campaign) {
  require has_learned(before, after)

  claim if before.shrinking is some(finding) and after.shrinking is none {
    after.run is some(run)
      and if run.has_passed() {
        run.trial() == finding.found_in
      } else {
        after.reproduces(run.trial().faults)
      }
  }
}

// A finding is only ever made of the run that the client has just been told it failed.
pub proof fn no_failure_is_made_up(before: Campaign, after: Campaign) {
  require has_learned(before, after)

  claim every finding in after.reproductions {
    is_known(before, finding.run) or identical(after.run, finding.run)
  }

  claim if after.shrinking is some(finding) {
    is_known(before, finding.run) or identical(after.run, finding.run)
  }
}

spec fn is_known(campaign: Campaign, run: Run) -> Bool {
  (campaign.shrinking is some(finding) and identical(finding.run, run))
    or any finding in campaign.reproductions { identical(finding.run, run) }
}

// A new reproduction is a trial that the client had failed before, and has just failed again.
pub proof fn reproduction_was_failed_twice(before: Campaign, after: Campaign) {
  require has_learned(before, after)

  claim if after.reproductions != before.reproductions {
    after.reproductions.last() is some(added)
      and after.reproductions == before.reproductions + [added]
      and before.awaits_verdict()
      and after.run == added.run
      and before.shrinking?.trial() == added.trial()
  }
}

// An entry's result never changes, and it takes a verdict on that very trial to get one. It's
// passed or unconfirmed only by a pass just now, and unconfirmed or failed only if its failure
// began the search which has just ended.
pub proof fn only_its_own_turn_settles_an_entry(before: Campaign, after: Campaign) {
  require has_learned(before, after)

  claim after.rechecks.entries.size == before.rechecks.entries.size
  claim every at, entry in after.rechecks.entries {
    entry == before.rechecks.entries[at]
      or (before.rechecks.entries[at] == Recheck { ..entry, outcome: :untested }
        and before.awaits_verdict()
        and (if entry.outcome is not :failed {
          after.run is some(run) and run.has_passed() and run.trial() == entry.trial
        })
        and if entry.outcome is not :passed {
          before.shrinking?.found_in == entry.trial and after.shrinking is none
        })
  }
}

// A verdict on the run that was open when a trial was added doesn't settle the new entry, even if
// that run is of the same trial. Nothing calls this.
pub fn open_run_leaves_added_entry(
  edit campaign: Campaign,
  trial: Trial,
  action: Action,
) -> ProofOnly<Bool> fails nothing {
  claim result

  at = campaign.rechecks.entries.size
  _ = campaign.recheck(trial) catch _ { return proof_only(true) }
  _ = campaign.answer(campaign.serial, action) catch _ { return proof_only(true) }
  proof_only(campaign.rechecks.entries[at..].all(entry => entry.outcome is :untested))
}
