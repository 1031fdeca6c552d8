// The reply to REPORT: what a campaign has shown so far.
import ./campaigns { Campaign }
import ./findings { Finding }
import ./protocol
import ./rechecks { Recheck }
import ./trials { Fault, all_faults }

type PairResult = untested | passed | failed

fn has_reproduction(campaign: Campaign, faults: [Fault]) -> Bool {
  campaign.reproductions.any(finding => finding.trial().faults == faults)
}

// A fault may break a client on one file and not on another, so a failure outranks a pass.
fn result_of(campaign: Campaign, fault: Fault) -> PairResult {
  claim (result is :failed) == campaign.reproduces([fault])
  claim (result is :untested) == campaign.is_untested(fault)

  if has_reproduction(campaign, [fault]) { return :failed }
  if campaign.coverage.has_reportable_pass(fault) { :passed } else { :untested }
}

type Status = exploring | shrinking | blocked | rechecking | covered

fn status_of(campaign: Campaign) -> Status {
  claim (result is :shrinking) == (campaign.shrinking is not none)
  claim (result is :blocked) == (campaign.shrinking is none and campaign.reproduces([]))
  claim if result is not :shrinking | :blocked {
    (result is :rechecking) == any entry in campaign.rechecks.entries { entry.outcome is :untested }
  }

  claim if result is :exploring | :covered {
    (result is :exploring) == any fault in all_faults { campaign.is_untested(fault) }
  }

  if campaign.shrinking is not none { return :shrinking }
  if has_reproduction(campaign, []) { return :blocked }
  if campaign.rechecks.due() is not none { return :rechecking }
  if all_faults.any(fault => result_of(campaign, fault) is :untested) {
    :exploring
  } else {
    :covered
  }
}

fn status_line(status: Status) -> Text { "STATUS {status.name}" }

fn pair_line(fault: Fault, outcome: PairResult) -> Text { "PAIR {fault.label()} {outcome.name}" }

fn finding_line(heading: Str, finding: Finding) -> Text {
  trial = "{finding.trial().number()} {finding.trial().faults_label()}"
  "{heading} {trial} {finding.found_in.number()} {protocol.describe(finding.mistake())}"
}

pub fn recheck_line(entry: Recheck) -> Text {
  "RECHECK {entry.trial.number()} {entry.trial.faults_label()} {entry.outcome.name}"
}

fn report_lines(campaign: Campaign) -> List<Text> {
  // There's a line for each pair, reproduction, unconfirmed failure and recheck, and for nothing
  // else.
  spec first_unconfirmed = 1 + all_faults.size + campaign.reproductions.size
  spec first_recheck = first_unconfirmed + campaign.unconfirmed.size
  claim result.size == first_recheck + campaign.rechecks.entries.size + 1
  claim result[0] == status_line(status_of(campaign)) and result.last() == "END"
  claim every at, fault in all_faults {
    result[1 + at] == pair_line(fault, result_of(campaign, fault))
  }

  claim every at, finding in campaign.reproductions {
    result[1 + all_faults.size + at] == finding_line("REPRODUCTION", finding)
  }

  claim every at, finding in campaign.unconfirmed {
    result[first_unconfirmed + at] == finding_line("UNCONFIRMED", finding)
  }

  claim every at, entry in campaign.rechecks.entries {
    result[first_recheck + at] == recheck_line(entry)
  }

  var lines: List<Text> = [status_line(status_of(campaign))]
  for fault in all_faults { lines.push(pair_line(fault, result_of(campaign, fault))) }
  for finding in campaign.reproductions { lines.push(finding_line("REPRODUCTION", finding)) }
  for finding in campaign.unconfirmed { lines.push(finding_line("UNCONFIRMED", finding)) }
  for entry in campaign.rechecks.entries { lines.push(recheck_line(entry)) }
  lines.push("END")
  lines
}

pub fn report(campaign: Campaign) -> Text { report_lines(campaign).join("\n") }
