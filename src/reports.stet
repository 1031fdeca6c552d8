// The reply to REPORT: what a campaign has shown so far.
import ./campaigns { Campaign }
import ./protocol
import ./trials { Fault, all_faults }

type PairResult = untested | passed | failed

fn has_reproduction(campaign: Campaign, faults: [Fault]) -> Bool {
  campaign.reproductions.any(finding => finding.trial().faults == faults)
}

// A fault may break a client on one file and not on another, so a failure outranks a pass.
fn result_of(campaign: Campaign, fault: Fault) -> PairResult {
  if has_reproduction(campaign, [fault]) { return :failed }
  if campaign.coverage.passes(fault) > 0 { :passed } else { :untested }
}

type Status = exploring | shrinking | blocked | covered

fn status_of(campaign: Campaign) -> Status {
  if campaign.shrinking is not none { return :shrinking }
  if has_reproduction(campaign, []) { return :blocked }
  if all_faults.any(fault => result_of(campaign, fault) is :untested) {
    :exploring
  } else {
    :covered
  }
}

pub fn report(campaign: Campaign) -> Text {
  var lines: List<Text> = ["STATUS {status_of(campaign).name}"]
  for fault in all_faults {
    lines.push("PAIR {fault.label()} {result_of(campaign, fault).name}")
  }

  for finding in campaign.reproductions {
    trial = "{finding.trial().number()} {finding.trial().faults_label()}"
    lines.push(
      "REPRODUCTION {trial} {finding.found_in.number()} {protocol.describe(finding.mistake())}"
    )
  }

  lines.push("END")
  lines.join("\n")
}
