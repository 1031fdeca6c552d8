import ./helpers { numbered, trial_of }
import ./trials { FileNumber, all_faults }
import ./witnesses { Sighting, sightings_in, sightings_of }

fn worked_out(trial: Trial) -> List<Sighting> {
  trial.faults.filter_map(fault => form_in(trial, fault)
    .map(it => Sighting { fault, form: it.name }))
}

expect form_in(numbered(100_31), Fault { kind: :cut, stage: :middle }) == :in_line

test "the twenty pairs have 28 forms" {
  expect all_faults.sum(fault => forms_of(fault).size) == 28
  for fault in all_faults {
    expect forms_of(fault).map(it => Sighting { fault, form: it.name }) == sightings_of(fault)
  }
}

test "a fault's form is the one that its bytes show, on every file" {
  for file in 100..=999 {
    for fault in all_faults {
      trial = Trial { file, faults: [fault] }
      expect worked_out(trial) == sightings_in(trial)
    }
  }
}

test "a fault's form is the one that its bytes show, even after others that replace the file" (
  file: FileNumber,
  faults: [Fault; 6],
) {
  trial = trial_of(file, faults)
  expect worked_out(trial) == sightings_in(trial)
}

test "every form is on some file, whichever replacements come before it" {
  var replacements: List<List<Fault>> = [[]]
  for fault in all_faults.filter(fault => fault.kind is :replace) {
    replacements.append(replacements.map(faults => faults + [fault]))
  }

  files = List.filled_by(900, at => FileNumber(100 + at))
  for faults in replacements {
    for fault in all_faults {
      for form in forms_of(fault) {
        expect files.any(file => form_in(trial_of(file, faults + [fault]), fault) == form)
      }
    }
  }
}
