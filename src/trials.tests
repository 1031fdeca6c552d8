import ./helpers { all_sequences, numbered }

test "a number spells out its file and its faults" {
  expect numbered(417).faults_label() == "none"
  expect numbered(417_11_22_33_44_51).file == 417
  expect numbered(417_11_22_33_44_51).faults_label()
    == "cut@opening,damage@first,replace@middle,repeat@resume,cut@last"
}

test "every trial reads back from its number, which a float can hold" {
  sequences = all_sequences()
  expect sequences.size == 60_460
  for faults in sequences {
    trial = Trial { file: 999, faults }
    expect from_number(trial.number()) == trial
    expect trial.number() < 1 << 53
  }
}

test "every file's number stands for that file" {
  for file in 100..=999 {
    expect numbered(file).file == file and numbered(file * 100 + 54).file == file
    expect numbered(file).number() == file
  }
}

test "no trial has two numbers" (number: Int) {
  if from_number(number) is some(trial) { expect trial.number() == number }
}

test "a number with a bad file, a bad fault, faults out of order or too many isn't a trial" {
  number = each(-417, 0, 99, 1011, 417_15, 417_61, 417_21_11, 417_21_21, 417_11_12_13_14_21_22_23)
  expect from_number(number) is none
}
