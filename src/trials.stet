// Faults, trials and their numbers. A trial's number spells out its file and its faults, so it
// means the same on every server, whatever has happened before.

// The stages of a transfer, in the order that a download reaches them. `opening` is the FILE line
// that starts a download, and `resume` is the one that continues it after the middle piece.
//
// The order of the cases here and in Kind gives trial numbers their digits, so it can't change.
pub type Stage = opening | first | middle | resume | last

pub fn Stage.is_file_line(self) -> Bool { self is :opening | :resume }

// `repeat` comes last because it's the only fault that gets a piece through to the client, after
// which no other fault could strike that piece.
pub type Kind = cut | damage | replace | repeat

pub data Fault { kind: Kind, stage: Stage }

// Two digits: the stage's position and then the kind's, each counted from 1.
pub fn Fault.code(self) -> Int { (Int(@stage) + 1) * 10 + Int(@kind) + 1 }

pub fn Fault.label(self) -> Text { "{@kind.name}@{@stage.name}" }

// Every pair of kind and stage, in the order that a download reaches them.
pub const all_faults: List<Fault> =
  Stage.all.flat_map(stage => Kind.all.map(kind => Fault { kind, stage }))

claim every fault: Fault { all_faults.has(fault) }

// With more, a trial's number wouldn't be exact in a client that reads numbers as floats.
pub const max_faults = 6

pub type FileNumber = Int where 100 <= it <= 999

pub fn is_in_order(faults: [Fault]) -> Bool {
  every i in 1..faults.size { faults[i - 1].code() < faults[i].code() }
}

// The faults are in the order that a download reaches them, so a client meets all of them, and
// leaving some out still gives a trial.
pub data Trial { file: FileNumber, faults: List<Fault> }
  where faults.size <= max_faults and is_in_order(faults)

// The file's three digits, followed by two for each fault.
pub fn Trial.number(self) -> Int {
  var number: Int = @file
  for fault in @faults { number = number * 100 + fault.code() }
  number
}

// Returns none if no trial has this number.
pub fn from_number(number: Int) -> Trial? {
  var rest = number, faults = List<Fault>()
  while rest >= 1000 {
    faults.insert(0, try all_faults.first_where(fault => fault.code() == rest % 100))
    rest /= 100
  }

  if faults.size > max_faults or not is_in_order(faults) { return none }
  Trial { file: try FileNumber.of(rest), faults }
}

pub fn Trial.faults_label(self) -> Text {
  if @faults.is_empty() { "none" } else { @faults.map(fault => fault.label()).join(",") }
}
