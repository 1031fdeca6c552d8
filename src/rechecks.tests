import ./helpers { numbered }

// With so few files, failures and entries often have the same number.
type File = Int where 100 <= it <= 107

// The ticket's rule on plain numbers. This one counts the room first, and then fills it.
fn expected_list(failures: [Int], earlier: [(Int, Outcome)], limit: Int) -> List<Int> {
  var needed = Set.of(failures)
  for (number, outcome) in earlier {
    if outcome is not :passed { needed.add(number) }
  }

  var list = Set.of(failures), room = limit - needed.size
  for (number, _) in earlier {
    if needed.has(number) {
      list.add(number)
    } else if room > 0 {
      list.add(number)
      room -= 1
    }
  }

  list.keys()
}

fn list_of(failures: [Int], earlier: [(Int, Outcome)], limit: Size) -> List<Int> {
  entries = earlier.map(((number, outcome)) => Recheck { trial: numbered(number), outcome })
  list = Rechecks { entries }.next_list(failures.map(number => numbered(number)), limit)
  list.map(trial => trial.number())
}

test "a number is listed once, at its first place, whatever its result was" {
  earlier: List<(Int, Outcome)> = [
    (101, :passed),
    (102, :failed),
    (103, :unconfirmed),
    (104, :untested),
  ]
  expect list_of([105, 102, 105], earlier, 200) == [105, 102, 101, 103, 104]
}

test "passed entries are dropped last first, unless they're among the failures, and no others are" {
  earlier: List<(Int, Outcome)> = [
    (101, :passed),
    (102, :passed),
    (103, :unconfirmed),
    (104, :passed),
    (105, :untested),
  ]
  expect list_of([104], earlier, 5) == [104, 101, 102, 103, 105]
  expect list_of([104], earlier, 4) == [104, 101, 103, 105]
  expect list_of([104], earlier, each(3, 2)) == [104, 103, 105]
}

test "the next list agrees with a plain model" (files: List<File>, results: List<(File, Outcome)>) {
  failures = files.first_items(4).map(file => Int(file))
  earlier = Map.of(results, ((file, outcome)) => (Int(file), outcome)).map((k, v) => (k, v))
  for limit in 0..=8 {
    expect list_of(failures, earlier, limit) == expected_list(failures, earlier, limit)
  }
}
