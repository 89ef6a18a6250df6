import codec
import sha256

fn on(date: Str) -> Night { night_on(Date.parse(date) else panic("not a date")) }

test on {
  "2027-01-01" => 1
  "2027-01-02" => 2
  "2027-01-08" => 8
  "2027-03-01" => 60
  "2028-01-01" => 366
  "2054-05-17" => 9999
  "2054-05-18" => 1
  "2026-12-31" => 1
  "1970-01-01" => 1
}

expect ["1", "9999", " 42 ", "042"].filter_map(it => read_night(it)) == [1, 9999, 42, 42]

test "anything but a whole number from 1 to 9999 is no night" {
  typed = each("0", "10000", "2.5", "jelly", "", " ", "-1", "4 2", "1e3", "18446744073709551658")
  expect read_night(typed) is none
}

// A staircase's lines, as in "R BL G M".
fn calls_of(staircase: Staircase) -> Text {
  staircase.stations.map(it => it.lines.map(line => line.letter()).sorted().join("")).join(" ")
}

test "every night keeps to the table, with no line too often or too soon, and no name twice" {
  set_time_limit(2m)
  for night in 1..=9999 {
    staircases = staircases_of(night)
    shapes = staircases.map(it => {
      (it.stations.size, it.stations.count(station => station.lines.size == 2), it.seconds)
    })

    expect shapes == [(4, 1, 24), (5, 2, 20), (6, 4, 17)]
    expect staircases[2].lines().size == 5 and staircases[2].riders() == 100
    expect Set.of(staircases.flat_map(it => it.stations.map(station => station.name))).size == 15
    for staircase in staircases {
      expect staircase.stations.all(it => it.lines.size == Set.of(it.lines).size <= 2)
      for line in Line.all {
        calls = staircase.stations.map(it => if it.lines.has(line) { "x" } else { "." }).join("")
        expect calls.replace(".", "").size <= 2 and not calls.contains("xx")
      }
    }
  }
}

test "no two nights have the same lines throughout, and every pair of lines meets" {
  set_time_limit(2m)
  nights = List.filled_by(9999, i => staircases_of(i + 1).map(calls_of).join(" "))
  expect Set.of(nights).size == 9999

  pairs = Set.of(
    nights.flat_map(it => it.words().list().filter(call => call.size == 2).map(call => "{call}"))
  )
  expect pairs.size == 10
}

// If this fails, then people's records and half-ridden nights are for nights that no longer exist.
test "every night is the one that it was when the Night Service opened" {
  set_time_limit(2m)
  expect staircases_of(42).map(calls_of) == ["MR G M L", "G L BM GR B", "B LR GM BR LM G"]

  var all = ""
  for night in 1..=9999 {
    for staircase in staircases_of(night) {
      all.add("{calls_of(staircase)}: {staircase.stations.map(it => it.name).join(", ")}\n")
    }
  }

  expect codec.hex(sha256.sha256(all))
    == "41ff729a8227b33fd2224bc0e696fcc6d395e73aca42348457973eaa4ee8d034"
}
