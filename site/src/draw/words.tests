// These read back the words on the stage and the strip. closing_map.tests has those on the map.
import math { tau }
import test_tabs { css, open_tab }
import ../rules/lines { Line }
import ../rules/ride { flop_ticks }
import ../rules/staircases { Classic, Station }
import ../testing/canvas { Reader, emblems, is_showing, words_on }
import ../testing/colors { is_painted }
import ../testing/stage { Stage, is_badge, letters, lollipop_spot, off_castle }
import ../testing/twin { Twin }
import ./layout { branch, spine }
import ./point { at }
import ./words { Proofreader, Word }

with test_tabs, Proofreader = Reader {}

fn name_board(stage: Stage, words: [Word]) -> Text {
  stage.text_near(words, at(0.0, -65.0), reach: 60.0)
}

// What's written at the end of a line's branch, where the sign has to have that line's color.
fn sign(stage: Stage, words: [Word], station: Station, line: Line) -> Text {
  end = branch(station, line)[3]
  expect is_painted(stage.color_at(at(end.x, 30.0 - end.y)), :terminus, line)
  stage.text_near(words, at(end.x, 26.0 - end.y), reach: 50.0)
}

// Expects the strip to have a row of beads for each of these lines, with its color and this letter.
fn expect_beads(edit twin: Twin, rows: [(Line, Str)]) {
  words = words_on(edit twin, :beats)
  box = twin.tab.bounding_box(css(".beats"))
  for lane, (line, letter) in rows {
    height = box.height / F64(rows.size)
    beads = words.filter(it => (it.center.y / height).floor() == F64(lane))
    expect beads.all(it => it.text == letter)

    // The others are behind the strip's hoop, or off its ends.
    in_view = beads.filter(it => 95.0 < it.center.x < box.width - 15.0)
    expect in_view.size >= 2
    for bead in in_view {
      expect is_showing(twin.tab, :beats, bead)
      expect is_badge(line, bead.center, 12.0, it => twin.tab.color_at(css(".beats"), it.x, it.y))
    }
  }
}

test "at Confetti Common, the lollipops, the beads and the signs all read as they should" {
  set_time_limit(3m)
  var twin = Twin(open_tab("/"), :midnight)
  stage = Stage(twin.tab)
  twin.wait_until(2, 299)
  words = words_on(edit twin, :stage)
  lollipops =
    Line.all.map(line => lollipop_spot(line, 0.25 * (tau * 300.0 / F64(line.period)).sin()))
  expect lollipops.map(spot => stage.text_near(words, spot)) == ["R", "B", "L", "G", "M"]
  expect name_board(stage, words) == "Confetti Common"
  expect sign(stage, words, twin.ride.staircase.stations[2], :grape) == "🔭 Observatory"
  expect sign(stage, words, twin.ride.staircase.stations[2], :mint) == "🦒 Zoo"
  expect_beads(edit twin, [(:grape, "G"), (:mint, "M")])
}

test "on every landing of every staircase, each letter and each sign is its own" {
  set_time_limit(5m)
  var twin = Twin(open_tab("/"), Classic.all[each(0..5)])
  stage = Stage(twin.tab)
  expect name_board(stage, words_on(edit twin, :stage)) == twin.ride.staircase.title
  for stop, station in copy twin.ride.staircase.stations {
    twin.wait_until(stop, 90)
    words = words_on(edit twin, :stage)
    expect name_board(stage, words) == station.name
    for line in station.lines {
      expect sign(stage, words, station, line) == "{emblems[Int(line)]} {line.terminus}"
    }

    for tower in twin.ride.castle.towers {
      spot = off_castle(spine(twin.ride, tower.line, tower.sway.tilt()).lollipop())
      expect stage.text_near(words, spot) == letters[Int(tower.line)]
    }

    expect_beads(edit twin, station.lines.map(line => (line, letters[Int(line)])))
    twin.conduct_until(ride => ride.phase != :calling)
  }

  while twin.ride.phase != :flopping { twin.tick() }
  twin.wait_ticks(flop_ticks - 3)
  expect name_board(stage, words_on(edit twin, :stage)) == "The Fridge"
}
