import test_tabs { css, open_tab, wait }
import ../testing/screen { count_shown, figures, times, verdict_shown }
import ../testing/tabs {
  at_first_station, keep_tapping, leave_map, press, sit_out_the_ride, small_tab,
}
import ../testing/twin { Twin }
import ./music { Voice }

type SilentSpeaker {}

SilentSpeaker is Speaker {
  fn wake(self) {}
  fn play(self, _note: Note) {}
  fn stop_notes(self) {}
  fn hum(self, _line: Line, _level: F64) {}
}

with test_tabs, Speaker = SilentSpeaker {}

fn pitches(voice: Voice) -> List<Int> {
  Speaker.play.calls.filter(it => it.args.note.voice == voice).map(it => it.args.note.pitch)
}

fn hum(line: Line) -> F64 {
  Speaker.hum.calls.last_where(it => it.args.line == line)?.args.level else 0.0
}

test "taps on the beat play the tower's tune, and its hum swells above its neighbors'" {
  tab = at_first_station()
  keep_tapping(tab, 3, 1060ms)

  // The station's chime comes first.
  expect pitches(:chime) == [19, 16, 7, 16, 14]
  on_the_beat = hum(:blueberry)
  expect on_the_beat > 0.4 and hum(:lemon) < 0.25 and hum(:raspberry) < 0.25
  wait(530ms)
  expect 0.0 < hum(:blueberry) < on_the_beat / 2.0
}

test "every tower hums, and swells on its own beat" {
  set_time_limit(3m)
  var twin = Twin(open_tab("/"), :midnight)
  for i, line in Line.all.reversed() {
    beat = line.period * (i + 1)
    twin.wait_until(0, beat)
    on_the_beat = hum(line)
    twin.wait_until(0, beat + line.period / 2)
    expect 0.0 < hum(line) < on_the_beat / 3.0
  }
}

test "a party that goes astray gets a sad trombone" {
  tab = at_first_station()
  keep_tapping(tab, 5, 860ms)
  expect pitches(:brass) == [-2, -3, -4, -5]
}

test "a pause stops every hum" {
  tab = at_first_station()
  keep_tapping(tab, 1, 1060ms)
  tab.press("escape")
  wait(300ms)
  expect Line.all.all(line => hum(line) == 0.0)
}

test "muting silences everything, isn't undone by Space, and is remembered" {
  tab = at_first_station()
  wait(200ms)
  tab.click("Mute")
  notes = Speaker.play.calls.size
  keep_tapping(tab, 3, 1060ms)
  expect Speaker.play.calls.size == notes and hum(:blueberry) == 0.0

  // Leaving mid-ride hushes the hums, and a page that's unloading can't reach a test's fake.
  tab.press("escape")
  tab.reload()
  tab.press("space")
  expect tab.is_visible("Unmute")
  tab.press("m")
  tab.press("space")
  expect Speaker.play.calls.size == notes + 1
}

test "a mute that can't be saved lasts all the same, even after leaving the window" {
  tab = at_first_station()
  tab.set_storage_full(true)
  tab.press("m")
  notes = Speaker.play.calls.size
  tab.hide()
  tab.show()
  tab.click("Carry on")
  keep_tapping(tab, 4, 1060ms)
  expect Speaker.play.calls.size == notes and hum(:blueberry) == 0.0
  tab.press("escape")
}

// A hum follows its tower's swing, and an idle tower's is never louder than this.
const idle_hum = 0.126

test "presses on the beat in a run-up aren't judged or heard, and widen no swing then or later" {
  set_time_limit(5m)
  var twin = Twin(small_tab(), :trifle)
  tab = twin.tab
  tab.resize(568, 320)
  twin.wait_until(0, 1000)
  twin.pause()
  wait(1m)
  twin.carry_on()
  notes = Speaker.play.calls.size
  for (ticks, way) in [(42, "space"), (106, "stage"), (106, "finger")] {
    twin.wait_ticks(ticks)
    expect count_shown(tab) != "" and hum(:blueberry) > 0.12
    press(tab, way)
    expect verdict_shown(tab) == "Squeeze"
  }

  for _ in 0..20 {
    twin.wait_ticks(15)
    expect verdict_shown(tab) == "Squeeze"
  }

  expect Speaker.play.calls.size == notes
  expect Speaker.hum.calls.all(it => it.args.level < idle_hum)
  sit_out_the_ride(tab)
  expect figures(tab) == ["0 of 41", "0", "41"] and times(tab)[0] == "120.00 s"
}

test "a run-up doesn't repeat the chime of the landing, or of the doors, on which it was paused" {
  set_time_limit(3m)
  var twin = Twin(small_tab(), :trifle)
  for ticks in [0, 2600] {
    twin.wait_until(0, ticks)
    twin.pause()
    twin.carry_on()
    twin.wait_ticks(310)
  }

  expect pitches(:chime) == [19, 16, 27, 27, 27]
}

test "leaving night 42 at Candy Wharf gives a run-up whose hums can be muted, and costs no time" {
  set_time_limit(15m)
  var twin = Twin.on_night(small_tab(), 42, 0)
  tab = twin.tab
  twin.wait_until(0, 500)
  tab.hide()
  wait(1m)
  tab.show()
  twin.carry_on()

  // The run-up starts 200 ticks after the landing, in the towers' sways.
  for (ticks, line, is_on_beat) in [
    (32, Line.mint, true),
    (29, Line.mint, false),
    (3, Line.raspberry, true),
    (66, Line.raspberry, false),
  ] {
    twin.wait_ticks(ticks)
    expect hum(line).is_near(if is_on_beat { 0.125 } else { 0.031 }, 0.002)
  }

  tab.press("m")
  twin.wait_ticks(50)
  expect count_shown(tab) == "2" and Line.all.all(line => hum(line) == 0.0)
  sit_out_the_ride(tab)
  expect times(tab)[0] == "96.00 s"
  for _ in 1..3 {
    leave_map(tab, "Next staircase")
    sit_out_the_ride(tab)
  }

  expect tab.texts(css(".standing dd"))[..4] == ["0 of 219", "0", "219", "298.00 s"]
}
