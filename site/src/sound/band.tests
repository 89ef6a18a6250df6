import test_tabs { open_tab, wait }
import ../playing { Twin, at_first_station, keep_tapping }
import ./music { Voice }

type SilentSpeaker {}

SilentSpeaker is Speaker {
  fn wake(self) {}
  fn play(self, _note: Note) {}
  fn hum(self, _line: Line, _level: F64) {}
}

with test_tabs, Speaker = SilentSpeaker {}

fn pitches(voice: Voice) -> List<Int> {
  Speaker.play.calls.filter(it => it.args.note.voice == voice).map(it => it.args.note.pitch)
}

fn hum(line: Line) -> F64 {
  Speaker.hum.calls.last_where(it => it.args.line == line)?.args.level else 0.0
}

test "taps on the beat play the tower's tune, and its hum swells above its neighbors'" {
  tab = at_first_station()
  keep_tapping(tab, 3, 1060ms)

  // The station's chime comes first.
  expect pitches(:chime) == [19, 16, 7, 16, 14]
  on_the_beat = hum(:blueberry)
  expect on_the_beat > 0.4 and hum(:lemon) < 0.25 and hum(:raspberry) < 0.25
  wait(530ms)
  expect 0.0 < hum(:blueberry) < on_the_beat / 2.0
}

test "every tower hums, and swells on its own beat" {
  set_time_limit(3m)
  var twin = Twin(open_tab("/"), :midnight)
  for i, line in Line.all.reversed() {
    beat = line.period * (i + 1)
    twin.wait_until(0, beat)
    on_the_beat = hum(line)
    twin.wait_until(0, beat + line.period / 2)
    expect 0.0 < hum(line) < on_the_beat / 3.0
  }
}

test "a party that goes astray gets a sad trombone" {
  tab = at_first_station()
  keep_tapping(tab, 5, 860ms)
  expect pitches(:brass) == [-2, -3, -4, -5]
}

test "a pause stops every hum" {
  tab = at_first_station()
  keep_tapping(tab, 1, 1060ms)
  tab.press("escape")
  wait(300ms)
  expect Line.all.all(line => hum(line) == 0.0)
}

test "muting silences everything, isn't undone by Space, and is remembered" {
  tab = at_first_station()
  wait(200ms)
  tab.click("Mute")
  notes = Speaker.play.calls.size
  keep_tapping(tab, 3, 1060ms)
  expect Speaker.play.calls.size == notes and hum(:blueberry) == 0.0

  // Leaving mid-ride hushes the hums, and a page that's unloading can't reach a test's fake.
  tab.press("escape")
  tab.reload()
  tab.press("space")
  expect tab.is_visible("Unmute")
  tab.press("m")
  tab.press("space")
  expect Speaker.play.calls.size == notes + 1
}
