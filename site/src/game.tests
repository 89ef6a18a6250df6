// These run the game with no page, and so can choose just when each frame and each tap falls.
import page { FakeStorage }
import tasks
import ui_model

// A window that never loses the focus.
type QuietWindow {}

QuietWindow is Window {
  fn wait_for(self, _names: [Str]) { _ = tasks.sleep(24h) }

  forward address, is_visible, is_online, matches_media, size, utc_offset_minutes, public_setting
  forward uploads, wait_for_uploads, next_frame, focus, place_caret, report_change, scroll
  forward scroll_into_view, scroll_to, reveal_row, scroll_to_row, print, show_above_modals, measure
  forward wait_for_move, find, focus_match, click_match, wait_for_match, wait_for_input
  forward wait_for_press_outside, wait_for_key, wait_for_swipe, move_description, uuid
}

with Storage = FakeStorage(), Window = QuietWindow {}

// Starts the first staircase, with its first frame at 0 ms.
fn set_off() {
  start(:trifle)
  catch_up(0.0)
}

test "a tap between two frames lands, and is judged, at its own time" {
  ui_model.run(() => {
    set_off()

    // Blueberry's first beat is at 3460 ms, so the frame before it is early and the next is late.
    for frame in 1..=11 { catch_up(300.0 * F64(frame)) }
    squeeze(3465.0)
    expect @current.clock == 346 and @verdict == :on_beat
    expect @current.castle.towers[1].sway.swing().is_near(0.5, 0.001)
    catch_up(3600.0)
    expect @current.clock == 360
  })
}

// Any gap short of a stall. It's in quarters of a tick, so that no sum of gaps is rounded.
type Gap = Int where 0 <= it <= 120
type Event = frame | tap

test "however the frames fall, a ride depends only on when the taps came" (
  events: List<(Gap, Event)>,
) {
  ui_model.run(() => {
    set_off()
    for frame in 1..=8 { catch_up(300.0 * F64(frame)) }
    var model = Ride(:trifle), quarters = 4 * 240
    for (gap, event) in events {
      quarters += gap
      while model.clock < quarters / 4 { model.tick() }
      match event {
        :frame => catch_up(2.5 * F64(quarters))
        :tap => {
          squeeze(2.5 * F64(quarters))
          model.squeeze()
        }
      }

      expect @current == model and @spare == F64(quarters % 4) / 4.0
    }
  })
}

test "a tap that's heard just after a later frame still counts, and doesn't turn the clock back" {
  ui_model.run(() => {
    set_off()
    catch_up(100.0)
    squeeze(80.0)
    expect @current.clock == 10 and @current.castle.push() == 0
    catch_up(120.0)
    expect @current.clock == 12
  })
}

test "a stall costs the ride only 300 ms" {
  ui_model.run(() => {
    set_off()
    catch_up(5000.0)
    expect @current.clock == 30
  })
}

test "a pause costs no time, and a tap during it does nothing" {
  ui_model.run(() => {
    set_off()
    catch_up(100.0)
    paused = copy @current
    pause()
    catch_up(200.0)
    squeeze(250.0)
    resume()
    catch_up(300.0)
    expect @current == paused
    catch_up(400.0)
    expect @current.clock == 20
  })
}
