// The Jelly Castle Express: tap in time with one tower to fling its riders home.
import widgets/dialog
import widgets/shortcuts { Command }
import ./draw/words { NoProofreader, Proofreader }
import ./frames { Frames, ScreenFrames }
import ./game
import ./sound/band
import ./sound/speaker { Speaker, WebSpeaker }
import ./views/closing { Closing }
import ./views/menu { Menu, follow_suggestion }
import ./views/riding { Riding }

with Frames = ScreenFrames {}, Speaker = WebSpeaker {}, Proofreader = NoProofreader {}

type Shortcut = squeeze | pause | mute

const riding_commands: List<Command<Shortcut>> = [
  Command { id: Shortcut.squeeze, label: "Squeeze", keys: "space" },
  Command { id: Shortcut.pause, label: "Pause", keys: "escape" },
  Command { id: Shortcut.mute, label: "Mute", keys: "m" },
]

view Page() {
  var listener = shortcuts.Listener()

  fn press(event: KeyEvent) {
    // The menu's one button works even when none of its controls has the focus.
    if game.screen == :menu and event.key == " " and event.target_is_self {
      event.prevent_default()
      follow_suggestion()
      return
    }

    if game.screen != :riding { return }
    shortcut = @listener.press(event, riding_commands) else return
    if event.repeat { return }
    match shortcut {
      :squeeze => game.squeeze(event.time_stamp)
      :pause => game.pause()
      :mute => band.toggle_mute()
    }
  }

  // Some browsers click the focused button when Space comes up, even if its press was taken.
  <main
    class="dark"
    on.keydown={press(event)}
    on.keyup.space={if game.screen == :riding { event.prevent_default() }}
  >
    match game.screen {
      :menu => <Menu/>
      :riding | :paused => <Riding/>
      :closing(ending) => <Closing ending={ending}/>
    }
    <dialog.ConfirmDialog/>
  </main>
}
