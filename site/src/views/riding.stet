// The screen on which the game is played.
import icons { Icon }
import widgets/dialog
import ../game
import ../rules/coach { announcement }
import ../rules/lines { Line }
import ../rules/staircases { depot }
import ../rules/sway { ticks_per_second }
import ../sound/band
import ./picture { Picture }

fn press(event: PointerEvent) {
  if event.button == 0 { game.squeeze(event.time_stamp) }
}

// A browser would press a button or close a dialog again for each repeat of a held key.
fn ignore_repeat(event: KeyEvent) {
  if event.repeat and event.key is "Enter" | "Escape" { event.prevent_default() }
}

pub view Riding() {
  live quiet_ticks = game.last_tap.ticks_ago(game.current)

  <div class="riding" on.keydown={ignore_repeat(event)}>
    <Board/>
    <div class="playfield" on.pointerdown={press(event)}>
      <Picture class="stage" subject={:stage}/>
      if game.screen == :riding and game.current.is_in_run_up() { <Count/> }
      <p class="announcement" role="status">{announcement(game.current, @quiet_ticks)}</p>
      <div class="controls">
        <Picture class="beats" subject={:beats}/>
        <SqueezeButton/>
      </div>
    </div>
    if game.screen == :paused { <PauseDialog/> }
  </div>
}

view Board() {
  live stops = game.current.staircase.stations.size
  live seconds_left = game.current.ticks_left().ceil_div(ticks_per_second)

  <header class="board">
    if game.service is :night(_) { <p class="night">{game.current.staircase.title}</p> }
    <div class="stop">
      if game.current.station() is some(station) {
        <hgroup>
          <p>"Stop {game.current.stop + 1} of {@stops}"</p>
          <h1>{station.name}</h1>
        </hgroup>
        <div class="lines">
          for line in station.lines { <LineTag line={line}/> }
        </div>
      } else {
        <hgroup><p>"End of the line"</p><h1>"The {depot}"</h1></hgroup>
      }
    </div>
    <dl class="figures">
      <div class.astray={0 < @seconds_left <= 5}>
        <dt>"Leaves in"</dt>
        <dd>
          if game.current.phase == :calling { "{@seconds_left} s" } else { "–" }
        </dd>
      </div>
      <div class="home"><dt>"Home"</dt><dd>"{game.score.home} of {game.score.total()}"</dd></div>
      <div class.astray={game.score.astray > 0}>
        <dt>"Astray"</dt><dd>"{game.score.astray}"</dd>
      </div>
    </dl>
    <div class="tools">
      <button
        class="icon ghost"
        aria-label={if band.is_muted { "Unmute" } else { "Mute" }}
        on.click={band.toggle_mute()}
      >
        <Icon name={if band.is_muted { icons.volume_x } else { icons.volume_2 }}/>
      </button>
      <button class="icon ghost" aria-label="Pause" on.click={game.pause()}>
        <Icon name={icons.pause}/>
      </button>
    </div>
  </header>
}

view Count() {
  <div class="over-stage">
    <p class="count" role="timer" aria-live="assertive">
      "{game.current.run_up_left.ceil_div(ticks_per_second)}"
    </p>
  </div>
}

view LineTag(line: Line) {
  <span class="line-tag" style.background-color="hsl({line.hue} 90% 70%)">
    "{line.flavor} Line"
  </span>
}

// A pointer has already squeezed by the time that it clicks, so only a click without one counts.
view SqueezeButton() {
  live verdict = game.last_tap.verdict_to_show(game.current)

  <button
    class="squeeze verdict-{@verdict?.name else "none"}"
    aria-label="Squeeze"
    autofocus
    on.click={if event.click_count == 0 { game.squeeze(event.time_stamp) }}
  >
    {@verdict?.words else "Squeeze"}
  </button>
}

view PauseDialog() {
  <dialog.Dialog
    class="pause"
    aria-label="Paused"
    on.close={game.resume()}
    on.keydown={ignore_repeat(event)}
  >
    <div class="stack">
      <h2>"Held at a red signal"</h2>
      <button class="primary" autofocus on.click={game.resume()}>"Carry on"</button>
      <button on.click={game.start(game.service)}>"Start again"</button>
      <button on.click={game.show_menu()}>"All staircases"</button>
    </div>
  </dialog.Dialog>
}
