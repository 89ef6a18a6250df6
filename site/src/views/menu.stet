// The first screen. The conductor plays beside the list of staircases, to show how it's done.
import widgets/shortcuts { KeyCaps }
import ../game
import ../rules/staircases { Classic }
import ../saves
import ./best { Best }
import ./picture { Picture }

pub view Menu() {
  // The one button starts the first staircase that hasn't yet been ridden perfectly.
  live suggested = Classic.all.first_where(it => saves.best(it)?.home != it.staircase().riders())
    else Classic.trifle

  <div class="menu">
    <section>
      <h1><span>"The"</span>" Jelly Castle "<span>"Express"</span></h1>
      <p>
        "One button squeezes the castle. " <strong>"Tap in time with one tower"</strong>
        " until it flings its riders home. Tap sloppily, and the brass band goes to the airport."
      </p>
      <ol>
        for classic in Classic.all {
          <li><Departure classic={classic} is_suggested={classic == @suggested}/></li>
        }
      </ol>
      <p class="keys">
        <KeyCaps keys="space"/>" or a tap squeezes. "<KeyCaps keys="escape"/>" pauses. "
        <KeyCaps keys="m"/>" mutes."
      </p>
    </section>
    <div class="stage" role="presentation" on.click={game.start(@suggested)}>
      <Picture subject={:stage}/>
    </div>
  </div>
}

view Departure(classic: Classic, is_suggested: Bool) {
  <button
    class="plain departure"
    class.suggested={is_suggested}
    autofocus={is_suggested}
    on.click={game.start(classic)}
  >
    <span><strong>{classic.title}</strong>" "<small>{classic.blurb}</small></span>
    " "
    <span class="best">
      if saves.best(classic) is some(record) {
        <Best record={record} riders={classic.staircase().riders()}/>
      } else if is_suggested {
        <strong>"All aboard!"</strong>
      }
    </span>
  </button>
}
