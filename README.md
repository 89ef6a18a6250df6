# The Jelly Castle Express

A one-button game. On carnival night the only train running is a jelly castle, flopping down a
staircase of stations. Each tower is the color of a connecting line, and is packed with revellers who
want that line. Tap in time with the right tower until it flings them home.

    stet run --watch    # serves it at http://127.0.0.1:8080
    stet prove          # proves the claims
    stet test           # runs the tests, some of them in Chromium
    stet release        # writes the site to site/dist

It's written in Stet, whose pages are experimental. It has been tried only in Chromium.

## How to play

**Space**, a click or a touch squeezes the castle. During a ride, **Esc** pauses and **M** mutes.

At each station, a hoop and a bell appear over the tower that wants to get off. Tap as its lollipop
swings through the hoop toward the bell. Each time that it reaches the bell, the party on the roof is
flung. The strip under the stage shows the same sway, with a bead on each coming beat.

Rush or drag, and a neighbor swings instead. Its riders take whatever line is at that station, and
anyone who never gets off spends the night in the Fridge. There are five staircases, and from the
third on there are interchanges, where two towers want tapping at once.

## The rules that it keeps

### The wobble is honest

A tower is a damped spring, and a squeeze is a push. "On the beat!" only describes a tap, and has no
effect on it. The jelly has four quirks, which apply to every tower alike: a landing gives a small
jolt, a swing that small doesn't fade, sways are smothered between stations, and a squeeze is weaker
if it comes within a quarter of a second of the last.

- **Proved:** a squeeze gives every tower the same push, and changes nothing but the castle. A push
  widens a swing that's heading for the platform, most of all as it passes upright, and narrows one
  that's rushing away. Apart from a landing, time alone never widens a swing. A party is flung only
  during a call at a station, and only when its own tower leans as far as the bell.
- **Tested:** each tower's own tempo wakes it and no other. Rushing sends the brass band to the
  airport, and hammering the button wakes nothing. The lollipop and the beads are drawn where the sway
  says, and a test that only watches the hoop's pixels clears the first station.

### Every staircase leaves enough time

A stand-in player, the conductor, watches each station for a second and then taps for every wanted
tower, never twice within 150 ms. It also plays beside the menu.

- **Proved:** the castle skips no station, and closes its doors just when the timetable's seconds are
  up or nobody aboard wants that station. The conductor keeps to its wait and its 150 ms.
- **Proved,** by having the build play all fifteen rides: the conductor gets everybody home on each
  staircase, whether its taps are on the beat, all 50 ms early or all 50 ms late.
- **Where that proof stops:** it covers just those rides, with a wait of exactly one second at each
  station. It shows that each staircase can be won, and not that everyone who keeps the beat wins. The
  last staircase has little to spare: a conductor who waits 1.5 s, and then taps on the beat, leaves
  Punch and Judy aboard at Grand Wobble.
- **Tested:** the conductor wins after any wait of up to 1.25 s, with all its taps out by the same
  amount, up to 50 ms. On the first four staircases it wins after a sample of waits up to 5 s. It wins
  fifty rides with each tap up to 60 ms out, and its key presses win the hardest staircase in the real
  page. There, taking one tower at a time is too slow.

### The closing map shows where each rider really ended up

- **Proved:** no party appears or vanishes during a ride. Its exit names the station where it was
  flung, and is never rewritten. It leaves by a line that calls there, and by its own whenever that
  does. The list for each terminus, and for the Fridge, has just the parties that went there. The
  totals count each rider once, and three stars means that everybody got home.
- **Tested:** that the map, the table and the figures show those lists, for a ride worked out by hand.

### Also

- **Proved:** noting a ride never lowers a record. Saving and loading records is only tested.
- **Tested:** which notes and hums are asked for, and that muting stops them all. Nobody has listened
  to the sound itself.

## The code

| In site/src | |
|-|-|
| rules/ | The game, with no vars or views. Begin with sway.stet, castle.stet and ride.stet |
| draw/ | The canvases, each painted from the ride alone |
| sound/ | The tunes and hums, and the Web Audio that plays them |
| views/ | The menu, the ride and the closing screen |
| game.stet | The current ride, its clock and the saved records |

It uses Stet's look, icons, dialog, shortcuts and data table. It leaves out toasts, since news of a
fling has to replace the last at once and stay beside the beat strip, and extra/zoomable, since the
closing map always fits its frame and the table repeats it at reading size.
