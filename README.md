# The Jelly Castle Express

A one-button game. On carnival night the only train running is a jelly castle, flopping down a
staircase of stations. Each tower is the color of a connecting line, and is packed with revellers who
want that line. Tap in time with the right tower until it flings them home.

    stet run --watch    # serves it at http://127.0.0.1:8080
    stet prove          # proves the claims
    stet test           # runs the tests, some of them in Chromium
    stet test --scripts # also runs test/, which needs Python 3
    stet release        # writes the site to site/dist

It's written in Stet, whose pages are experimental. It has been tried only in Chromium.

## How to play

**Space**, a click or a touch squeezes the castle. During a ride, **Esc** pauses and **M** mutes.
Muting or pausing in any way, even muting in another tab, silences everything within a tenth of a second.
What was cut off isn't played later. Unless you've muted, the tune at the end of a ride plays in full.

At each station, the tower that wants to get off is given a hoop, and a solid bell with that tower's
color and letter. Tap as its lollipop swings through the hoop toward the bell. Each time that it
reaches the bell, the party on the roof is flung. The strip under the stage shows the same sway, with a
bead on each coming beat.

Rush or drag, and a neighbor swings instead. It gets a warning bell, which has its letter too, but is
hollow and hangs from a no-entry sign. If that rings, its riders take whatever line is at that station.
Anyone who never gets off spends the night in the Fridge. There are five classic staircases, and from
the third on there are interchanges, where two towers want tapping at once.

A tap against a small swing can stop a tower. When a wanted tower's swing is under a quarter of what a
landing gives it, and a second has passed with no squeeze, the line under the stage says that it's
nearly still, and asks for one tap. If both wanted towers are, it names the taller. News of a fling and
"Careful…" come first.

### The run-up after a pause

If the doors were open when the ride paused, whether you paused it or left the window, carrying on
begins with a count of 3, 2, 1, a second each. Meanwhile the towers sway, the hoops light, the beads run
and the hums swell, so that you can find the beat, which goes straight on when the count ends.

- "Leaves in" and the ride's time stand still. The one button does nothing, and no press is kept for
  later. You can still mute, or pause again, and then the next run-up is a whole one.
- The line under the stage says "Get ready…" in place of any request for a tap. The count is time with
  no squeeze, so a tower that's nearly still is named as soon as it ends.
- The run-up leads up to the moment at which you paused. Each tower starts three seconds back in its
  sway, keeps its width, and is just where you left it when the count ends. So a pause neither costs
  you a swing nor wins you one.
- Nobody is flung during the count. If a tower is swinging wide enough to reach its bell, that bell is
  held out of its way until the count ends.
- There's no run-up between stations, after "Start again", or for the conductor beside the menu.

### Times and records

A ride's time is how long its doors were open, so flops, pauses and run-ups don't count. The closing
screen shows it beside the conductor's, who watches each station for a second and then taps on the beat.

A record is the most riders home, and among equals the least time. A tie beats nothing. A record from
before rides were timed has no time, until a ride gets at least as many home.

A closing screen whose record or night couldn't be saved says so, above its figures. Nothing is said of
saving during a ride, nor of a mute that couldn't be saved. What wasn't saved lasts until you leave or
reload, and is saved along with a later ride if there's room by then.

### The Night Service

There are 9999 nights, each drawn from its number alone. The menu offers tonight's, counting from
1 January 2027 by your own calendar, or night 1 if that's out of range. Type another number, or open a
link that ends `?night=42`. Anything else gets a sentence that gives the range, and chooses no night.

| Staircase | Stations | Interchanges among them | Wait at each station |
|-|-|-|-|
| First | 4 | 1 | 24 s |
| Second | 5 | 2 | 20 s |
| Third | 6 | 4 | 17 s |

On one staircase a line calls at most twice, and never at neighboring stations. No name repeats within
a night, no two nights have the same lines throughout, and every pair of lines meets on some night.

- A night is saved as each staircase ends, and that staircase is then final. One that's left unfinished
  counts for nothing. Only a finished night makes a record, and only then is there a "Ride again".
- One unfinished night is kept, and the menu offers to carry it on. Starting that same night carries it
  on too. Starting another asks first, and a yes gives the old one up at once.
- If two tabs finish the same staircase, the first stands, and the other says that its ride didn't
  count. Nor does a ride count if another tab has meanwhile put a night in its night's place. If another
  tab has ended the night, "Next staircase" leads to the menu.
- A first staircase counts only if no other tab has saved a staircase of any night since it was
  started, even of a night that was then given up. "Start again" doesn't make that a new start.
- On the menu, the one button carries on an unfinished night, or else starts a night that you chose, or
  else the first classic staircase that isn't perfect, or else tonight. It works from the number field
  too, where Enter starts the night that's typed. While that isn't a night, neither key starts anything
  there, and the one button never starts tonight in its place.

## Limits

- A shaky or slow hand can lose riders on the tightest staircases.
- A tap's verdict describes its timing against whatever sway remains. So the tap that restarts a nearly
  still tower can read "Wrong way", though it works.
- Enlarged browser text can crowd the board.
- After a click on the closing map, Space doesn't go on until a button has the focus again.
- A save can be lost if the browser is killed seconds later, or if two tabs save at once.
- A tab that couldn't save plays on from its own copy. If another tab then saves, the first doesn't hear
  of it, and can't save until it's reloaded. Its closing screens say that they couldn't be saved.

## The rules that it keeps

The proofs are about the game's numbers. That a press becomes one squeeze at the right moment, that the
game keeps real time, and all that's drawn, heard or saved are only tested.

### The wobble is honest

A tower is a damped spring, and a squeeze is a push. "On the beat!" only describes a tap, and has no
effect on it. The jelly has four quirks, which apply to every tower alike: a landing gives a small
jolt, a swing that small doesn't fade, sways are smothered between stations, and a squeeze is weaker
if it comes within a quarter of a second of the last.

- **Proved, of a squeeze:** outside a run-up it gives every tower the same push, exactly once, and
  changes nothing but the castle. A push widens a swing that's heading for the platform, most of all as
  it passes upright, and narrows one that's rushing away.
- **Proved, of time:** a landing starts every tower on the same small swing, and otherwise time alone
  never widens one. At a station, only squeezes and its own spring move a tower, wanted or not.
- **Proved, of flings:** during a call at a station, each time that a tower reaches its bell it flings
  exactly one party, unless it's empty. That party had boarded, and was the one on the roof. Nothing
  else flings anybody. The towers that count as wanted are just those with somebody aboard for a line
  at this station.
- **Where those proofs stop:** that each tower has the right tempo, and that a small swing doesn't fade,
  are only tested. A tap dead against a small swing can stop that tower until the next tap.
- **Tested, of tempo:** each tower's own tempo wakes it and no other. Rushing sends the brass band to
  the airport, and hammering the button wakes nothing.
- **Tested, of presses:** a key, a click or a touch gives one squeeze. A tap that falls between two
  frames lands at its own time. A pause costs no time, and a long stall only 300 ms.
- **Tested, by reading pixels:** all five lollipops and their stalks are where the sway says. At three
  interchanges that the conductor plays, each lollipop is seen at its bell as it flings a party home.
  Each line has its bell, its beads and a hoop that lights on the beat. The brass band is drawn on the
  roof, and is seen to leave. A test that only watches the hoop clears the first station.
- **Tested, of the layout:** no lollipop swings off the stage. Two that cross can still overlap for a
  moment.

### A run-up costs nothing

- **Proved:** carrying on at open doors starts a run-up of three seconds, from the top each time, and
  at any other time starts none. Whatever is pressed during it, it leaves the station's wait, the ride's
  time, every swing and every rider as they were. A new ride has no run-up, and neither time nor a
  squeeze starts one.
- **Where those proofs stop:** that the run-up begins as the dialog goes, and that the sway you see in
  it leads up to where you paused, are only tested.
- **Tested, of the beat:** all five towers keep their tempo and width through a run-up, and don't skip
  as it ends. Blueberry's lollipop, hoop and beads are read back across that end, as are a bell that's
  held aside, and the beads and hums at an interchange. No chime is repeated.
- **Tested, of presses:** no key, click or touch in the count is judged or heard, even one that's held
  past its end or reaches the page just after. The first press after it counts.
- **Tested, of the count:** each figure shows for a second, and any way of pausing restarts it. In
  thirteen sizes of window it's in view, and lower than any lollipop, hoop or bell can be. A conductor's
  night with a pause in it gets the same time as without.

### The stage shows whose bell is whose, and its words are true

- **Tested, of bells:** on castles of three, four and five towers, every tower's wanted bell is read
  back with its color and letter, and its warning bell as hollow, with its letter. No other tower has
  one. Raspberry's two bells differ in shades of grey. Each bell hangs where its lollipop strikes it,
  and clear of every hoop, on every castle that a night can have.
- **Tested, of words:** at every station of every classic, each lollipop and bead has its own line's
  letter, and each sign names its own station or terminus.

### Every staircase leaves enough time

An interchange asks for two rhythms, and needn't force them. Enough time comes first. So the last
classic waits 16 s at each station, which leaves time to watch for 3 s and then tap for both towers,
though someone who joins in at once can take them one by one instead.

A stand-in player, the conductor, watches each station for a second and then taps for every wanted
tower, never twice within 150 ms. It also plays beside the menu.

- **Proved:** the castle skips no station, and closes its doors just when the timetable's seconds are
  up or nobody aboard wants that station. The conductor never taps while it should be watching, nor
  twice within 150 ms.
- **Proved,** by having the build play all fifteen rides: the conductor gets everybody home on each
  classic, whether it's told to tap on the beat, 50 ms early or 50 ms late.
- **Where that proof stops:** it covers just those rides, in which the conductor watches each station
  for one second. It shows that each classic can be won, and not that everyone who keeps the beat wins.
  No proof or test checks that the conductor's taps are really as early or late as it's told.
- **Tested, of the classics:** the conductor wins after any wait of up to 3 s, which is over two sways
  of the slowest tower, with all its taps out by the same amount, up to 50 ms. On the first four it
  wins after a sample of waits up to 5 s. It wins fifty rides with each tap up to 60 ms out, and its
  key presses win the hardest staircase in the real page. There, someone who watches for 3 s has no
  time to take the towers one by one.
- **Tested, of nights:** a landing starts every station afresh, so each line and each pair of lines is
  played once, on a castle of five towers with the shortest wait of 17 s. After any wait of up to 3 s,
  with all taps out by the same amount up to 50 ms, its riders get home and nobody else is flung. The
  conductor also rides 244 whole nights after a wait of 3 s. None of that is proved.

### The closing map shows where each rider really ended up

- **Proved:** a ride starts with every party that's booked, and none appears or vanishes. A party's
  exit names the station where it was flung, and is never rewritten. It leaves by a line that calls
  there, and by its own whenever that does. Wherever it ends up is in the map's list of places, just
  once. The list for each terminus, and for the Fridge, has just the parties that went there, once
  each. The totals count each rider once, and three stars are given just when everybody got home.
- **Where those proofs stop:** which parties are booked, and what earns one or two stars, are only
  tested.
- **Tested:** the crowds, the table and the figures, for two rides with mishaps that were worked out
  by hand. One is on the first staircase. The other is on the last, and has riders at all five termini
  and in the Fridge. For that ride, and a perfect one on each of the middle three, every rider's shirt
  and every line's color is read back from the canvas. A crowd of any size fits beside its terminus.
- **Tested, of its lines:** on every classic and three awkward staircases of nights, each line is traced
  pixel by pixel from each of its stations to its terminus. One that passes under another goes in and
  comes out on the same straight course, with no bend or fork hidden. On every staircase of every
  night, the plan that's drawn from keeps each bend clear of the other lines, and gives each crowd its
  room. A terminus moves down if a line would pass too near, which suits up to six stations.
- **Tested, of its words:** each station and destination has its own name, and each caption counts just
  the riders who are there. They're read after those two rides with mishaps, and after a sloppy ride on
  each classic and on one staircase of a night.
- **Tested, of the walk:** every party is seen on the way that it really went, and no shirt is seen on
  a track where its riders shouldn't be. That's watched after the first ride with mishaps, and after
  the six sloppy ones.
- **Tested, of seeing it:** the whole map stays in view in thirteen sizes of window. Its buttons do
  nothing for two seconds, so that a stray press of any kind can't skip it.

### A night is the same for everybody, and each of its staircases counts once

- **Tested, for all 9999 nights:** each keeps to the table and to the rules for lines and names, no two
  are alike, and all ten pairs of lines meet. A checksum of them all fails if any night ever changes.
- **Proved:** a ride that counts is added to its night once, and one that doesn't changes nothing. A
  second or third staircase counts just if its night is as it was when that ride began. No ride
  replaces an unfinished night, or rewrites one of that night's finished staircases. A night's figures
  are the sums of its staircases'. Giving up a night loses that unfinished night, and nothing else.
- **Proved,** whatever other tabs do to what's saved during a ride: it counts just if no staircase of
  any night has been saved, and no night given up, since it began. So a ride that began before you gave
  up its night never brings that night back.
- **Where those proofs stop:** they take it that every tab reads and writes the one saved copy, which
  the limits above can break. That the ride which is counted is the one you played, that "Start again"
  keeps its start, and that you're asked before a night is given up, are only tested.
- **Tested:** whole nights in the real page, across a reload, on another day, in two tabs, and with no
  room to save. Three tabs that act in any order agree with a plain model. The menu, its question, the
  board and the closing screens fit thirteen sizes of window, though the side panels may scroll.

### No record is lost or made worse

- **Proved:** a ride's time runs just while the doors are open, and never in a run-up.
- **Proved:** a result becomes the record, and is announced, just when it's better than the old one, so
  never for a tie. No other record changes. A record with no time stays until a ride gets at least as
  many home. Only a night's third staircase can change a night's record, and only that night's. Working
  out stars can't fail, whatever number was saved.
- **Where those proofs stop:** that a result has your own riders home and time is only tested.
- **Tested, with the storage full:** a closing screen says that its ride couldn't be saved just when a
  fresh tab lacks its record or night. In thirteen sizes of window that's in view, and covers nothing.
  On a phone, nothing covers the next ride's board, stage, strip or button.
- **Tested:** saving and loading records, the times that are shown, and the conductor's. Times and
  nights are saved under a key of their own, so a tab that still runs the untimed game can't drop them.

### Also

- **Tested:** taps are asked for only at open doors, outside a run-up, and for just the towers that want
  them. Under random taps and pauses, a tower is called nearly still just when it's seen to be, and one
  tap then starts it. The conductor's taps never bring up that line on a classic.
- **Tested:** the board fits thirteen sizes of window, from 320 pixels wide. A key that's held down
  counts once.
- **Tested:** which notes are asked for at the first station, and that every tower's hum swells on its
  beat.
- **Tested, by recording the page's output:** a tenth of a second after each way of muting or pausing,
  it's 60 dB below the loudest possible, and stays so. Nothing that was cut off comes back, and the tune
  at the end has all its notes. Nobody has listened to the sound itself.
- **Tested, with forced colors emulated:** in a dark theme and a light one, the stage, its count, the
  strip and the map keep their own colors, pixel for pixel. The rest of the page follows the theme.
- **How tests read painted words:** the page reports each word that it gives a canvas, and where. The
  test then finds that word's ink in the pixels there, unless it's an emblem. It doesn't recognize the
  letters' shapes. Words, bells, lines and walks are read in a window of 1280 by 800.
- **Checked at run time:** that no number overflows, that each index is in range, and that a party has
  at least one rider. The proofs are about calls that pass those checks.

## The code

| In site/src | |
|-|-|
| rules/ | The game, with no vars or views. Begin with sway.stet, castle.stet and ride.stet |
| draw/ | The canvases, each painted from the ride alone |
| draw/words.stet | The port by which a test reads the words on a canvas |
| sound/ | The tunes and hums, and the Web Audio that plays them |
| views/ | The menu, the ride and the closing screen |
| game.stet | The current ride and its clock |
| night_service.stet | The night that's on offer, and the ways to start one |
| saves.stet | The saved records and the unfinished night, whose rules are in rules/logbook.stet |
| frames.stet | The port by which a test makes taps fall between frames |

The scripts in test/ play the built page in Chromium, for forced colors and the sound that it puts out,
which a page test can't reach.

It uses Stet's look, icons, dialog, shortcuts and data table. It leaves out toasts, since news of a
fling has to replace the last at once and stay beside the beat strip, and extra/zoomable, since the
closing map always fits its frame and the table repeats it at reading size.
