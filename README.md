# The Jelly Castle Express

This is a one-button game about keeping a beat. On carnival night the only train running is a jelly
castle, flopping down a staircase of stations. Each tower is the color of a connecting line, and is
packed with revellers who want that line. Tap in time with the right tower until it flings them home.

It's written in Stet, whose pages are experimental, and it has been tried only in Chromium.

## Getting the first riders home

Run `stet run --watch`, open http://127.0.0.1:8080, and press Space to start Trifle Steps. When the
castle lands at Custard Cross, press Space each time that the blue lollipop swings through its hoop
toward the bell, which is about once a second. After four good taps, the cabin crew fly off home.

This plays those four taps for you, in Chromium:

```sh
stet eval site/src/app.stet --for 2m <<'END'
tab = open_tab("/"); tab.set_frame_rate(4); tab.press("space"); wait(2400ms)
  for _ in 0..4 { wait(1060ms); tab.press("space") }; wait(400ms); tab.texts(role(:status))
END
```

The answer to its second line is `["Hooray! You sent the cabin crew to the Airport."]`.

To work on the game, `stet prove` proves its claims, and `stet test --scripts` runs all its tests, which
need Chromium and Python 3. `stet release` writes the site to site/dist.

## The rules

### The wobble

**Space**, a click or a touch squeezes the castle, at the moment of the press. During a ride, **Esc**
pauses and **M** mutes. A key that's held down counts once.

A tower is a damped spring, and a squeeze gives every tower the same push. "On the beat!" only describes
a tap, and has no effect on it. The jelly has four quirks, which apply to every tower alike. A landing
starts it on the same small swing, a swing that small doesn't fade, and sways are smothered between
stations. A squeeze is also weaker within a quarter of a second of the last, so hammering wakes nothing.

At each station, the tower that wants to get off is given a hoop, and a solid bell with that tower's
color and letter. Each time that its lollipop reaches the bell, the party on the roof is flung. The
strip under the stage shows the same sway, with a bead on each coming beat, and the tower's hum swells
on that beat.

Rush or drag, and a neighbor swings instead. It gets a warning bell, which has its letter too, but is
hollow and hangs from a no-entry sign. If that rings, its riders take whatever line is at that station.

The line under the stage asks for taps only at open doors, and for just the towers that want them. A tap
against a small swing can stop a tower. When a wanted tower's swing is under a quarter of what a landing
gives it, and a second has passed with no squeeze, the line says that it's nearly still, and asks for
one tap. If both wanted towers are, it names the taller. News of a fling and "Careful…" come first.

### Staircases

There are five classic staircases. The castle calls at every station, and closes its doors when the
timetable's seconds are up, or once nobody aboard wants that station. Anyone who never gets off spends
the night in the Fridge.

From the third classic on there are interchanges, where two towers want tapping at once. Enough time
comes first, so an interchange needn't force both rhythms. The last classic waits 16 s at each station.
That leaves time to watch for 3 s and then tap for both, though someone who joins in at once can take
the towers one by one.

The closing map shows where each rider really ended up, and three stars mean that everybody got home.
Its buttons do nothing for two seconds, so that a stray press can't skip it.

### The run-up after a pause

If the doors were open when the ride paused, whether you paused it or left the window, carrying on
begins with a count of 3, 2, 1, a second each. Meanwhile the towers sway, the hoops light, the beads run
and the hums swell, so that you can find the beat, which goes straight on when the count ends.

- "Leaves in" and the ride's time stand still. The one button does nothing, and no press is kept for
  later. No chime is repeated. You can still mute, or pause again, and the next run-up is a whole one.
- The line under the stage says "Get ready…" in place of any request for a tap. The count is time with
  no squeeze, so a tower that's nearly still is named as soon as it ends.
- The run-up leads up to the moment at which you paused. Each tower starts three seconds back in its
  sway, keeps its width, and is just where you left it when the count ends. So a pause neither costs
  you a swing nor wins you one.
- Nobody is flung during the count. If a tower is swinging wide enough to reach its bell, that bell is
  held out of its way until the count ends.
- There's no run-up between stations, after "Start again", or for the conductor beside the menu.

### Times and records

A ride's time is how long its doors were open, so flops, pauses and run-ups don't count, and a long
stall of the browser costs only 300 ms. The closing screen shows that time beside the conductor's. He's
a stand-in player, who watches each station for a second and then taps on the beat for every wanted
tower, never twice within 150 ms. He also plays beside the menu.

A record is the most riders home, and among equals the least time. A tie beats nothing. A record from
before rides were timed has no time, until a ride gets at least as many home. A tab that still runs that
older game can't drop any time or night.

A closing screen whose record or night couldn't be saved says so, above its figures. Nothing is said of
saving during a ride, nor of a mute that couldn't be saved. What wasn't saved lasts until you leave or
reload, and is saved along with a later ride if there's room by then.

### The Night Service

There are 9999 nights, each drawn from its number alone, so a night is the same for everybody and never
changes. Its figures are the sums of its three staircases'. The menu offers tonight's, counting from
1 January 2027 by your own calendar, or night 1 if that's out of range. Type another number, or open a
link that ends `?night=42`. Anything else gets a sentence that gives the range, and chooses no night.

| Staircase | Stations | Interchanges among them | Wait at each station |
|-|-|-|-|
| First | 4 | 1 | 24 s |
| Second | 5 | 2 | 20 s |
| Third | 6 | 4 | 17 s |

On one staircase a line calls at most twice, and never at neighboring stations. No name repeats within
a night, no two nights have the same lines throughout, and every pair of lines meets on some night.

- A night is saved as each staircase ends, and that staircase is then final. One that's left unfinished
  counts for nothing. Only a finished night makes a record, and only then is there a "Ride again".
- One unfinished night is kept, and the menu offers to carry it on. Starting that same night carries it
  on too. Starting another asks first, and a yes gives the old one up at once.
- If two tabs finish the same staircase, the first stands, and the other says that its ride didn't
  count. Nor does a ride count if another tab has meanwhile put a night in its night's place. If another
  tab has ended the night, "Next staircase" leads to the menu.
- A first staircase counts only if no other tab has saved a staircase of any night since it was
  started, even of a night that was then given up. "Start again" doesn't make that a new start.
- On the menu, the one button carries on an unfinished night, or else starts a night that you chose, or
  else the first classic staircase that isn't perfect, or else tonight. It works from the number field
  too, where Enter starts the night that's typed. While that isn't a night, neither key starts anything
  there, and the one button never starts tonight in its place.

### Sound and screens

Muting or pausing in any way, even muting in another tab, silences everything within a tenth of a second.
What was cut off isn't played later. Unless you've muted, the tune at the end of a ride plays in full.

The game fits windows from 320 pixels wide. The whole closing map stays in view, though the side panels
may scroll. Under a high-contrast theme the stage, its count, the strip and the map keep their own
colors, and the rest of the page follows the theme.

## Limits

- A shaky or slow hand can lose riders on the tightest staircases.
- A tap's verdict describes its timing against whatever sway remains. So the tap that restarts a nearly
  still tower can read "Wrong way", though it works.
- Two lollipops that cross can overlap for a moment.
- The closing map's layout suits up to six stations.
- Enlarged browser text can crowd the board.
- After a click on the closing map, Space doesn't go on until a button has the focus again.
- A save can be lost if the browser is killed seconds later, or if two tabs save at once.
- A tab that couldn't save plays on from its own copy. If another tab then saves, the first doesn't hear
  of it, and can't save until it's reloaded. Its closing screens say that they couldn't be saved.

## What's proved, and what's only tested

The proofs are about the game's numbers. They cover the calls that pass the checks made at run time,
which are that no number overflows, that each index is in range, and that a party has at least one rider.

**The wobble is honest.** It's proved that outside a run-up a squeeze pushes every tower alike, exactly
once, and changes nothing else. A push widens a swing that's heading for the platform, most of all as it
passes upright, and narrows one that's rushing away. Apart from a landing, time alone never widens a
swing, and no tower is helped for being wanted. At a station, each ring of a bell flings just the party
on that roof, which had boarded, and nothing else flings anybody. The wanted towers are just those with
somebody aboard for a line at this station. Each tower's tempo, and that a small swing doesn't fade, are
only tested.

**A run-up costs nothing.** It's proved that carrying on at open doors starts a whole run-up, that
nothing else starts one, and that whatever is pressed in it, the wait, the time, the swings and the
riders stay as they were. That the sway you see in it leads up to where you paused is only tested.

**Every staircase leaves enough time.** It's proved that the castle keeps to its timetable, and the
conductor to his time for watching and his 150 ms. By playing all fifteen rides, the build also proves
that he gets everybody home on each classic, whether he's told to tap on the beat, 50 ms early or 50 ms
late. That shows that each classic can be won, and not that everyone who keeps the beat wins. It's only
tested that his lateness is real, that he wins after any wait of up to 3 s or with a shaky hand, and
that nights can be won.

**The closing map shows where each rider ended up.** It's proved that every booked party sets off, and
that none appears or vanishes. A party's exit names the station where it was flung, and is never
rewritten. It leaves by a line that calls there, and by its own whenever that does. The map's lists and
totals count each rider once, in the right place, and three stars are given just when everybody got
home. Which parties are booked, and what earns one or two stars, are only tested.

**Each staircase of a night counts once.** It's proved that whatever other tabs do, a ride counts just
if no staircase has been saved, and no night given up, since it began. One that counts is added to its
night's sums once, and one that doesn't changes nothing. No ride replaces an unfinished night or
rewrites its finished staircases, and giving up a night loses nothing else. These proofs take it that
every tab reads and writes the one saved copy, which the limits above can break. It's only tested that
the ride which is counted is the one you played, that "Start again" keeps its start, and that you're
asked before a night is given up.

**No record is lost or made worse.** It's proved that a ride's time runs just while the doors are open,
outside a run-up. A result becomes the record, and is announced, just when it's better than the old one,
and no other record changes. Only a finished night can change a night's record, and working out stars
can't fail, whatever number was saved. That a result has your own riders and time is only tested.

**Everything else is only tested.** That includes turning a press into one squeeze at the right moment,
keeping real time, the line's advice, the makeup of all 9999 nights, and all that's shown, heard or
saved. The tests play the real page, read back its text and pixels, and fit it to thirteen sizes of
window. They find each painted word's ink in one size of window, but don't recognize its letters' shapes.
Touch and high contrast are emulated. The sound is recorded and measured, but nobody has listened to it.

## The code

| In site/src | |
|-|-|
| rules/ | The game and its claims, with no vars or views. Begin with sway.stet, castle.stet and ride.stet |
| rules/logbook.stet | What's saved, and the rules for changing it. untimed.stet has the older game's save |
| rules/ending.stet | A finished ride, as the closing screen tells it |
| game.stet | The screen that's showing, and the ride that's on it |
| ride_clock.stet | The clock that turns real time into ticks |
| demonstration.stet | The conductor's ride beside the menu |
| night_service.stet | The night that's on offer, and the ways to start one |
| saves.stet | The browser's storage, and whether a save failed |
| views/ | The menu, the ride and the closing screen |
| draw/ | The canvases, each painted from the ride alone |
| sound/ | The tunes and hums, and the Web Audio that plays them |
| frames.stet, draw/words.stet | The ports by which a test puts taps between frames, and reads painted words |
| testing/ | The tests' helpers, with a file for each job. Begin with twin.tests, which plays a ride |

The tests are in .tests files, beside the code and named for their subjects. The scripts in test/ play
the built page, for forced colors and the sound that it puts out, which a page test can't reach.

The page uses Stet's look, icons, dialog, shortcuts and data table. It leaves out toasts, since news of a
fling has to replace the last at once and stay beside the beat strip, and extra/zoomable, since the
closing map always fits its frame and the table repeats it at reading size.
