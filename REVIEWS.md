# Reviews

## 8 January 2027, at dae9137

I read the rules, the state, the views and most of the drawing, and played the built page in Chromium.
Most whole rides ran on a clock that my script moved. I tried:

- Keys, clicks, touches, held keys, repeated pauses, minimizing the window, and presses in a run-up.
- Four sloppy rides on nights, with pauses, seen in windows from 320 to 2560 pixels wide. Each closing
  table agreed with its figures, and no run-up changed the board.
- Setting, tying, beating and missing a record. Nineteen odd or extreme `?night=` links, and the time
  zones at both ends of the date line.
- Storage that's full or blocked. The game plays on, and says that it couldn't save.
- Two tabs on one night, and shaky or slow stand-in players on the game's own rules.

I didn't listen to the sound, try another browser, or get two tabs to save in the same instant.

### One bug

**A night that was given up comes back from another tab, and costs the new night its first ride.**

With nothing saved:

1. In tab A, open `?night=42`, start it, and pause at the first station.
2. In tab B, open `?night=42`, and finish the first staircase. Go to the menu, ask for night 43, and
   answer "Start night 43" to "Give up night 42?". Pause at its first station.
3. In tab A, carry on, and finish the staircase.
4. In tab B, carry on, and finish the staircase.

*The right answer:* A says that its ride didn't count, and B's is saved as night 43's first staircase.
README.md says that if two tabs finish the same staircase, the first stands and the other says that its
ride didn't count. It also says that a ride doesn't count once another tab has put a night in its
night's place.

*What it did:* A's ride counted, and A showed "Night 42: second staircase next". B's ride was thrown
away, with "This ride didn't count. Another tab has started a night in this one's place." The menu then
offered "Carry on night 42", which the player had given up.

### For the owner to decide

1. **Should one tap be able to stop the wanted tower dead?** On Trifle Steps, tap once, 0.53 s after the
   landing at Custard Cross, as Blueberry's lollipop comes back through its hoop. The tower stops, the
   beads freeze and the hoop stays lit. It was still so 19 s later, under "Tap as the Blueberry lollipop
   swings through its hoop". That's what a real spring would do, and any tap starts it again. But
   SPEC.md promises a sway that you can see well enough to join in, and a beginner may wait for one.
2. **Is there enough time for an ordinary hand?** README.md doesn't promise that everyone who keeps the
   beat wins, and on the tightest staircases some don't. Both of these leave riders in the Fridge on The
   Midnight Mould and on night 42's third staircase:
   - Watching for 3 s, with each tap up to 50 ms out at random. That lost 4 of 200 rides on the classic,
     and 1 of 200 on the night. The other four classics lost none.
   - Watching for 2.2 to 2.6 s, and then tapping exactly on every bead, but never twice within 250 ms.
     That leaves five riders aboard. With 150 ms between taps, everybody gets home.
3. **Should something check the conductor's "50 ms early or late"?** It works today: The Midnight Mould
   takes 52.72 s early, 44.96 s on the beat and 49.81 s late. But no claim or test would notice if the
   conductor always tapped on the beat, and the promise of enough time rests on it.

## 8 January 2027, a second look, at 290a64b

I looked where the review above didn't, in the built page in Chromium. Its bug is still open. These
went well:

- The sound, measured at the page's output through a perfect ride in real time. It never clips, and the
  hums stop on a pause.
- Touches in real time at 12 frames a second, double clicks and taps, and Enter held across screens.
- Six browser languages, some with other calendars. The board at every station of the last two
  classics, in sizes between the thirteen that are tested. Sorting the closing table.
- Leaving a ride and coming Back, storage that fills and is freed within a night, and fifteen minutes
  of the conductor's ride beside the menu.
- Uneven hammering, on the game's own rules. With at most 0.4 s between taps, none of 300 rides flung
  anybody.

I didn't hear the sound, or try another browser or a real phone. Touch and high contrast were emulated.

### Three bugs

None of them loses saved data or miscounts a rider.

**1. On a phone that can't save, the notice covers the Squeeze button and swallows its taps.**

With the site's storage full, in a touch window of 360 by 740, finish Trifle Steps and choose "Next
staircase". At the first station, touch the middle of the Squeeze button. Touching Mute during a ride
brings on the same thing.

*The right answer:* a squeeze. README.md says that a touch squeezes the castle, and that a game which
can't save goes on.

*What it did:* "Your changes couldn't be saved on this device." stayed over nearly all of the button.
Touches there squeezed nothing while "Leaves in" ran down, until "Dismiss" was touched. Touching the
stage still worked. At 568 by 320 the notice also covers most of the beat strip.

**2. In a high-contrast theme, the closing map's names or the beat strip's hoop can't be seen.**

Turn on forced colors, as a Windows contrast theme does, and ride Trifle Steps.

*The right answer:* both can be seen. SPEC.md asks for a map that shows where each rider ended up, and
the beads need their hoop to say when to tap.

*What it did:* in the dark theme, the map's paper was black, and the names of the stations, the termini
and the Fridge were dark purple on it, and all but unreadable. In the light theme, the strip's hoop was
white on white. The table and the stage were still clear.

**3. The castle still thumps after it's muted.**

On Trifle Steps, press M 0.3 s after the castle sets off from Custard Cross.

*The right answer:* silence. README.md says that M mutes, and that muting stops the sound.

*What it did:* the game was muted, but two more thumps played at their full loudness, about 0.4 s and
1.2 s after the press. They play after Esc too.

### For the owner to decide

1. **Should every failed save be reported?** With storage full, dismiss the notice after Trifle Steps,
   and finish Sundae Stairs. The page says "New record set!", with no notice, though it can't save that
   either. README.md says that if the browser can't save, the page says so.
2. **Should Space still go on from the closing map after a click on the map?** It then does nothing,
   though "Next staircase" or "Ride again" is still lit. On the menu it works wherever you've clicked.
3. **Is larger text supported?** At 1024 by 768, with the browser's font size at 20, the lines' tags
   overlap "Lantern Junction" on the board. At 24, the Pause button also runs off the window's edge. At
   1280 by 800 both sizes fit.
4. **Are these two ways to lose a save acceptable?** Both are rare, and neither gives a warning.
   - Killing the browser 3 s after a night's staircase ended lost that staircase. After 12 s it was
     kept. README.md doesn't name this gap.
   - I forced two tabs to save in the same instant, one a night's staircase and the other a classic's
     record. Both showed success, and one save was lost, three times in three. README.md names this one.
