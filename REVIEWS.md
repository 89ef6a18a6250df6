# Reviews

## 8 January 2027, at dae9137

I read the rules, the state, the views and most of the drawing, and played the built page in Chromium.
Most whole rides ran on a clock that my script moved. I tried:

- Keys, clicks, touches, held keys, repeated pauses, minimizing the window, and presses in a run-up.
- Four sloppy rides on nights, with pauses, seen in windows from 320 to 2560 pixels wide. Each closing
  table agreed with its figures, and no run-up changed the board.
- Setting, tying, beating and missing a record. Nineteen odd or extreme `?night=` links, and the time
  zones at both ends of the date line.
- Storage that's full or blocked. The game plays on, and says that it couldn't save.
- Two tabs on one night, and shaky or slow stand-in players on the game's own rules.

I didn't listen to the sound, try another browser, or get two tabs to save in the same instant.

### One bug

**A night that was given up comes back from another tab, and costs the new night its first ride.**

With nothing saved:

1. In tab A, open `?night=42`, start it, and pause at the first station.
2. In tab B, open `?night=42`, and finish the first staircase. Go to the menu, ask for night 43, and
   answer "Start night 43" to "Give up night 42?". Pause at its first station.
3. In tab A, carry on, and finish the staircase.
4. In tab B, carry on, and finish the staircase.

*The right answer:* A says that its ride didn't count, and B's is saved as night 43's first staircase.
README.md says that if two tabs finish the same staircase, the first stands and the other says that its
ride didn't count. It also says that a ride doesn't count once another tab has put a night in its
night's place.

*What it did:* A's ride counted, and A showed "Night 42: second staircase next". B's ride was thrown
away, with "This ride didn't count. Another tab has started a night in this one's place." The menu then
offered "Carry on night 42", which the player had given up.

### For the owner to decide

1. **Should one tap be able to stop the wanted tower dead?** On Trifle Steps, tap once, 0.53 s after the
   landing at Custard Cross, as Blueberry's lollipop comes back through its hoop. The tower stops, the
   beads freeze and the hoop stays lit. It was still so 19 s later, under "Tap as the Blueberry lollipop
   swings through its hoop". That's what a real spring would do, and any tap starts it again. But
   SPEC.md promises a sway that you can see well enough to join in, and a beginner may wait for one.
2. **Is there enough time for an ordinary hand?** README.md doesn't promise that everyone who keeps the
   beat wins, and on the tightest staircases some don't. Both of these leave riders in the Fridge on The
   Midnight Mould and on night 42's third staircase:
   - Watching for 3 s, with each tap up to 50 ms out at random. That lost 4 of 200 rides on the classic,
     and 1 of 200 on the night. The other four classics lost none.
   - Watching for 2.2 to 2.6 s, and then tapping exactly on every bead, but never twice within 250 ms.
     That leaves five riders aboard. With 150 ms between taps, everybody gets home.
3. **Should something check the conductor's "50 ms early or late"?** It works today: The Midnight Mould
   takes 52.72 s early, 44.96 s on the beat and 49.81 s late. But no claim or test would notice if the
   conductor always tapped on the beat, and the promise of enough time rests on it.
