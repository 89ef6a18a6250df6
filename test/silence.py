#!/usr/bin/env -S python3 -B
"""Muting or pausing silences everything. This measures the sound that the page puts out, since a page
test sees only the notes that are asked for. Times are in milliseconds from the start of a ride."""
import random

from support.built_page import built_page

# A thump peaks at 0.22, and silence is 60 dB below the loudest possible.
SILENT, HEARD = 0.001, 0.05

# On Trifle Steps, with no taps.
LANDING, SETTING_OFF, NEXT_LANDING, END = 2400, 34_300, 36_700, 139_600


def mute_in_another_tab(page, is_muted):
    page.run(f"""localStorage.muted = {str(is_muted).lower()};
      dispatchEvent(new StorageEvent("storage", {{ key: "muted", storageArea: localStorage }}))""")
    page.wait(0)


def leave_window(page):
    page.run("dispatchEvent(new Event('blur'))")
    page.wait(0)


def carry_on(page):
    page.click("dialog .primary")


# Each way to ask for silence, and the way to end it.
MUTES = {
    "M": (lambda page: page.press("m"), lambda page: page.press("m")),
    "Mute": (lambda page: page.click("[aria-label=Mute]"), lambda page: page.click("[aria-label=Unmute]")),
    "another tab": (lambda page: mute_in_another_tab(page, True), lambda page: mute_in_another_tab(page, False)),
}
PAUSES = {
    "Esc": (lambda page: page.press("Escape"), carry_on),
    "Pause": (lambda page: page.click("[aria-label=Pause]"), carry_on),
    "leaving": (leave_window, carry_on),
}
WAYS = MUTES | PAUSES


def tap(page):
    page.press(" ")


def nothing(_):
    pass


def record(page, deeds, until):
    """Rides Trifle Steps, does each deed at its time, and returns the loudness of each 10 ms."""
    page.open(320, 200)
    page.press(" ")
    now = 0

    # Frames are few, so there's one for each moment at which a sound is expected to begin.
    frames = [(time, nothing) for time in [SETTING_OFF, END, until] if time <= until]
    for time, deed in sorted(deeds + frames, key=lambda it: it[0]):
        page.wait(time - now)
        now = time
        deed(page)
    return page.run("loudness()")


def peak(sound, start, end):
    return max(sound[start // 10:end // 10])


def expect(is_so, fault):
    if not is_so:
        faults.append(fault)


def check_thumps(page):
    pressed = SETTING_OFF + 300
    sound = record(page, [], NEXT_LANDING)
    for thump in [SETTING_OFF + 760, SETTING_OFF + 1520]:
        expect(peak(sound, thump, thump + 100) > HEARD, "A flop that's left alone lacks a thump.")

    for way, (begin, end) in WAYS.items():
        landing = NEXT_LANDING + (200 if way in PAUSES else 0)
        sound = record(page, [(pressed, begin), (pressed + 200, end)], landing + 500)
        expect(peak(sound, pressed + 100, landing) < SILENT, f"The castle thumps after {way}.")
        expect(peak(sound, landing, landing + 500) > HEARD, f"The next landing isn't heard after {way}.")


def check_trombone(page):
    taps = [(LANDING + 860 * beat, tap) for beat in range(1, 5)]
    pressed = LANDING + 860 * 4 + 400
    sound = record(page, taps + [(pressed, MUTES["M"][0])], pressed + 1000)
    assert "Oh no!" in page.run("document.querySelector('.announcement').textContent")
    expect(peak(sound, pressed + 100, pressed + 1000) < SILENT, "The trombone plays on after M.")


def check_last_tune(page):
    sound = record(page, [(END + 100, leave_window), (END + 100, PAUSES["Esc"][0])], END + 1000)
    for note in range(END, END + 4 * 220, 220):
        expect(peak(sound, note, note + 50) > HEARD, "The tune at the end lacks a note.")

    sound = record(page, [(END + 100, MUTES["another tab"][0])], END + 1000)
    expect(peak(sound, END + 200, END + 1000) < SILENT, "The tune at the end plays on after a mute.")


def check_drawn_ride(page, seed):
    """Taps at the towers' tempos, and asks for silence at any moment and in any way. What's heard
    afterward has to be what someone hears who had been muted for seconds, and so had nothing cut off."""
    rng = random.Random(seed)
    deeds, control, hushes, now = [], [], [], 0
    while now < 40_000:
        way, tempo = rng.choice(list(WAYS)), rng.choice([860, 1060, 1320])
        start = now + rng.randrange(4000, 6000, 10)
        end = start + rng.randrange(150, 500, 10)
        taps = [(time, tap) for time in range(start - rng.randrange(10, 400, 10), now, -tempo)]
        hush = list(zip([start, end], WAYS[way]))
        deeds += taps + hush
        control += taps + list(zip([now + 1500, end], MUTES["another tab"])) + (hush if way in PAUSES else [])

        # Both rides get their frames at the same moments.
        deeds.append((now + 1500, nothing))
        control.append((start, nothing))
        hushes.append((way, start, end))
        now = end

    sound, expected = record(page, deeds, now + 1500), record(page, control, now + 1500)
    for way, start, end in hushes:
        when = f"{way} at {start} ms, with seed {seed}"
        expect(peak(sound, start + 100, end) < SILENT, f"There's sound after {when}.")
        extra = [abs(one - other) for one, other in zip(sound, expected)]
        expect(peak(extra, end, end + 1500) < SILENT, f"What was cut off comes back after {when}.")

    assert sum(peak(sound, start - 100, start) > HEARD for _, start, _ in hushes) > len(hushes) / 2


faults = []
with built_page() as page:
    page.add_script("recorder.js")
    for check in [check_thumps, check_trombone, check_last_tune]:
        check(page)
    for seed in range(3):
        check_drawn_ride(page, seed)

assert not faults, "\n" + "\n".join(faults)
