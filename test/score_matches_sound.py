#!/usr/bin/env python3
"""Measures the score with a ruler and the sound with a stopwatch, and checks that they agree.

It reads only the two files that the built program, $PROGRAM, saves.
"""
import array
import math
import os
import re
import subprocess
import wave
from xml.etree import ElementTree

SVG = "{http://www.w3.org/2000/svg}"
UNITS_PER_BEAT = 88
RATE = 44100

# A singer fades in from silence, so the first few frames round to nothing.
FADE_IN_FRAMES = 90


def run(*arguments, song=None):
    command = [os.environ["PROGRAM"], *arguments]
    return subprocess.run(command, input=song, text=True, check=True, stdout=subprocess.PIPE).stdout


def positions(score, block):
    return [int(use.get("x")) for use in score.iter(SVG + "use") if use.get("href") == block]


def his_notes(score):
    """Returns the x and the MIDI pitch of each note on his stave, as a musician would read them."""
    bottom_line = int([use for use in score.iter(SVG + "use") if use.get("href") == "#clef"][-1].get("y"))
    notes, in_force = [], {}
    for note in score.find(f".//{SVG}g[@id='his-line']").findall(SVG + "g"):
        x, y = map(int, note.get("transform")[len("translate("):-1].split(","))
        octave, letter = divmod((bottom_line - y) // 6 + 2, 7)
        # His stave has no bar lines, so an accidental holds until there's another at its height.
        for use in note.iter(SVG + "use"):
            in_force[y] = {"#flat": -1, "#natural": 0, "#sharp": 1}[use.get("href")]
        notes.append((x, 60 + 12 * octave + [0, 2, 4, 5, 7, 9, 11][letter] + in_force.get(y, 0)))
    return notes


def listen(path):
    """Returns the left side, and him alone.

    Everyone else is in the middle, so the difference between the two sides is his voice.
    """
    with wave.open(path) as sound:
        assert (sound.getnchannels(), sound.getsampwidth(), sound.getframerate()) == (2, 2, RATE)
        samples = array.array("h", sound.readframes(sound.getnframes()))
        assert len(samples) == 2 * sound.getnframes()
    assert max(map(abs, samples)) < 32767, "the sound clips"
    return samples[0::2], [right - left for left, right in zip(samples[0::2], samples[1::2])]


def strength(samples, pitch):
    turn = math.tau * 440 * 2 ** ((pitch - 69) / 12) / RATE
    return abs(sum(sample * complex(math.cos(turn * at), math.sin(turn * at))
                   for at, sample in enumerate(samples)))


def with_oo(song, number):
    """Gives the syllable "oo" to the note with this number. The rest have none, and are sung to "ah"."""
    lines, count = [], 0
    for line in song.splitlines():
        if ":" not in line:
            notes = range(count, count + len(re.findall("[A-G]", line)))
            count = notes.stop
            if notes:
                line += "\nwords: " + " ".join("oo" if each == number else "_" for each in notes)
        if not line.startswith("words:"):
            lines.append(line)
    return "\n".join(lines)


def first_difference(one, other, by_more_than=0):
    return next(at for at, (a, b) in enumerate(zip(one, other)) if abs(a - b) > by_more_than)


def onsets(song, numbers, options):
    """Yields the frame at which the chorus is first heard to sing each note, and the one at which he is.

    The piano covers the chorus, but takes no notice of the words. So if one note's vowel is changed,
    the sound first differs where the chorus begins that note, and his voice where he does.
    """
    def perform(number):
        run("perform", "-", "--sound", "vowel.wav", *options, song=with_oo(song, number))
        return listen("vowel.wav")

    plain_left, plain_him = perform(None)
    for number in numbers:
        left, him = perform(number)
        # Each side is rounded by itself, so the chorus can move their difference by 1.
        yield first_difference(left, plain_left), first_difference(him, plain_him, by_more_than=1)


def check(song, tempo, *options, cues_not_given=0):
    run("perform", "-", "--score", "score.svg", "--sound", "sound.wav", *options, song=song)
    score = ElementTree.parse("score.svg").getroot()
    _, him = listen("sound.wav")
    frames_per_beat = 2 * round(RATE * 30 / tempo)
    chorus = [int(note.get("transform")[len("translate("):].split(",")[0])
              for note in score.findall(SVG + "g[@class='note']")]
    origin = chorus[0]

    def frame_at(x):
        frame, left_over = divmod((x - origin) * frames_per_beat, UNITS_PER_BEAT)
        assert left_over == 0
        return frame

    lights, figures, notes = positions(score, "#spotlight"), positions(score, "#broccoli"), his_notes(score)
    assert len(lights) == len(figures) == song.count("[") - cues_not_given
    assert not any(him[:frame_at(figures[0])]), "he is heard before he is seen"
    for light, figure in zip(lights, figures):
        assert figure > light and figure in [x for x, _ in notes]

    # The delay that a listener hears runs from the chorus's note in the spotlight to his own.
    for light, figure, (theirs, his) in zip(lights, figures, onsets(song, map(chorus.index, lights), options)):
        assert 0 <= theirs - frame_at(light) < FADE_IN_FRAMES, f"the chorus is at {theirs} for {light}"
        assert 0 <= his - frame_at(figure) < FADE_IN_FRAMES, f"he is at {his} for {figure}"

    for x, pitch in notes:
        start = frame_at(x)
        assert x < int(score.get("width"))
        assert him[start - 1] == him[start] == 0 and any(him[start:start + FADE_IN_FRAMES]), x
        heard = him[start + 1200:start + 5200]
        assert max(range(pitch - 2, pitch + 3), key=lambda each: strength(heard, each)) == pitch, x


check(run("example"), 104)
check(run("example", "--seed", "2"), 104)
check("tempo: 173\n[? C#D . ] [~ Eb' - ] G [# G,A, ] [& B ] [^ F F ] [@ C ]", 173)
check("tempo: 173\n[? C D ] E | [~ F G | - A ] [? B ]", 173, "--curtain", "2", cues_not_given=1)
