#!/usr/bin/env python3
"""Measures the score with a ruler and the sound with a stopwatch, and checks that they agree.

It reads only the two files that the built program, $PROGRAM, saves.
"""
import array
import math
import os
import subprocess
import wave
from xml.etree import ElementTree

SVG = "{http://www.w3.org/2000/svg}"
UNITS_PER_BEAT = 88
RATE = 44100

# He fades in from silence, so his first few frames round to nothing.
FADE_IN_FRAMES = 90


def run(*arguments, song=None):
    command = [os.environ["PROGRAM"], *arguments]
    return subprocess.run(command, input=song, text=True, check=True, stdout=subprocess.PIPE).stdout


def positions(score, block):
    return [int(use.get("x")) for use in score.iter(SVG + "use") if use.get("href") == block]


def his_notes(score):
    """Returns the x and the MIDI pitch of each note on his stave, as a musician would read them."""
    bottom_line = int([use for use in score.iter(SVG + "use") if use.get("href") == "#clef"][-1].get("y"))
    notes = []
    for note in score.find(f".//{SVG}g[@id='his-line']").findall(SVG + "g"):
        x, y = map(int, note.get("transform")[len("translate("):-1].split(","))
        octave, letter = divmod((bottom_line - y) // 6 + 2, 7)
        accidental = sum({"#flat": -1, "#sharp": 1}[use.get("href")] for use in note.iter(SVG + "use"))
        notes.append((x, 60 + 12 * octave + [0, 2, 4, 5, 7, 9, 11][letter] + accidental))
    return notes


def him_alone(path):
    """Everyone else is in the middle, so the difference between the two sides is his voice."""
    with wave.open(path) as sound:
        assert (sound.getnchannels(), sound.getsampwidth(), sound.getframerate()) == (2, 2, RATE)
        samples = array.array("h", sound.readframes(sound.getnframes()))
        assert len(samples) == 2 * sound.getnframes()
    assert max(map(abs, samples)) < 32767, "the sound clips"
    return [right - left for left, right in zip(samples[0::2], samples[1::2])]


def strength(samples, pitch):
    turn = math.tau * 440 * 2 ** ((pitch - 69) / 12) / RATE
    return abs(sum(sample * complex(math.cos(turn * at), math.sin(turn * at))
                   for at, sample in enumerate(samples)))


def check(song, tempo):
    run("perform", "-", "--score", "score.svg", "--sound", "sound.wav", song=song)
    score = ElementTree.parse("score.svg").getroot()
    him = him_alone("sound.wav")
    frames_per_beat = 2 * round(RATE * 30 / tempo)
    first_note = next(g for g in score.iter(SVG + "g") if g.get("class") == "note")
    origin = int(first_note.get("transform")[len("translate("):].split(",")[0])

    def frame_at(x):
        frame, left_over = divmod((x - origin) * frames_per_beat, UNITS_PER_BEAT)
        assert left_over == 0
        return frame

    lights, figures, notes = positions(score, "#spotlight"), positions(score, "#broccoli"), his_notes(score)
    assert len(lights) == len(figures) == song.count("[")
    assert not any(him[:frame_at(figures[0])]), "he is heard before he is seen"
    for light, figure in zip(lights, figures):
        assert figure > light and figure in [x for x, _ in notes]

    for x, pitch in notes:
        start = frame_at(x)
        assert x < int(score.get("width"))
        assert him[start - 1] == him[start] == 0 and any(him[start:start + FADE_IN_FRAMES]), x
        heard = him[start + 1200:start + 5200]
        assert max(range(pitch - 2, pitch + 3), key=lambda each: strength(heard, each)) == pitch, x


check(run("example"), 104)
check(run("example", "--seed", "2"), 104)
check("tempo: 173\n[? C#D . ] [~ Eb' - ] G [# G,A, ] [& B ] [^ F F ] [@ C ]", 173)
