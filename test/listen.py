#!/usr/bin/env python3
# Listens to the saved WAV file as a tuner would, and compares what it hears with the report.
import cmath
import math
import os
import struct
import subprocess
import wave

with open("tune", "w") as tune:
    tune.write("tempo 15\n")
    for voice, note in enumerate(["C#1", "F3", "A4", "D#6"]):
        tune.write(f"voice v{voice} 50\nv{voice} {note} -\n")
with open("jobs", "w") as jobs:
    jobs.write("job busy from 0 by 1 box flip 0 0 128 64\n" * 40)
subprocess.run([os.environ["PROGRAM"], "tune", "jobs", "-o", "out"], check=True, capture_output=True)

with wave.open("out/sound.wav") as sound:
    assert (sound.getnchannels(), sound.getsampwidth(), sound.getframerate()) == (1, 2, 48000)
    samples = struct.unpack("<96000h", sound.readframes(96000))


def tone(hz, start, size=24000):
    """The strength and phase of one frequency, in half a second from `start`."""
    return sum(
        samples[start + i]
        * (1 - math.cos(math.tau * i / size))
        * cmath.exp(-1j * math.tau * hz * (start + i) / 48000)
        for i in range(size)
    ) * 2 / size


with open("out/report.txt") as report:
    rows = [line.split() for line in report if line[:2] in ("v0", "v1", "v2", "v3")]
assert len(rows) == 4

for _, _, note, wanted, measured, cents in rows:
    # A tone that's off the wanted pitch drifts in phase, here over one second.
    early, late = tone(float(wanted), 6000), tone(float(wanted), 54000)
    heard = float(wanted) + cmath.phase(late / early) / math.tau
    assert abs(early) > 2500, f"{note} is too quiet: {abs(early)}"
    assert abs(heard - float(measured)) < 0.06, f"{note} is {heard} Hz, not {measured}"
    assert abs(1200 * math.log2(heard / float(wanted)) - float(cents)) < 0.5, f"{note}'s error"
