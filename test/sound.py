"""Reads the WAV that a command line saves."""
import array
import os
import wave

import program

FRAMES_PER_SECOND, FRAMES_PER_BEAT = 24_000, 6000


def listen(arguments):
    """Returns the samples of each beat, left and right in turn."""
    program.make(f"{arguments} --wav heard.wav")
    with wave.open("heard.wav") as file:
        assert file.getparams()[:3] == (2, 2, FRAMES_PER_SECOND)
        assert file.getnframes() % FRAMES_PER_BEAT == 0
        beats = [array.array("h", file.readframes(FRAMES_PER_BEAT)) for _ in range(file.getnframes() // FRAMES_PER_BEAT)]
    os.remove("heard.wav")
    return beats


def peak(samples):
    return max(max(samples), -min(samples))


def check_sound_join(heard):
    assert peak(heard[0][:2]) == peak(heard[-1][-2:]) == 0, "the join clicks"
