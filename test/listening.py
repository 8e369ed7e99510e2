#!/usr/bin/env python3
"""Listens to the WAVs that $PROGRAM writes, and checks each beat against what its picture shows."""
from casts import CASTS
from picture import watch
from sound import check_sound_join, listen, peak

FANFARE_BEATS, SPLAT_BEATS = 4, 2
FULL_SCALE = 32_768


def expected_sounds(picture):
    """Returns what should be heard on each beat: its kind, its worker and how many beats old it is."""
    sounds = [set() for _ in range(picture.beats)]
    for worker, _, start, _ in picture.all_throws():
        rhythm = picture.rhythms[worker]
        sounds[start].add((rhythm[start % len(rhythm)], worker, 0))
    for _, worker, _, splat in picture.throws(picture.old_stain):
        fanfare = picture.last_stomp(worker, splat) + 1
        assert fanfare + FANFARE_BEATS <= splat, "a fanfare runs into its splat"
        for kind, start, beats in [("fanfare", fanfare, FANFARE_BEATS), ("splat", splat, SPLAT_BEATS)]:
            for age in range(beats):
                sounds[start + age].add((kind, worker, age))
    return [frozenset(each) for each in sounds]


def check_sound(picture, heard):
    assert len(heard) == picture.beats, "the sound doesn't last one loop"
    beats = list(zip(expected_sounds(picture), heard))
    for sounds, samples in beats:
        assert any(samples) == bool(sounds), "what's heard isn't what's seen"
        if sounds and all(age == 0 for _, _, age in sounds):
            assert peak(samples[:2]) == 0 < peak(samples[:240]), "a sound starts late or with a click"
    check_sound_join(heard)

    # A stomp that's lost, added or on the wrong foot would show here, however busy its beat is.
    pairs = {(sounds, samples.tobytes()) for sounds, samples in beats}
    assert len(pairs) == len({sounds for sounds, _ in pairs}), "beats that look alike sound different"
    assert len(pairs) == len({samples for _, samples in pairs}), "beats that look different sound alike"

    thuds = max(peak(samples) for sounds, samples in beats if all(kind in ("L", "R") for kind, _, _ in sounds))
    for _, _, _, splat in picture.throws(picture.old_stain):
        assert peak(heard[splat]) > thuds, "a splat is drowned"
    assert 0.5 <= max(map(peak, heard)) / FULL_SCALE <= 0.9

    # Whatever is heard alone is as far along the stereo as its worker is along the row.
    places = sorted(
        (worker, peak(samples[1::2]) / peak(samples[::2]))
        for sounds, samples in beats
        if len(sounds) == 1
        for _, worker, _ in sounds
    )
    for (worker, ratio), (next_worker, next_ratio) in zip(places, places[1:]):
        assert next_ratio < 1.05 * ratio if worker == next_worker else next_ratio > 1.2 * ratio, "a sound is misplaced"


for arguments, _ in CASTS:
    print("listening to", arguments, flush=True)
    picture, _ = watch(arguments)
    check_sound(picture, listen(arguments))
