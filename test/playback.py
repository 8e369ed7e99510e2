#!/usr/bin/env python3
"""Plays the SVGs that $PROGRAM writes, and checks the contest's rules on what a viewer would see.

It knows nothing of the routing, and has only what test/picture.py reads from the animation.
"""
import collections
import math

from casts import CASTS
from picture import BAY, MARGIN, RIM, tub_x, watch
from svg import BEAT, is_inside

PARTITION_TOP = 478
REACH = 3  # tubs
LONGEST_FLIGHT, SPLAT_ALONE, RESUME_AFTER = 20, 2, 7  # beats


def check_cast(picture, arguments):
    words = arguments.split()
    given = [pattern for option, pattern in zip(words, words[1:]) if option == "-r"]
    assert picture.rhythms[: len(given)] == given, "a worker has the wrong rhythm"


def check_footfalls(picture):
    stomps = {}
    for worker, legs in enumerate(picture.legs):
        for foot, leg in legs.items():
            for beat in range(picture.beats):
                ankle_x, ankle_y = leg.at(beat)[4:6]
                if ankle_y > RIM - 5 and leg.at(beat - 0.3)[5] < RIM - 35:
                    rhythm = picture.rhythms[worker]
                    assert rhythm[beat % len(rhythm)] == foot, "a stomp is out of rhythm"
                    assert (ankle_x > 0) == (foot == "L"), "the feet are swapped"
                    assert picture.raised(worker, beat) < 1, "a stomp has no toga under it"
                    stomps[worker, beat] = (tub_x(worker) + ankle_x, ankle_y)

    for tile in picture.tiles:
        for source, target, start, end in picture.throws(tile):
            x, y, _, _ = picture.pose(tile, start)
            ankle = stomps.pop((source, start))
            assert math.dist((x, y), ankle) < 12, "a tile took off away from the foot"
            assert target != source, "a tile fell in its own tub"
            assert abs(target - source) <= REACH, "a tile flew too far"
            assert 2 + abs(target - source) <= end - start <= LONGEST_FLIGHT
            for step in range(41):
                x, y, _, _ = picture.pose(tile, start + (end - start) * step / 40)
                is_at_partition = abs((x - MARGIN + BAY / 2) % BAY - BAY / 2) < 16
                assert not is_at_partition or y < PARTITION_TOP - 8, "a tile hit a partition"

    assert not stomps, "a stomp threw no tile"


def check_nobody_idles(picture):
    """No other way of throwing the tiles would let the workers play more of their footfalls.

    Each step is a change that could be made to where one tile is, with the number of stomps that
    it adds. Any better way differs from this one by rings of such steps, and one ring would gain.
    """
    beats, workers = picture.beats, range(len(picture.togas))
    tour = picture.throws(picture.old_stain)
    played = {(throw.source, throw.start): throw for throw in picture.all_throws()}

    # The turns are taken as given. A tile can be stomped a beat after it has landed.
    fixed, closed = {(throw.source, throw.start) for throw in tour}, set()
    for _, worker, _, splat in tour:
        clean = picture.last_stomp(worker, splat)
        fixed |= {(worker, beat) for beat in range(clean, splat + RESUME_AFTER)}
        closed |= {(worker, beat) for beat in range(clean + 1, splat + SPLAT_ALONE + 1)}

    landings = collections.Counter((throw.target, throw.end % beats) for throw in played.values())
    tub = lambda worker, beat: ("tub", worker, beat % beats)
    is_open = lambda worker, beat: (worker, beat % beats) not in closed
    steps = collections.defaultdict(list)
    for beat in range(beats):
        lying = picture.stains(beat + 0.1)
        for worker, rhythm in enumerate(picture.rhythms):
            # One more tile may lie here until the next beat, or one fewer if there's one to spare.
            if is_open(worker, beat) and is_open(worker, beat + 1):
                steps[tub(worker, beat)].append((tub(worker, beat + 1), 0))
                if lying[worker] - landings[worker, beat] > 1:
                    steps[tub(worker, beat + 1)].append((tub(worker, beat), 0))

            # A stomp may be added, taken back or aimed somewhere else.
            foot, throw = ("foot", worker, beat), played.get((worker, beat))
            if throw and throw not in tour:
                steps[tub(throw.target, throw.end + 1)].append((foot, 0))
            if (worker, beat) not in fixed and rhythm[beat % len(rhythm)] != ".":
                if throw:
                    steps[foot].append((tub(worker, beat), -1))
                else:
                    steps[tub(worker, beat)].append((foot, 1))
            for rival in workers:
                distance = abs(rival - worker)
                for end in range(beat + 2 + distance, beat + LONGEST_FLIGHT + 1):
                    if 1 <= distance <= REACH and is_open(rival, end + 1):
                        steps[foot].append((tub(rival, end + 1), 0))

    # A path with no ring in it can't gain more than all the footfalls that are sat out.
    sat_out = sum(gain == 1 for onward in steps.values() for _, gain in onward)
    best = collections.Counter()
    waiting = [place for place in steps if place[0] == "tub"]
    while waiting:
        place = waiting.pop()
        for following, gain in steps[place]:
            if best[place] + gain > best[following]:
                best[following] = best[place] + gain
                assert best[following] <= sat_out, "a footfall was sat out for nothing"
                waiting.append(following)


def check_warnings(picture, warnings):
    """Standard error names just those who play under nine tenths, with the picture's numbers."""
    expected = []
    for worker, rhythm in enumerate(picture.rhythms):
        footfalls = {beat for beat in range(picture.beats) if rhythm[beat % len(rhythm)] != "."}
        for _, target, _, splat in picture.throws(picture.old_stain):
            if target == worker:
                footfalls -= set(range(picture.last_stomp(worker, splat) + 1, splat + RESUME_AFTER))
        stomps = sum(throw.source == worker for throw in picture.all_throws())
        if 10 * stomps < 9 * len(footfalls):
            expected.append(
                f"same-old-stain: worker {worker + 1} ({rhythm}) plays only {stomps} of his "
                f"{len(footfalls)} footfalls, for want of tiles"
            )
    assert warnings == expected, "the warnings aren't what the picture shows"


def check_clean_moments(picture):
    flourished = set()
    for quarter in range(4 * picture.beats):
        beat = quarter / 4 + 0.1
        for worker, count in enumerate(picture.stains(beat)):
            if count == 0:
                assert not picture.is_seen(worker, beat), "the judge saw a spotless toga"
                if picture.raised(worker, beat) > 250:
                    flourished.add(worker)
    assert len(flourished) == len(picture.togas), "somebody had no clean moment"

    for worker, _, start, _ in picture.all_throws():
        is_last = picture.stains(start + 0.1)[worker] == 0
        assert is_last or picture.stains(start - 0.9)[worker] >= 2, "a tile came too late"


def check_spotless_togas(picture):
    """From when a spotless toga leaves its tub until its splat, only the old stain shows on it."""
    for _, worker, toss, splat in picture.throws(picture.old_stain):
        for tick in range(10 * picture.last_stomp(worker, splat), 10 * splat):
            beat = tick / 10 + 0.01
            if picture.raised(worker, beat) > 0:
                allowed = [[], [picture.old_stain]] if beat > toss else [[]]
                assert picture.seen_against(worker, beat) in allowed, "a spotless toga looks stained"
        assert picture.old_stain in picture.seen_against(worker, splat - 0.01), "the splat is hidden"


def check_nothing_else_hides(picture):
    """Whatever can hide a tile keeps within a spotless toga, and is behind the old stain."""
    props = picture.props()
    assert all(picture.depth[shape] < picture.depth[picture.old_stain] for shape in props)

    spotless = {
        beat: worker
        for _, worker, _, splat in picture.throws(picture.old_stain)
        for beat in range(picture.last_stomp(worker, splat), splat)
    }
    for quarter in range(4 * picture.beats):
        beat = quarter / 4 + 0.11
        for shape in props:
            if picture.opacity(shape, beat) > 0:
                assert int(beat) in spotless, "tiles are hidden while no toga is spotless"
                toga = picture.outline(picture.togas[spotless[int(beat)]][0], beat)
                outline = picture.outline(shape, beat)
                is_within = outline == toga or all(is_inside(point, toga) for point in outline)
                assert is_within, "tiles are hidden beside the cloth"


def check_old_stain(picture, rounds):
    tour = picture.throws(picture.old_stain)
    home = picture.home
    assert tour[0].source == home, "the old stain doesn't start at the gold name plate"

    # Each round goes out along every other tub, and back along the rest.
    workers = len(picture.togas)
    order = [*range(0, workers, 2), *reversed(range(1, workers, 2))]
    first = order.index(home) + 1
    assert [throw.target for throw in tour] == (order[first:] + order[:first]) * rounds

    for _, worker, _, splat in tour:
        assert picture.raised(worker, splat) > 250, "the splat missed the flourish"
        assert picture.stains(splat - 0.1)[worker] == 0, "the toga wasn't spotless"
        for beat in range(splat, splat + SPLAT_ALONE):
            assert picture.stains(beat + 0.1)[worker] == 1, "the old stain wasn't alone"
        assert picture.is_seen(worker, splat + 1), "the judge didn't turn back"


def check_judge(picture):
    """He's watching each worker until just before the toga comes clean, and then a rival."""
    for _, worker, _, splat in picture.throws(picture.old_stain):
        clean = picture.last_stomp(worker, splat)
        assert picture.watched(clean - 1) == worker, "the judge was looking away already"
        assert picture.watched(clean) in set(range(len(picture.togas))) - {worker}


def check_faces(picture):
    """Each worker wears one face, which is a smirk from his toss until that toga is lowered."""
    smirking = set()
    for rival, worker, toss, splat in picture.throws(picture.old_stain):
        lowered = next(beat for beat in range(splat, splat + 99) if picture.raised(worker, beat) < 1)
        smirking |= {(rival, beat) for beat in range(toss, lowered)}

    for worker, smirk in enumerate(picture.smirks):
        faces = picture.within(picture.parents[picture.parents[smirk]])
        for beat in range(picture.beats):
            for moment in (beat + 0.02, beat + 0.85):
                assert abs(sum(face.at(moment)[0] for face in faces) - 1) < 0.05, "a face is doubled or blank"
                wanted = (worker, beat) in smirking
                assert abs(picture.opacity(smirk, moment) - wanted) < 0.05, "a smirk is mistimed"


def check_join(picture):
    assert all(picture.beats % len(rhythm) == 0 for rhythm in picture.rhythms)

    carriers = {id(each) for tile in picture.tiles for each in picture.around(tile)}
    for animation in picture.animations.values():
        # A tile may take several loops to go round, and all else has to fit in one.
        beats = animation.period / BEAT
        assert (beats % picture.beats if id(animation) in carriers else picture.beats % beats) == 0

    # Tiles of one kind may have traded places, but the frame has to look the same.
    for beat in (0.3, 17.7):
        frame = lambda time: [(tile.get("class"), picture.pose(tile, time)) for tile in picture.tiles]
        later = frame(beat + picture.beats)
        for kind, pose in frame(beat):
            later.remove(next(t for t in later if t[0] == kind and math.dist(t[1], pose) < 0.5))


def check_own_last_tile():
    """Nine seconds in, the tile of PRIMUS's last stomp is rising with his spotless toga."""
    picture, _ = watch("-n 4 -s 234")
    beat = 9 / BEAT
    [primus] = [worker for worker in range(4) if picture.raised(worker, beat) > 1]
    assert picture.stains(beat)[primus] == 0
    assert not picture.seen_against(primus, beat), "PRIMUS's spotless toga looks stained"


check_own_last_tile()

for arguments, rounds in CASTS:
    print("playing", arguments, flush=True)
    picture, warnings = watch(arguments)
    check_cast(picture, arguments)
    check_footfalls(picture)
    check_nobody_idles(picture)
    check_warnings(picture, warnings)
    check_clean_moments(picture)
    check_spotless_togas(picture)
    check_nothing_else_hides(picture)
    check_old_stain(picture, rounds)
    check_judge(picture)
    check_faces(picture)
    check_join(picture)

# Which tiles cross a toga, and how it's waved, change with the seed.
for seed in range(10, 30):
    arguments = f"--seed {seed} --rivals {2 + seed % 5}"
    print("watching the togas of", arguments, flush=True)
    picture, _ = watch(arguments)
    check_spotless_togas(picture)
    check_nothing_else_hides(picture)
