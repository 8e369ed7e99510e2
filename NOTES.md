# Notes

## Open questions
- **What if the rhythms don't balance?** Every stomp throws a tile, and dirt is never made, so over a loop each worker has to catch as many tiles as he throws. One who outpaces his rivals can't. Such rhythms aren't refused: he sits out some of his footfalls. As few are sat out in all as the turns allow, and nothing shares them fairly among the workers.
- **Does every tile have to be home after one loop?** Only the marked wine stain does. Other tiles of one kind look alike, and may have traded places.
- **May a flying tile cross in front of a spotless toga?** It does today, in most pictures, and can look like a stain while it's there. A three-tub throw crosses it briefly, and the worker's own last tile can rise with his toga for over a beat (`-n 4 -s 234`, 9 seconds in). Such tiles could pass behind the toga instead, but would then be out of sight for that time.
- **Should a picture be refused for being too large?** The spec gives no limit, so there's none. Five rhythms of 101, 103, 107, 109 and 113 beats fill 24 GB of memory in 18 seconds, and the system then kills the program with no message. A limit on the workers times the loop's length would refuse that at once, but somebody has to choose it.

## Rules that always hold
1. Dirt is never made or destroyed. Each tile is always in one toga or in the air.
2. Each tile takes off from a real footfall of its worker's rhythm, and every stomp sends one tile over a partition to a rival.
3. Everyone gets a spotless toga, and flourishes it.
4. The judge never sees a spotless toga. He has just turned to someone else, and it's stained again before he turns back.
5. The loop has no visible join.
6. One marked wine stain can be followed through every tub and home again.
7. The same options give the same picture.

## Other rules
- A worker stomps on every footfall of his rhythm, except from his last stomp until he has lowered his splatted toga, and except for those that he sits out.
- He sits a footfall out only when no way of throwing the tiles could add it without losing another stomp. That's common with two workers, and rare with more unless their rhythms are lopsided. The marker in the floor keeps time regardless.
- A tile flies at most three tubs, and the old stain at most two. A flight takes at least two beats and one more for each tub, and at most 20.
- A stomp other than a last one leaves behind a tile that landed at least a beat earlier.
- The old stain is the first tile to hit each spotless toga, and has it to itself for two beats.
- The turns go out along every other tub and back along the rest. If the loop is long enough, everyone has several, and the old stain comes home after each round.
- A rhythm may be in either case, and needs at least one footfall. `L` is the worker's own left, which is the viewer's right.
- Rhythms are refused if the beats until they line up are too many to count.
- With more than 14 workers, the names repeat.
- A viewer that doesn't animate shows the first frame.
