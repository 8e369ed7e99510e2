# Notes

## Open questions
- **May the judge walk in front of the old stain?** It's never hidden by a toga or another tile. But when the judge walks past the tub that it lies in, his head covers it for about a quarter of a second (`-n 4 -s 234`, 13.5 seconds in). That's left as it is, since a stain drawn in front of him would seem to be stuck to his face.

## Rules that always hold
1. Dirt is never made or destroyed. Each tile is always in one toga or in the air.
2. Each tile takes off from a real footfall of its worker's rhythm, and every stomp sends one tile over a partition to a rival.
3. Everyone gets a spotless toga, and flourishes it.
4. The judge never sees a spotless toga. He has just turned to someone else, and it's stained again before he turns back.
5. The loop has no visible join.
6. One marked wine stain can be followed through every tub and home again. Only it has to be home after one loop: other tiles of one kind may have traded places.
7. The same options give the same picture.
8. From when a spotless toga leaves its tub until its splat, the only tile ever seen against it is the old stain, coming in to splat it.
9. A picture whose workers times the beats in its loop is over 100,000 is refused at once and in little memory, however large the numbers. Nothing within that is refused for its size.
10. The numbers on standard error are what the picture really shows.

## Other rules
- A worker stomps on every footfall of his rhythm, except from his last stomp until he has lowered his splatted toga, and except for those that he sits out.
- Rhythms that don't balance are accepted. Each worker has to catch as many tiles as he throws, so one who outpaces his rivals sits out some footfalls. He does so only when no way of throwing the tiles could add one without losing another stomp, and nothing shares that fairly among the workers. The marker in the floor keeps time regardless.
- Once the picture is printed or saved, each worker who plays less than nine tenths of his footfalls gets a line on standard error, from the left. His footfalls are his stomps in one loop and those that he sits out, but not those that he misses for his flourish. A run that fails writes no such line.
- A rhythm's busyness is its footfalls divided by its beats. If the seed deals both of two workers, their rhythms are different and equally busy. So `L..R..L.R.R.`, which has no equal, is never in such a pair.
- If one of two rhythms is given, the other is a built-in one that's nearest in busyness, and the seed settles ties. It may be the same as the given one.
- A tile flies at most three tubs, and the old stain at most two. A flight takes at least two beats and one more for each tub, and at most 20.
- A stomp other than a last one leaves behind a tile that landed at least a beat earlier.
- The old stain is the first tile to hit each spotless toga, and has it to itself for two beats.
- Any other tile clears a spotless toga or passes behind it. Apart from the judge and other tiles, only that cloth ever hides a tile, and it never hides the old stain. From the splat on, tiles are in front of it again.
- The turns go out along every other tub and back along the rest. If the loop is long enough, everyone has several, and the old stain comes home after each round.
- A rhythm may be in either case, and needs at least one footfall. `L` is the worker's own left, which is the viewer's right.
- With more than 14 workers, the names repeat.
- A viewer that doesn't animate shows the first frame.
