# Notes

## Open questions
- Rule 17 has one known gap. If the very same picture is pasted twice, and the page hides the first copy with `display: none`, Chromium paints the second without its wall, floor, borders, grout and beam. The two have the same ids, and a silent picture has no script to change them. Closing it means redrawing all of those with no patterns or gradients. Is that wanted?

## Rules that always hold
1. Dirt is never made or destroyed. Each tile is always in one toga or in the air.
2. Each tile takes off from a real footfall of its worker's rhythm, and every stomp sends one tile over a partition to a rival.
3. Everyone gets a spotless toga, and flourishes it.
4. The judge never sees a spotless toga. He has just turned to someone else, and it's stained again before he turns back.
5. The loop has no visible join.
6. One marked wine stain can be followed through every tub and home again. Only it has to be home after one loop: other tiles of one kind may have traded places.
7. The same options give the same picture and the same sound, and asking for sound never changes the contest.
8. From when a spotless toga leaves its tub until its splat, the only tile ever seen against it is the old stain, coming in to splat it.
9. A picture whose workers times the beats in its loop is over 100,000 is refused at once and in little memory, however large the numbers. No silent picture within that is refused for its size. With `--wav` or `--sound`, a loop of over 2,400 beats is refused at once too.
10. The numbers on standard error are what the picture really shows.
11. What you hear is what you see: every stomp, flourish and splat sounds on its beat, and nothing else does.
12. The sound loops with no gap or click, and never clips.
13. With `--poster`, the first frame shows that worker flourishing his spotless toga, still or moving.
14. A poster is the same contest, opened later: the same cast, wall, throws and length of loop, and the same lines about sitting out.
15. A poster that's opened in a browser prints its flourish, whenever it's printed. A silent picture holds no script.
16. A run that exits with 0 has delivered the whole picture, and any WAV whole and apart from it.
17. A picture looks and sounds the same beside others on a web page as it does alone, and changes nothing else on the page.

## Other rules
- A worker stomps on every footfall of his rhythm, except from his last stomp until he has lowered his splatted toga, and except for those that he sits out.
- Rhythms that don't balance are accepted. Each worker has to catch as many tiles as he throws, so one who outpaces his rivals sits out some footfalls. He does so only when no way of throwing the tiles could add one without losing another stomp, and nothing shares that fairly among the workers. The marker in the floor keeps time regardless.
- No cast within the limit should take 30 seconds to make. So where the search for the handsomest throws would take over a few seconds, the rest are chosen with no regard to looks. That's counted in steps and not by the clock, and no more footfalls are sat out for it.
- Once the picture is printed or saved, each worker who plays less than nine tenths of his footfalls gets a line on standard error, from the left. His footfalls are his stomps in one loop and those that he sits out, but not those that he misses for his flourish. A run that fails writes no such line.
- A rhythm's busyness is its footfalls divided by its beats. If the seed deals both of two workers, their rhythms are different and equally busy. So `L..R..L.R.R.`, which has no equal, is never in such a pair.
- If one of two rhythms is given, the other is a built-in one that's nearest in busyness, and the seed settles ties. It may be the same as the given one.
- A tile flies at most three tubs, and the old stain at most two. A flight takes at least two beats and one more for each tub, and at most 20.
- A stomp other than a last one leaves behind a tile that landed at least a beat earlier.
- The old stain is the first tile to hit each spotless toga, and has it to itself for two beats.
- Any other tile clears a spotless toga or passes behind it. Apart from the judge and other tiles, only that cloth ever hides a tile, and it never hides the old stain. From the splat on, tiles are in front of it again.
- The judge may walk in front of the old stain.
- The worker who tosses the old stain smirks from his toss until the splatted toga is back in its tub.
- The turns go out along every other tub and back along the rest. If the loop is long enough, everyone has several, and the old stain comes home after each round.
- A rhythm may be in either case, and needs at least one footfall. `L` is the worker's own left, which is the viewer's right.
- With more than 14 workers, the names repeat.
- A viewer that doesn't animate shows the first frame.
- The horn is printed as off, even while it's on.
- `--poster` doesn't move the gold name plate. So the old stain may open in another tub, pass through the one with the plate, and be back where it opened after one loop.
- A poster's sound opens on the same moment as its picture, which is halfway through a fanfare. The join falls in the silence before the last note, so the WAV starts with that note and ends with the others.
- A thud dies away within its beat. A footfall that's sat out, or missed for a flourish, is silent.
- Neighbors thud at least four semitones apart, and nobody below 290 Hz. A left foot is a semitone below the right. With more than six workers, the pitches repeat.
- A fanfare starts on the beat after the last stomp and lasts four beats, so it's over by the splat. A splat lasts two.
- Each sound starts from silence within 5 milliseconds after its beat begins, and fades to silence. A beat with no sound is all zeros.
- Each sound comes from its worker's place, and a splat from the worker whom it hits. Further right in the row is further right in the stereo, and everyone is in both channels.
- The loudest sample is between half and nine tenths of full scale, and every splat peaks above every beat that has only thuds. So each thud is quieter in a larger cast.
- The sound in a picture starts off. It joins at the picture's current moment, and stays within a tenth of a second of it. Where it can't play, the horn shows that it's off and the picture still moves.
- The refusals come in this order: a wrong command line or rhythm, a picture that's too large, one file for both picture and sound, a loop that's too long for sound, no such worker for the poster. None touches a file.
- `-o` and `--wav` are also refused if they spell one file in two ways, as with `a` and `./a`, or reach it through a link. Without `-o`, the picture's file is standard output, even if that's /dev/null. While it's a terminal, /dev/tty counts as a name for it.
