# Notes

## Rules that always hold
1. Dirt is never made or destroyed. Each tile is always in one toga or in the air.
2. Each tile takes off from a real footfall of its worker's rhythm, and every stomp sends one tile over a partition to a rival.
3. Everyone gets a spotless toga and flourishes it, and the judge never sees one. He has just turned to someone else, and it's stained again before he turns back.
4. From when a spotless toga leaves its tub until its splat, the only tile ever seen against it is the old stain, coming in to splat it.
5. The old stain can be followed through every tub and home again. Only it has to be home after one loop: other tiles of one kind may have traded places.
6. The loop has no visible join, and its sound has no gap or click.
7. What you hear is what you see: every stomp, flourish and splat sounds on its beat, and nothing else does. The sound never clips.
8. The same options give the same picture and the same sound. Asking for sound or a poster never changes the contest: it has the same cast, wall, throws and length of loop, and the same lines about sitting out.
9. A poster's first frame shows that worker flourishing his spotless toga, still or moving. A browser that has the poster open prints that frame, whenever it's printed.
10. A silent picture holds no script.
11. A picture looks and sounds the same beside others on a web page as it does alone, and changes nothing else on the page. The one exception is a copy of the very same picture whose first copy the page hides, as README.md describes.
12. A picture whose workers times the beats in its loop is over 100,000 is refused at once and in little memory, however large the numbers. No silent picture within that is refused for its size. With `--wav` or `--sound`, a loop of over 2,400 beats is refused at once too.
13. The numbers on standard error are what the picture really shows.
14. A run that exits with 0 has delivered the whole picture, and any WAV whole and apart from it.

## Other rules

### The cast
- A rhythm may be in either case, and needs at least one footfall. `L` is the worker's own left, which is the viewer's right.
- A rhythm's busyness is its footfalls divided by its beats. If the seed deals both of two workers, their rhythms are different and equally busy, so `L..R..L.R.R.`, which has no equal, is never in such a pair. If it deals one of the two, that's a built-in rhythm that's nearest in busyness to the given one, and may be the same. The seed settles ties.
- With more than 14 workers, the names repeat.

### The contest
- The turns go out along every other tub and back along the rest. If the loop is long enough, everyone has several, and the old stain comes home after each round.
- A worker misses the footfalls from his last stomp until he has lowered his splatted toga. He sits out another only when no way of throwing the tiles could add it without losing a stomp, and nothing shares that fairly among the workers. The marker in the floor keeps time regardless.
- A tile flies at most three tubs, and the old stain at most two. A flight takes at least two beats and one more for each tub, and at most 20.
- A stomp other than a last one leaves behind a tile that landed at least a beat earlier.
- After a splat, the old stain has that toga to itself for two beats.
- No cast within the limit should take 30 seconds to make. So where the search for the handsomest throws would take over a few seconds, the rest are chosen with no regard to looks. That's counted in steps and not by the clock, and no more footfalls are sat out for it.

### The picture
- A tile that crosses a spotless toga passes behind it, unless it's the old stain. From the splat on, all tiles are in front again. Nothing else hides a tile but another tile or the judge, who may walk in front of the old stain too.
- The worker who tosses the old stain smirks from his toss until the splatted toga is back in its tub.
- The gold name plate marks the tub that has the old stain when the usual picture opens. So in a poster, the old stain may open in another tub, and pass through that one on its way round.
- The horn starts off, with a cross beside it, and is printed as off even while it's on. Where the sound can't play, the horn shows that it's off and the picture still moves.

### The sound
- A thud dies away within its beat. A fanfare starts on the beat after the last stomp and lasts four beats, so it's over by the splat. A splat lasts two.
- Each sound starts from silence within 5 milliseconds after its beat begins, and fades to silence. A beat with no sound is all zeros.
- Neighbors thud at least four semitones apart, and nobody below 290 Hz. A left foot is a semitone below the right. With more than six workers, the pitches repeat.
- Each sound comes from its worker's place, and a splat from the worker whom it hits. Further right in the row is further right in the stereo, and everyone is in both channels.
- The loudest sample is between half and nine tenths of full scale, and every splat peaks above every beat that has only thuds. So each thud is quieter in a larger cast.
- A poster's sound opens halfway through a fanfare. The join falls in the silence before the last note, so the WAV starts with that note and ends with the others.
- When the horn is turned on, the sound joins at the picture's current moment, and stays within a tenth of a second of it.

### The command
- The refusals come in this order: a wrong command line or rhythm, a picture that's too large, one file for both picture and sound, a loop that's too long for sound, no such worker for the poster.
- Without `-o`, the picture's file is standard output, even if that's /dev/null. While it's a terminal, /dev/tty counts as a name for it.
- The lines about sitting out come once the picture is printed or saved, and go from the left. A run that fails writes none.
