# Notes

## Open questions
- **What if the rhythms don't balance?** Every stomp throws a tile, and dirt is never made, so over a loop each worker has to catch as many tiles as he throws. One who outpaces his rivals can't. Such rhythms aren't refused: he sits out some of his footfalls.
- **Does every tile have to be home after one loop?** Only the marked wine stain does. Other tiles of one kind look alike, and may have traded places.

## Rules that always hold
1. Dirt is never made or destroyed. Each tile is always in one toga or in the air.
2. Each tile takes off from a real footfall of its worker's rhythm, and every stomp sends one tile over a partition to a rival.
3. Everyone gets a spotless toga, and flourishes it.
4. The judge never sees a spotless toga. He has just turned to someone else, and it's stained again before he turns back.
5. The loop has no visible join.
6. One marked wine stain can be followed through every tub and home again.
7. The same options give the same picture.
