"""The casts that test/playback.py, test/listening.py and test/posters.py each go through."""

# Each command line is followed by how many turns it gives each worker.
CASTS = [
    ("", 1),
    ("--seed 2 --rivals 2", 1),
    ("--seed -3 --rivals 6", 1),
    ("-r LR -r LR", 1),
    ("-r LR -r L.........", 1),
    ("-r ..L -r ..L --seed 31", 1),
    ("-r L..R. -r LR. -r R......", 1),
    ("-r LR -r L..... -r L..... -r L..... -r LR", 1),
    ("-r L...... -r LRLRLRLRLRLRLRLRLRLRLR.", 2),
    ("-r LRLRLRLRLR. -r L.R.L.R.L.R.L", 2),
    ("-r LR -r L.R..L. -r L..R..L.R.. -r LR.", 3),
    ("-r LR.L.R. -r LR.L.R.LR.. -r LR.L.R.LR..L.", 11),
]
