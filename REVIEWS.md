# Reviews

## 2027-01-06, at b9a275b

One bug, of speed. No wrong picture, wrong sound or panic was found.

### Bug: three workers can take minutes, if one has a long rest

**Input.** The first worker stomps for 100 beats and rests for 100, and his two rivals never rest:

    tmp/main -r "$(printf 'LR%.0s' $(seq 50))$(printf '.%.0s' $(seq 100))" \
      -r LRLRLRLRLRLRL -r LRLRLRLRLRL -o slow.svg

**The right answer** is the picture in seconds. It's within the limit, at 85,800. With stomps in place
of the 100 rests, the loop is as long and the picture is larger, and it takes 1.6 seconds.

**What it did.** It printed nothing for 137 seconds on an idle machine, and then saved 55 MB.
These took as long, with up to four running at once on four cores. Again the rivals never rest.

| First worker | His rivals' beats | Workers times beats | Seconds | With no rests |
|-|-|-|-|-|
| 200 stomps, 200 rests | 7 and 11 | 92,400 | 244 | not tried |
| 98 stomps, 98 rests | 169 and 2 | 99,372 | 229 | 1.6 |
| 98 stomps, 98 rests | 95 and 133 | 55,860 | 124 | 1.5 |
| 64 stomps, 64 rests | 17 and 15 | 97,920 | 73 | 3.2 |

README.md admitted to "over a minute near the limit". Few users will meet it, since these loops last
over an hour. A search among rhythms of up to 32 beats found nothing over 17 seconds.

### For the owner to decide

- **Printing the picture into the WAV's file loses the picture, with no warning.**
  `tmp/main --wav both > both` exits with 0, and leaves only the sound. `--wav /dev/stdout` without
  `-o` prints the two run together. The rule on sharing a file names only `-o`, so neither breaks it.
  Should these be refused too?

### Tried, and found right

- About 23,800 random casts of 2 to 9 workers, half with a poster and a tenth with sound, for panics.
  Their rhythms had 1 to 60 beats, from one footfall to no rests, and were often the same.
- 479 more through the checks of test/playback.py, with their sound and every worker's poster.
- About 800 large casts for time and exit code, and the edges: a size of exactly 100,000, exactly
  2,400 beats with sound, 57 and 58 dealt workers, and 62 and 63 of `L`.
- In Chromium, every motion of four posters, at the opening, around the join and 40 loops on. All were
  within 0.3 of a pixel or degree of test/playback.py's reading, even in a loop of 49,952 beats.
- The horn in Chromium, with posters, 30 workers and ten minutes of sound. It kept time.
- Thumbnails of 13 posters by librsvg, of up to 43 MB, with and without sound. All were drawn, and the
  two that were looked at show the flourish behind the judge's back.
- Odd and huge numbers, odd rhythms, one file through links and `..`, pipes, and failed saves.
