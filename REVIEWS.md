# Reviews

## 2027-01-06, at b9a275b

One bug, of speed. No wrong picture, wrong sound or panic was found.

### Bug: three workers can take minutes, if one has a long rest

**Input.** The first worker stomps for 100 beats and rests for 100, and his two rivals never rest:

    tmp/main -r "$(printf 'LR%.0s' $(seq 50))$(printf '.%.0s' $(seq 100))" \
      -r LRLRLRLRLRLRL -r LRLRLRLRLRL -o slow.svg

**The right answer** is the picture in seconds. It's within the limit, at 85,800. With stomps in place
of the 100 rests, the loop is as long and the picture is larger, and it takes 1.6 seconds.

**What it did.** It printed nothing for 137 seconds on an idle machine, and then saved 55 MB.
These took as long, with up to four running at once on four cores. Again the rivals never rest.

| First worker | His rivals' beats | Workers times beats | Seconds | With no rests |
|-|-|-|-|-|
| 200 stomps, 200 rests | 7 and 11 | 92,400 | 244 | not tried |
| 98 stomps, 98 rests | 169 and 2 | 99,372 | 229 | 1.6 |
| 98 stomps, 98 rests | 95 and 133 | 55,860 | 124 | 1.5 |
| 64 stomps, 64 rests | 17 and 15 | 97,920 | 73 | 3.2 |

README.md admitted to "over a minute near the limit". Few users will meet it, since these loops last
over an hour. A search among rhythms of up to 32 beats found nothing over 17 seconds.

### For the owner to decide

- **Printing the picture into the WAV's file loses the picture, with no warning.**
  `tmp/main --wav both > both` exits with 0, and leaves only the sound. `--wav /dev/stdout` without
  `-o` prints the two run together. The rule on sharing a file names only `-o`, so neither breaks it.
  Should these be refused too?

### Tried, and found right

- About 23,800 random casts of 2 to 9 workers, half with a poster and a tenth with sound, for panics.
  Their rhythms had 1 to 60 beats, from one footfall to no rests, and were often the same.
- 479 more through the checks of test/playback.py, with their sound and every worker's poster.
- About 800 large casts for time and exit code, and the edges: a size of exactly 100,000, exactly
  2,400 beats with sound, 57 and 58 dealt workers, and 62 and 63 of `L`.
- In Chromium, every motion of four posters, at the opening, around the join and 40 loops on. All were
  within 0.3 of a pixel or degree of test/playback.py's reading, even in a loop of 49,952 beats.
- The horn in Chromium, with posters, 30 workers and ten minutes of sound. It kept time.
- Thumbnails of 13 posters by librsvg, of up to 43 MB, with and without sound. All were drawn, and the
  two that were looked at show the flourish behind the judge's back.
- Odd and huge numbers, odd rhythms, one file through links and `..`, pipes, and failed saves.

## 2027-01-07, at 9037cf0

This looked where the review above didn't. It found one new bug, and that the slowness above is wider
than was thought. No panic, lost file or wrong contest was found.

### Bug: a poster that's printed from a browser doesn't show the flourish

**Input.** Open this in Chromium, wait a few seconds, and print it. These were printed to PDF, by
`Page.printToPDF`.

    tmp/main -r L.R. -r LR.. --poster 1 -o poster.svg

**The right answer** is PRIMUS with his spotless toga overhead, and the judge's back turned. README.md
says that a printout "shows only the first frame", and that with `--poster` that's the flourish.
Printouts are one of the ticket's reasons for the option, and a browser is the viewer that README.md names.

**What it did.** The page has whatever moment was playing. Printed at once by a script, it was right.
After 3 seconds, the toga was stained and the judge was looking at it. After 6 and 11 seconds, it was
two frowning men standing in tubs, which is what the ticket complains of. It was the same from a web
page's `<img>`, after 6 seconds. No other browser was tried.

### Bug: it can take minutes with no long rest

**Input.** Fourteen workers each play fast for half of the loop and slowly for the other half, out of
step with their neighbors. Nobody rests for over 7 beats. In bash:

    rep() { printf -- "$1%.0s" $(seq $2); }
    a=$(rep L....... 432)$(rep LR 1728) b=$(rep LR 1728)$(rep L.. 1152)
    tmp/main $(rep "-r $a -r $b " 7) -o slow.svg

**The right answer** is the picture in seconds. It's within the limit, at 96,768. If all fourteen have
`$(rep LR 3456)`, the loop is as long and the picture is larger, and it takes 3.9 seconds.

**What it did.** It printed nothing for 187 seconds on an idle machine, and then saved 59 MB. A like cast
with 7,142 beats took 347 seconds, with other runs alongside, which is over README.md's four minutes.
Few users will meet it, since these rhythms have thousands of beats. With 2,000 it took 8 seconds.
But a cure for long rests should be tried on this too.

### For the owner to decide

- **Two pictures that are pasted into one web page get mixed up.** With the text of `-n 3 -s 2 --sound -p 1`
  and then of `-n 3 -s 5 --sound -p 2` in one HTML file, the second has the first's wall and border.
  Its horn does nothing, and the first's horn starts two copies of a soundtrack. As two `<object>`s,
  each has its own wall, and a click turns on just the one horn. README.md doesn't promise that pasting
  works. Should it work?

### Tried, and found right

- 1,000 random command lines without `--poster`, a quarter with `--sound`, against a build from before
  that ticket. The picture, the messages and the exit code were the same, byte for byte.
- 406 large casts of 2 to 40 workers, with shifts and changes of pace. None panicked, or passed 100 MB of
  picture or 240 MB of memory. Twelve were stopped at 40 seconds, and finished when they were run again.
- Ten casts through the checks of test/playback.py, with their sound: crowds of 10 to 21, deep piles, a
  rest of 150 beats, and the largest and smallest seeds.
- Saves that are cut short by a limit on file size, eight runs saving to the same two files at once, named
  pipes, hard links, a loop of links, closed or full standard streams, and long options with one dash.
- Playing in Chromium: 60 frames a second for 10 workers and for a 54 MB loop, and 20 for 57 with sound.
- The horn with up to 57 workers, on a slowed processor, after a minute in a hidden tab, and after Back.
  It was within a tenth of a second at the end of each run. In one of 18 runs, slowed four times, the sound
  jumped by about 55 ms 16 times in 30 seconds. Two repeats didn't show that, so it isn't counted as a bug.
