# Reviews

## 2027-01-07, of 1c2510f

One bug was found, in how far a leak runs. Everything here was seen in the built program.

### Bug: a leak near the side stops dead at a weld or a bolt

    panel 200 500
    weld 0 60 200 50
    paint cream #dddddd
    leak gland 20 20 10 drip
    years 30 dry

Run it with `--out out`, and look at `out/age-030-leak-1-gland.ppm`.

- **The right answer** is a streak at least 200 mm long, down to row 439 or lower. NOTES.md says that
  a leak's "one long trickle of each year follows the side, so that even a leak at the edge falls at
  least half of its flow's distance", and a drip's is 400 mm.
- **The program** exits with 0, and the mask is white only in rows 40 to 111. That's 36 mm, and in 30
  years no water gets below the weld. Without the weld, the streak is 389.5 mm long. With the leak at
  `40 20`, it's 386.5 mm.
- A bolt does it too. With `bolt 15 60 20` in the weld's place, and `leak gland 5 20 4 drip`, the
  streak is 35.5 mm long.

### For the owner to decide

These break no written rule, but could hurt a painter.

1. **A run that fails or is stopped can leave a new picture beside old masks.** Save a panel, change
   its seed, and make `age-003-rust.ppm` a symbolic link. The next run replaces that age's picture and
   steel mask, and then exits with 1 and "access is denied". The other masks still show the old panel.
   A folder of a mask's name does the same, and so does killing the run. Should names that can't be
   replaced be refused before anything is written?
2. **Two runs at once can mix their files, and both exit with 0.** README.md warns of this. It
   happened in two of three tries, with two seeds and seven ages.
3. **A mask that was touched up by hand is replaced without a word** by a run that saves its kind. A
   run that leaves it out refuses the folder instead.
4. **`--only picture` is refused after a change of seed,** if that age's masks are in the folder. This
   is the open question in NOTES.md. A change of just a coat's color is accepted.

### What was tried, and held

- About 2,400 random small panels, at details from 0.25 to 4, with every fitting, coats, scrapes and
  leaks. None crashed. `--only` with one age gave just the right names, in order, and the same bytes
  as a full run with more ages. The steel mask was white just where no coat's was. No leak rose above
  its mouth or fell too far.
- Odd lists for `--ages` and `--only`, and odd descriptions: empty, cut short, UTF-16, two panels in
  one file, stray quotes and `#`, and names such as `x-coat-y`. Each mistake in a line named that line.
- A description from a pipe or a link, a picture given as the description, a linked output folder,
  hard-linked masks, and a mask that was cut short. Nothing was written through a mask's link.
- Water went around bolts and rivets of 8 to 50 mm at five details. One panel at those details had
  much the same amounts of rust, stain and grime. Every letter, and both valves, looked right.
- 16 million pixels, with a `pour` 2 m wide and ten wet years, took 50 s and 2 GB for the picture.

## 2027-01-07, a second look, of 2c16160

The code is the same as above, so that review's bug and questions still stand. This one found one
more bug, in speed, and no wrong picture or mask. Times are for `stet build`, on four cores.

### Bug: small patches on a large panel take minutes

This is a tank's side, 2 m square at the usual detail, with a hundred spots scraped for rust to start:

    {
      echo 'panel 2000 2000'
      echo 'paint grey #888888'
      for x in $(seq 100 200 1900); do for y in $(seq 100 200 1900); do
        echo "scrape on patch $x $y 30 30"
      done; done
    } > spots.panel
    tmp/main spots.panel --out out --only picture

- **The right answer** takes about as long as it does without the scrapes, which is 15 to 17 s. The
  patches cover about 2% of the panel, and no year passes.
- **The program** took 199 s, and 232 s in another run. Fifty wet years on that panel, with no
  scrapes, take 64 s in all.
- With `paint spot #b8502c on patch` in place of `scrape on patch`, it took 131 s.
- A patch that changes nothing is slow too. On `panel 1000 1000`, a hundred scrapes that are wholly
  off the panel take the run from 2.5 s to 43 s, and the picture has the same bytes.

### For the owner to decide

1. **A sloping weld or seam can carry a streak over a metre sideways.** On `panel 1200 700 detail 1`,
   with `weld 0 40 1200 240`, `leak g 100 15 10 pour` and `years 20 dry`, the leak's mask follows the
   weld to the far side. NOTES.md says only that water "spills over a ledge after 3 to 11 cm". It does,
   but some then clings underneath, with no limit. That looks deliberate, but no page tells a painter.
2. **A slip in a `plate` line becomes lettering, without a word.** `plate 50 50 90 40 PUMP 2` gives two
   lines, and in `plate 50 50 90 40 5 "A"` the extra number is the first line. README.md shows lettering
   only in quotes. Should a word without them be a mistake?
3. **`scrape on plates` leaves the paint on a plate's letters and border.** It takes `scrape on letters`
   as well to strip a name plate, which README.md doesn't say.
4. **The limit on pixels doesn't bound memory.** 16 million pixels take 1.8 GB with one coat, and 5.3 GB
   with twenty. A description has no limit on its size either: given `/dev/zero`, the run ended only
   by being killed.

### What was tried, and held

Each of the first four was tried on 300 random panels, with every fitting, at details from 0.25 to 3.

- Without leaks or scrapes, the names, their order and the bytes were those of a build of f2242f3,
  from before there were any (rule 10).
- With them, they were those of a build of 5538e9b, from before `--only`, run on one core (rule 12).
- A leak that was added anywhere in the history changed no file before its first year, no other
  leak's mask, and no water outside its own mask (rule 9). Stopped at once, it changed no other file.
- Splitting each spell into single years, and adding to the history's end, changed no earlier file.
- 600 painted and scraped patches, from 1 to 70 mm, kept within a quarter of their size.
- Each climate gave more rust, stain and grime than the one before, and each flow more water.
- Seams in both directions, welds and seams joined end to end, a fitting listed twice, a 160 mm rivet,
  a 130 mm bolt, and tall and tiny plates all looked believable.
- Names of 200 characters, folders and files with names that aren't UTF-8, `--out .`, a file as the
  folder, and Unicode line breaks and spaces in a description were each handled or plainly refused.
