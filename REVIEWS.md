# Reviews

## 2027-01-07, of 1c2510f

One bug was found, in how far a leak runs. Everything here was seen in the built program.

### Bug: a leak near the side stops dead at a weld or a bolt

    panel 200 500
    weld 0 60 200 50
    paint cream #dddddd
    leak gland 20 20 10 drip
    years 30 dry

Run it with `--out out`, and look at `out/age-030-leak-1-gland.ppm`.

- **The right answer** is a streak at least 200 mm long, down to row 439 or lower. NOTES.md says that
  a leak's "one long trickle of each year follows the side, so that even a leak at the edge falls at
  least half of its flow's distance", and a drip's is 400 mm.
- **The program** exits with 0, and the mask is white only in rows 40 to 111. That's 36 mm, and in 30
  years no water gets below the weld. Without the weld, the streak is 389.5 mm long. With the leak at
  `40 20`, it's 386.5 mm.
- A bolt does it too. With `bolt 15 60 20` in the weld's place, and `leak gland 5 20 4 drip`, the
  streak is 35.5 mm long.

### For the owner to decide

These break no written rule, but could hurt a painter.

1. **A run that fails or is stopped can leave a new picture beside old masks.** Save a panel, change
   its seed, and make `age-003-rust.ppm` a symbolic link. The next run replaces that age's picture and
   steel mask, and then exits with 1 and "access is denied". The other masks still show the old panel.
   A folder of a mask's name does the same, and so does killing the run. Should names that can't be
   replaced be refused before anything is written?
2. **Two runs at once can mix their files, and both exit with 0.** README.md warns of this. It
   happened in two of three tries, with two seeds and seven ages.
3. **A mask that was touched up by hand is replaced without a word** by a run that saves its kind. A
   run that leaves it out refuses the folder instead.
4. **`--only picture` is refused after a change of seed,** if that age's masks are in the folder. This
   is the open question in NOTES.md. A change of just a coat's color is accepted.

### What was tried, and held

- About 2,400 random small panels, at details from 0.25 to 4, with every fitting, coats, scrapes and
  leaks. None crashed. `--only` with one age gave just the right names, in order, and the same bytes
  as a full run with more ages. The steel mask was white just where no coat's was. No leak rose above
  its mouth or fell too far.
- Odd lists for `--ages` and `--only`, and odd descriptions: empty, cut short, UTF-16, two panels in
  one file, stray quotes and `#`, and names such as `x-coat-y`. Each mistake in a line named that line.
- A description from a pipe or a link, a picture given as the description, a linked output folder,
  hard-linked masks, and a mask that was cut short. Nothing was written through a mask's link.
- Water went around bolts and rivets of 8 to 50 mm at five details. One panel at those details had
  much the same amounts of rust, stain and grime. Every letter, and both valves, looked right.
- 16 million pixels, with a `pour` 2 m wide and ten wet years, took 50 s and 2 GB for the picture.
