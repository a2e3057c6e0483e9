# Fifty Years of Rust

This program ages a painted metal panel, as a reference for scenic painters. You describe the panel's
bolts, seams and coats of paint, and its years of weather. Paint then chips at edges, rain trickles
around the fittings, and rust creeps under the coats and stains whatever lies below. You get a lit
picture of each age that you ask for, and a mask of each layer, all as PPM files.

## Running it

From this folder, build the program and age one of the examples:

    stet build
    tmp/main examples/valve.panel --out tmp/valve --ages 0,10,30,50

That takes several seconds, and prints each file's name as it's saved. Open `tmp/valve/age-050.ppm` to
see the valve after fifty years. Without `--ages`, the program saves just the end of the history. It
exits with 2 for a mistake in the input, or with 1 if it can't save.

## Describing a panel

A description is a text file with one statement on each line. The panel comes first, then its fittings
and shelters, and then its history in order. Lengths are in millimetres. `X Y` is measured from the
top left corner to a thing's center. A `#` starts a comment if it begins a line or stands by itself.

    panel 300 200 seed 7
    seam 0 50 300 50
    rivets 6 14 row 25 30 275 30
    plate 150 115 150 60 "PUMP 2"
    paint primer #b8502c
    paint green #3c6b55
    years 20 wet
    paint cream #ddd3b8   # over the rust
    years 15 stormy

Save that as `pump.panel`, and run this to see it new, just repainted and at the end of its history:

    tmp/main pump.panel --out tmp/pump --ages 0,20,35

These are all of the statements. Square brackets mark what you can leave out.

| Line | Meaning |
|-|-|
| `panel WIDTH HEIGHT [detail N] [seed N]` | `detail` is pixels per millimetre, from 0.25 to 4, or else 2. Another seed gives other chips. Each is given at most once |
| `bolt X Y SIZE`, `rivet X Y SIZE` | a hexagonal head on a washer, or a dome |
| `bolts COUNT SIZE row X Y X Y` | evenly spaced from the first to the last. `rivets` is the same |
| `bolts COUNT SIZE ring X Y DIAMETER` | evenly spaced around a circle |
| `flange X Y DIAMETER` | a raised disc |
| `plate X Y WIDTH HEIGHT ["LINE" ...]` | raised lettering, of `A-Z 0-9 . , : - + / ' ! ( ) &`. Each line goes in double quotes, and anything else but a comment is a mistake. With none, it's a plain hatch |
| `seam X Y X Y` | overlapping sheets. Drawn left to right, the upper one is on top |
| `weld X Y X Y` | a weld bead |
| `shelter X Y WIDTH HEIGHT` | no rain lands here, though water can run in |
| `paint NAME #RRGGBB [on PART]` | a coat, on everything or on `sheet`, `bolts`, `flanges`, `plates`, `letters` or `patch X Y WIDTH HEIGHT` |
| `scrape [on PART]` | takes off every coat, with the stains and grime, everywhere or on any part that `paint` takes. Rust stays. The lower coats show as rims around a patch |
| `leak NAME X Y WIDTH FLOW` | water from a level mouth on the panel, in every later year, even under a shelter. It falls at most 100 mm for `weep`, 400 for `drip` and 1,500 for `pour`, and each year some falls at least half as far, or to the bottom. Each leak needs its own name |
| `stop NAME` | that leak, which has to be running, runs in no later year. Its mask and its rust remain |
| `years COUNT CLIMATE` | `dry`, `mild`, `wet` or `stormy` years. A dry one has no rain |

For both paint and scrapes, `plates` leaves out a plate's lettering and its border, and `letters` is
both of those. So to strip a name plate, write `scrape on plates` and `scrape on letters`.

Coats and scrapes of one age act in the order they're listed, and that age's files show the result.
Either is a mistake on `bolts`, `flanges`, `plates` or `letters` if the description lists no such
part. One that's hidden, tiny or off the panel still counts, and a patch may be off the panel too.

There are four longer descriptions in examples/. One of them, indoor-valve.panel, shows how to place a
streak: scrape a patch, and put a leak at its top.

## The files that you get

Each age gets a lit picture, such as `age-050.ppm`, and a mask for each layer beside it:

| Mask | White means |
|-|-|
| `age-050-steel.ppm` | no paint is left, whether or not the steel has rusted |
| `age-050-rust.ppm` | deep rust, in the open or under paint |
| `age-050-coat-1-red-lead.ppm`, and so on | this coat is still there, even if later ones cover it |
| `age-050-stain.ppm` | a heavy rust stain |
| `age-050-grime.ppm` | heavy dirt |
| `age-050-water.ppm` | very wet in the year just past |
| `age-050-leak-1-gland.ppm`, and so on | this leak's water has run here, in any year so far |

To save just some of these, list their kinds after `--only`:

    tmp/main examples/valve.panel --out tmp/valve --ages 0,10,30,50 --only picture
    tmp/main examples/valve.panel --out tmp/valve --ages 30 --only rust,coats

The kinds are `picture`, `steel`, `rust`, `coats`, `stain`, `grime`, `water` and `leaks`, in small
letters. `coats` is every coat's mask, and `leaks` is every leak's. The files have their usual names,
bytes and order, and a second `--only` adds to the first. A kind that an age doesn't have gives no
file there. An unknown or empty kind is a mistake, which comes after any in the description or the ages.

## Saving to a folder that has files

Files of the same names are replaced, and no file is ever deleted. So that you never end up with a mix
of two panels, a folder is refused for any of three reasons.

- **It has a stale mask.** That's a name such as `age-050-coat-*.ppm` or `age-050-leak-*.ppm`, for an
  age that you ask for, when the age has no such mask.
- **A file that `--only` leaves out doesn't match.** A new file is never saved beside a picture or a
  mask of the same age that isn't, byte for byte, what this description gives. You can still add masks
  to the same panel's pictures. To compare such files, the run goes through the history an extra time,
  which can take as long again.
- **A file that would be saved can't be replaced.** Its name is a symbolic link, a folder or anything
  else but a plain file that you may write. Nothing is ever written through such a link. The output
  folder itself may be a link, and a hard-linked file is replaced like any other.

Each such file is then named on standard error, nothing is written for any age, and the exit code is 1.
Move those files, or choose another folder. Other ages and other files don't matter, and mistakes in
the description, the ages or the kinds are reported first.

## Limits

- A picture has at most 16 million pixels. Memory grows with the coats too, so a picture of that size
  takes about 2 GB with one coat, and 5 GB with twenty.
- Water can cling under a sloping weld or seam for over a metre, and carry a streak that far sideways.
- Save to a folder one run at a time, since two runs at once can mix their files. No check of the
  folder sees what changes there in the meantime.
- A run that's killed, or whose disk fills up or fails while it's saving, can leave a new picture
  beside old masks.

## What's proved, and what's tested

The rules below are proved, for every panel and every year, apart from what's marked as only tested.
That the description and the options are read correctly is only tested, and so is the drawing of the
pictures and masks. Nor is it proved that the program can't crash.

### How a panel ages

- **Rust.** A new panel has none, and it never goes away. Steel that's bare and wet always rusts, and
  nothing rusts on a dry pixel. Any other new rust has crept from such steel or from older rust,
  without a gap, and no farther than a year's limit.
  *Only tested:* that the limit is 1.5 mm, rounded up to whole pixels, and that rust does creep and
  lift the paint.
- **Water.** A trickle goes down or sideways, a pixel at a time, and stays inside the panel. Every
  pixel that it crosses is wet. A dry year wets nothing outside the masks of the leaks that are running.
  *Only tested:* where trickles start, how they get around bolts and ledges, that a shelter keeps rain
  off, which climate each year has, and how wet that is.
- **Leaks.** A leak's water is never above its mouth. Its mask starts black, never shrinks, and grows
  only where water ran in a year when the leak was running. Its trickles follow the rules for water
  and stains. In each year that it runs, one of them falls at least half of its flow's distance, or
  to the panel's bottom, whatever is in its way.
  *Only tested:* where the mouth is, that all of it is wet, which years the leak runs in, that adding
  it moves no other water, how the half distance is worked out, and that no water falls beyond its
  flow's distance.
- **Stains.** A stain grows only where that year's water ran, on rust or after crossing it. So no stain
  is ever above all of the rust. A stain that isn't growing fades a little each year, unless it's
  scraped off or painted over. Paint that flakes off takes its stains and grime with it, and fresh
  paint has neither.
  *Only tested:* that water does leave stains, and that grime gathers where it's wet.
- **Bleeding.** The picture also tints paint that has rust right under it. That tint isn't in the stain
  mask, and the rules for stains don't cover it. All that's proved is the count that it goes by: each
  pixel's wet years since it was last painted.
  *Only tested:* that the tint builds up over eight such years, and never shows on paint that has
  stayed dry.
- **Coats.** Every pixel's coats are in the order they were applied. Paint goes on top, and wears off
  the top. Each coat goes on at its age, and those of one age in the order they're listed.
  *Only tested:* which pixels a coat covers, and that it chips, edges first.
- **Scrapes.** A scrape takes coats off the top, and changes no rust. A pixel that loses a coat loses
  its stains and grime too. Scraping the whole panel or a part leaves all of it bare and clean, and
  touches nothing else. At an age with no scrape, only wear takes paint off.
  *Only tested:* which pixels belong to each part, a scraped patch's outline and rims, and that each
  scrape is done at its age and in its turn among the coats.

To check the drawing, tests take the rust, the stains and the grime out of a weathered panel in turn,
and see that its picture changes where that layer's mask says. They also check the coats' masks
against the picture's colors. Checksums of a few panels catch a change in their files' bytes. The look
was judged by eye.

### What a run saves

- **Snapshots.** An extra snapshot never alters the history. Every file is the picture or a mask of
  the panel at an age that was asked for, and that panel depends on the description and the age alone.
  The coats and leaks that its masks are named after are just the ones that the panel has had.
- **Kinds.** Only files of the chosen kinds are saved, and the choice changes no file's name or bytes.
  *Only tested:* which files are of which kind, and that a run without `--only` chooses every kind.
- **Nothing is skipped.** Once saving has begun, it goes through every age and every file of the
  chosen kinds, unless it fails.
  *Only tested:* which files an age has, and that a run which exits with 0 has really written them all
  to your folder, under the right names and in order.
- **Mistakes.** If the description, the ages or the kinds are refused, nothing has been written.
  *Only tested:* finding the mistakes, and naming their lines.
- **Old masks.** Before anything is saved, the folder is searched for masks of coats or leaks that an
  age doesn't have, at every age that was asked for. If one is found, nothing is written. No run
  deletes a file, though it replaces those of the same names.
  *Only tested:* that the search finds them all, and names them.
- **Files that `--only` leaves out.** Before anything is saved, those that are found are compared with
  what the description gives, at each age that gets a new file. If one differs, nothing is written.
  *Only tested:* that the right files are found and read, and that matching ones are accepted.
- **Names that can't be replaced.** Before anything is saved, the files' names are listed and each is
  looked up. If one is found that can't be replaced, nothing is written.
  *Only tested:* that the list has just the names that the run would save, that links, folders, pipes
  and write-protected files are told from plain files, and that nothing is written through a link.
