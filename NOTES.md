# Notes

## Open questions about the spec

None.

## Rules that must always hold

1. Rust begins only where bare metal meets moisture. Under paint, it only creeps in from rust
   beside it.
2. A stain lies only where rain or a leak's water has run, downstream of the rust that it came from.
3. Water runs down or sideways, never up, and never jumps. A leak's water is never above its mouth.
   Each year, some of a running leak's water falls at least half of its flow's distance, or to the
   panel's bottom, whatever lies in its way.
4. Every pixel's coats stay in the order they were applied. Paint goes on top, and comes off the top.
5. A file is the same, byte for byte, whichever other ages are asked for, and with or without `--only`.
6. After a run succeeds, every mask of an age that it saved describes that age's picture, so long as
   runs save to a folder one at a time. So `--only` never saves a file beside one of the same age
   that it leaves out and that doesn't match the description, byte for byte. That folder is refused.
7. A mistake in my description is pointed out by its line.
8. A refused run writes nothing, and no run deletes a file of mine or writes through a link that has
   one of its files' names.
9. Adding a leak never moves the rain or another leak's water, and changes no picture or other mask
   until its first year has passed.

## Other rules

### Descriptions

- A description is UTF-8 text. A line ends with LF, CR LF or a lone CR, and each counts as one line
  in every message.
- Lengths go up to 100 m, a `years` line up to 1,000, and a row or ring from 2 to 10,000 fasteners.
  A coat's or a leak's name has at most 200 characters, to fit in a file's name.
- A picture's width and height are rounded to the nearest pixel, and are at least 1. Another detail
  gives a similar panel, but not the same pixels.
- Each bolt, rivet, flange or plate sits on the fittings of earlier lines, and may hang off the panel.
  But the fasteners of one row or ring never sit on one another. Where two overlap, the higher surface
  shows, so on a flat sheet they all stand equally high.
- A plate's lines read from top to bottom, as they're listed, and small letters become capitals.
- `on bolts` includes rivets. `on letters` needs a plate with lettering, and a blank line, `""`,
  counts, since it gives the plate a border. A missing part is reported only if the description has
  no other mistake.

### Paint and weather

- A patch has ragged edges, which stray by at most a quarter of its width or height. A scraped
  patch's rims stay within that too.
- Paint chips and fades in a dry year too. Even a covered coat fades, so primer that has just been
  uncovered looks as chalky as if it had been in the sun all along.
- Rust goes on deepening under a new coat.
- Water spills over a ledge after 3 to 11 cm, so it may cross a very large bolt too.
- A scrape leaves the water mask and the leaks' masks alone, since they show where water has been.

### Leaks

- A leak has to be on the panel as its line gives it, before that's rounded to pixels. Its mouth is
  the pixel at `X Y`, and those in its row whose middles are within the width.
- A leak's trickles go by its name and the seed, and not by its number. Renaming it gives another
  streak, and changes nothing else's water. Names that differ only by capitals are different.
- A leak's fall is counted in whole rows, starting with its mouth's. At the usual detail, a drip from
  row 40 has to reach row 439. The streak is longest near the middle of the mouth, and most of its
  water falls well short of the limit.
- A leak's water can run off the panel's side, as rain does. In a year when none of it would fall far
  enough, one more trickle follows the side, and spills over any fitting that's there. So below that
  fitting, the streak may be just a thin line near the side.

### Ages and folders

- Ages are whole years, up to the end of the history. An age that's given twice is saved once,
  and a second `--ages` adds to the first.
- A coat or a leak has no mask at ages before its line. A leak that's stopped at the age of its line
  never runs, so its mask stays black.
- A link or a folder with a stale mask's name counts as one, whatever the kinds. A file that `--only`
  leaves out doesn't match if it can't be read, or if it has been touched up by hand.
- A refused folder's files are all named in one run: stale masks first, then files that don't match,
  and then names that can't be replaced.
- An output folder that can't be listed is refused, with exit 1. A run with nothing to save still
  makes its folder.
