# Notes

## Open questions about the spec

None.

## Rules that must always hold

1. Rust begins only where bare metal meets moisture. Under paint, it only creeps in from rust
   beside it.
2. A stain lies only where rain or a leak's water has run, downstream of the rust that it came from.
3. Water runs down or sideways, never up, and never jumps. A leak's water is never above its mouth.
   Each year, some of a running leak's water falls at least half of its flow's distance, or to the
   panel's bottom, whatever lies in its way.
4. Every pixel's coats stay in the order they were applied. Paint goes on top, and comes off the top.
5. Asking for an extra snapshot never changes any other picture or mask.
6. After a run succeeds, every mask of an age that it saved describes that age's picture, so long as
   runs save to a folder one at a time.
7. A mistake in my description is pointed out by its line.
8. A refused run writes nothing, and no run deletes a file of mine or writes through a link that has
   one of its files' names.
9. Adding a leak never moves the rain or another leak's water, and changes no picture or other mask
   until its first year has passed.
10. A description without `leak`, `stop` or `scrape` lines gives the same files as it did before
    there were such lines, byte for byte, unless it has lettering without quotes, which is refused.
11. Each file that's saved with `--only` is the same, byte for byte, as it would be without it.
12. A run without `--only` does just what it did before there was such an option, except that it
    refuses lettering without quotes and names that can't be replaced, and that a leak's streak gets
    its extra trickle in a year when it would fall short of rule 3.
13. `--only` never saves a file beside one of the same age that it leaves out and that doesn't match
    the description, byte for byte. That folder is refused.

## Other rules

- The layers are the steel, the rust, each coat, the stains and the grime. The water gets a mask too,
  so that a painter can see why a stain lies where it does.
- Rust that creeps under paint doesn't "begin" there. It gets under a coat only from a pixel beside it
  that was rusty already.
- An age at which the panel is repainted shows the fresh paint, just as age 0 shows the first coats.
  Ask for the year before to see what it covered.
- A covered coat fades too, so primer that has just been uncovered looks as chalky as if it had been
  in the sun all along.
- Ages are whole years, up to the end of the history. An age that's given twice is saved once,
  and a second `--ages` adds to the first.
- A picture has at most 16 million pixels, to keep memory to a few gigabytes. Lengths go up to 100 m,
  a `years` line up to 1,000, and a row or ring from 2 to 10,000 fasteners.
- A description is UTF-8 text. A line ends with LF, CR LF or a lone CR, and each counts as one line
  in every message.
- A coat's or a leak's name has at most 200 characters, to fit in a file's name.
- A picture's width and height are rounded to the nearest pixel, and are at least 1.
- The detail is part of the description. Changing it gives a similar panel, but not the same pixels.
- Each bolt, rivet, flange or plate sits on the fittings of earlier lines, and may hang off the panel.
- The fasteners of one row or ring never sit on one another. Where two overlap, the higher surface
  shows, so on a flat sheet they all stand equally high.
- `on bolts` includes rivets. Small letters become capitals.
- A coat or a scrape `on letters` needs a plate with lettering. A blank line, `""`, counts, since it
  gives the plate a border.
- A coat or a scrape on a missing part is reported only if the description has no other mistake.
- A plate's lines read from top to bottom, as they're listed.
- A patch has ragged edges, which stray by at most a quarter of its width or height. A scraped
  patch's rims stay within that too, and have no stains or grime.
- A dry year has no rain, so paint chips and fades, but nothing rusts except where a leak runs.
- Repainting hides stains and grime, but doesn't remove rust, which goes on under the new coat.
- Rust bleeds through the paint above it over eight damp years, counted from the last repainting. That
  shows in the rust mask, and not in the stain mask.
- When paint flakes off, its stains and grime go with it. Stains also fade a little each year,
  until nothing is left.
- Rust creeps at most 1.5 mm in a year, rounded up to whole pixels.
- Water spills over a ledge after 3 to 11 cm, so it may cross a very large bolt too.
- A coat has no mask at ages before it was applied.
- A link or a folder with a stale mask's name counts as one. An output folder that can't be listed is
  refused, with exit 1.
- A pipe, a device or a write-protected file with the name of a file that the run would save is
  refused as a link or a folder is, since it too would stop the run partway.
- A refused folder's files are all named in one run: stale masks first, then files that don't match,
  and then names that can't be replaced.
- A file that `--only` leaves out has to match, even if it's a mask that you've touched up by hand. One
  that can't be read, such as a folder of that name, doesn't match.
- At an age where `--only` saves nothing, no files are compared. A mask of a coat or a leak that the
  age doesn't have is still refused, at every age that's asked for, whatever the kinds.
- A mistake in `--only` comes before a refused folder. A run with nothing to save still makes its folder.
- A scrape leaves the water mask and the leaks' masks alone, since they show where water has been.
- A leak has to be on the panel as its line gives it, before that's rounded to pixels.
- A leak's mouth is the pixel at `X Y`, and those in its row whose middles are within the width.
- A leak's trickles go by its name and the seed, and not by its number. Renaming it gives another
  streak, and changes nothing else's water. Names that differ only by capitals are different.
- A leak that's stopped at the age of its line never runs, and has a black mask.
- A leak's water can run off the panel's side, as rain does. In a year when none of it would fall far
  enough, one more trickle follows the side, and spills over any fitting that's there. So below that
  fitting, the streak may be just a thin line near the side.
- A leak's fall is counted in whole rows, starting with its mouth's. At the usual detail, a drip from
  row 40 has to reach row 439.
- A leak's streak is longest near the middle of its mouth, and most of its water falls well short of
  the limit.
