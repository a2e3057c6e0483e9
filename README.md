# Fifty Years of Rust

Ages a painted metal panel, as a reference for scenic painters. Paint chips at edges, rain trickles
around bolts and seams, and rust creeps under the coats and stains whatever lies below.

    stet build
    tmp/main examples/valve.panel --out tmp/valve --ages 0,10,30,50

That takes about ten seconds. Without `--ages`, it saves the end of the history. It prints each
file's name, and exits with 2 for a mistake in the input, or 1 if it can't save.

Each age gets a lit picture, such as `age-050.ppm`, and a mask for each layer beside it:

| Mask | White means |
|-|-|
| `age-050-steel.ppm` | no paint is left, whether or not the steel has rusted |
| `age-050-rust.ppm` | deep rust, in the open or under paint |
| `age-050-coat-1-red-lead.ppm`, and so on | this coat is still there, even if later ones cover it |
| `age-050-stain.ppm` | a heavy rust stain |
| `age-050-grime.ppm` | heavy dirt |
| `age-050-water.ppm` | very wet in the year just past |

## Describing a panel

The panel comes first, then its fittings and shelters, and then its history in order. Lengths are in
millimetres. `X Y` is measured from the top left corner to a thing's center. examples/ has three.

    panel 300 200 seed 7
    seam 0 50 300 50
    rivets 6 14 row 25 30 275 30
    plate 150 115 150 60 "PUMP 2"
    paint primer #b8502c
    paint green #3c6b55
    years 20 wet
    paint cream #ddd3b8   # over the rust
    years 15 stormy

| Line | Meaning |
|-|-|
| `panel WIDTH HEIGHT [detail N] [seed N]` | `detail` is pixels per millimetre, from 0.25 to 4, or else 2. Another seed gives other chips |
| `bolt X Y SIZE`, `rivet X Y SIZE` | a hexagonal head on a washer, or a dome |
| `bolts COUNT SIZE row X Y X Y` | evenly spaced from the first to the last. `rivets` is the same |
| `bolts COUNT SIZE ring X Y DIAMETER` | evenly spaced around a circle |
| `flange X Y DIAMETER` | a raised disc |
| `plate X Y WIDTH HEIGHT ["LINE" ...]` | raised lettering, of `A-Z 0-9 . , : - + / ' ! ( ) &`. With none, it's a plain hatch |
| `seam X Y X Y` | overlapping sheets. Drawn left to right, the upper one is on top |
| `weld X Y X Y` | a weld bead |
| `shelter X Y WIDTH HEIGHT` | no rain lands here, though water can run in |
| `paint NAME #RRGGBB [on PART]` | a coat, on everything or on `sheet`, `bolts`, `flanges`, `plates`, `letters` or `patch X Y WIDTH HEIGHT` |
| `years COUNT CLIMATE` | `dry`, `mild`, `wet` or `stormy` years |

## What's proved, and what's tested

Proved:

- Corrosion starts on a sound pixel if, and only if, it's bare and wet. Rust creeps only to a damp
  pixel that touches a rusty one. Working out which pixels are wet is only tested.
- A trickle's route goes down or sideways, a pixel at a time.
- A trickle stains only pixels on its route, at or after one that had rust to give. That it does
  stain them, and is given the panel's own rust, is only tested.
- Every pixel's coats are in the order they were applied. Paint goes on top, and wears off the top.

Only tested: that an extra snapshot changes no other file, that the masks agree with the picture,
that water goes around bolts, that edges chip first, and that mistakes are explained. Indexes and
arithmetic that aren't proved safe are checked as the program runs. The look was judged by eye.
