# Notes

## Open questions about the spec

- **What is a layer?** Taken to be the steel, the rust, each coat, the stains and the grime. The
  water gets a mask too, so that a painter can see why a stain lies where it does.
- **Does rust that creeps under paint "begin" there?** Taken as no. It begins on wet, bare steel, and
  gets under a coat only from a pixel beside it that was rusty already.
- **What does an age show when the panel is repainted at that very age?** The fresh paint, just as
  age 0 shows the first coats. Ask for the year before to see what it covered.

## Rules that must always hold

1. Rust begins only where bare metal meets moisture. Under paint, it only creeps in from rust
   beside it.
2. A stain lies only where water has run, downstream of the rust that it came from.
3. Water runs down or sideways, never up, and never jumps.
4. Every pixel's coats stay in the order they were applied. Paint goes on top, and comes off the top.
5. Asking for an extra snapshot never changes any other picture or mask.
6. The masks describe the same panel as the picture.
7. A mistake in my description is pointed out by its line, and nothing is written.
