// Why rust that creeps a pixel at a time stays linked to where it began.
part of rust

// More rust, or more steps, can't break a chain.
proof fn chain_lasts(
  before: [Depth],
  after: [Depth],
  sources: [Bool],
  frame: Frame,
  x: Int,
  y: Int,
  steps: Int,
  more_steps: Int,
) {
  require before.size == frame.pixel_count(), after.size == before.size, steps <= more_steps
  require every i in 0..before.size { after[i] >= before[i] }
  decreases steps

  claim if leads_to_source(before, sources, frame, x, y, steps) {
    leads_to_source(after, sources, frame, x, y, more_steps)
  }

  if steps > 0 {
    chain_lasts(before, after, sources, frame, x - 1, y, steps - 1, more_steps - 1)
    chain_lasts(before, after, sources, frame, x + 1, y, steps - 1, more_steps - 1)
    chain_lasts(before, after, sources, frame, x, y - 1, steps - 1, more_steps - 1)
    chain_lasts(before, after, sources, frame, x, y + 1, steps - 1, more_steps - 1)
  }
}

// A pass of `creep` makes a chain at most one step longer.
pub proof fn creep_adds_a_step(
  before: [Depth],
  after: [Depth],
  sources: [Bool],
  frame: Frame,
  steps: Int,
) {
  require before.size == frame.pixel_count(), after.size == before.size, steps >= 0
  require has_spread_from(before, sources, frame, steps)
  require every i in 0..before.size {
    if after[i] != before[i] { before[i] == 0 and touches_rust(before, frame, i) }
  }

  claim has_spread_from(after, sources, frame, steps + 1)

  prove every i in 0..after.size {
    if after[i] > 0 {
      leads_to_source(after, sources, frame, i / frame.height, i % frame.height, steps + 1)
    }
  } by {
    spec x = i / frame.height
    spec y = i % frame.height
    rust_keeps_its_chain(before, after, sources, frame, x - 1, y, steps)
    rust_keeps_its_chain(before, after, sources, frame, x + 1, y, steps)
    rust_keeps_its_chain(before, after, sources, frame, x, y - 1, steps)
    rust_keeps_its_chain(before, after, sources, frame, x, y + 1, steps)
  }
}

// The same for any rusty pixel, named by its place instead of its index.
proof fn rust_keeps_its_chain(
  before: [Depth],
  after: [Depth],
  sources: [Bool],
  frame: Frame,
  x: Int,
  y: Int,
  steps: Int,
) {
  require before.size == frame.pixel_count(), after.size == before.size
  require every i in 0..before.size { after[i] >= before[i] }
  require has_spread_from(before, sources, frame, steps)
  claim if is_rusty(before, frame, x, y) { leads_to_source(after, sources, frame, x, y, steps) }

  if is_rusty(before, frame, x, y) {
    chain_lasts(before, after, sources, frame, x, y, steps, steps)
  }
}
