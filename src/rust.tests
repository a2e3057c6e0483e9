import ./coats { Film }

fn painted() -> Coats {
  var coats = Coats.bare()
  coats.cover(Film { coat: 0, grip: 1 })
  coats
}

test "rust begins on wet, bare steel, and deepens more slowly under paint" {
  var rust = Rust { depths: [0, 0, 0, 10, 10, max_depth] }
  bare = Coats.bare()
  rust.corrode([bare, bare, painted(), painted(), bare, bare], [100, 0, 100, 100, 0, 100])
  expect rust.depths == [100, 0, 0, 60, 10, max_depth]
}

test "rust creeps one pixel at a time, and not around the border or onto dry steel" {
  frame = Frame { width: 3, height: 3, pixels_per_mm: 1 }
  var rust = Rust { depths: [0, 0, 0, 9, 0, 0, 0, 0, 0] }
  rust.creep(frame, [1, 1, 1, 1, 1, 1, 0, 1, 1], _ => true)
  expect rust.depths == [1, 0, 0, 9, 1, 0, 0, 0, 0]
}
