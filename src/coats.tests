fn painted(grips: [u32]) -> Coats {
  var coats = Coats.bare()
  for coat, grip in grips { coats.cover(Film { coat: u32(coat), grip }) }
  coats
}

test "wear takes the coats off one at a time, from the top" {
  var coats = painted([50, 30, 10])
  coats.wear(9)
  expect coats.top() == 2
  coats.wear(1)
  expect coats.top() == 1 and coats.has(0) and not coats.has(2)
  coats.wear(79)
  expect coats.top() == 0
  coats.wear(1)
  expect coats.is_bare()
}

test "a new coat goes on top of whatever is left" {
  var coats = painted([50, 30])
  coats.wear(30)
  coats.cover(Film { coat: 2, grip: 5 })
  expect coats.films.map(film => film.coat) == [0, 2]
}

test "wear adds up, however it's split" (grips: List<u8>, first: u8, second: u8) {
  var at_once = painted(grips.map(grip => u32(grip)))
  var in_turn = copy at_once
  at_once.wear(u32(first) + u32(second))
  in_turn.wear(first)
  in_turn.wear(second)
  expect at_once.films == in_turn.films
}
