import ./frame { Spot }
import ./reading { read_description }

// The panel at the end of its history.
fn aged(text: Str) -> Panel {
  description = read_description(text)
  var panel = Panel.new(description)
  while panel.age < description.last_age() { panel.pass_year(description) }
  panel
}

fn Panel.coats_at(self, x: Int, y: Int) -> List<CoatNumber> {
  @pixels[@frame.index(Spot { x, y })].films.map(film => film.coat)
}

test "a coat can go on one kind of part, or on a patch" {
  panel = aged("""
    panel 100 100 detail 1
    plate 50 25 90 40 I
    bolt 20 75 10
    paint all #111111
    paint plate #222222 on plates
    paint letter #333333 on letters
    paint patch #444444 on patch 20 75 30 30
    paint bolt #555555 on bolts
    """)
  expect panel.coats_at(80, 75) == [0]
  expect panel.coats_at(30, 25) == [0, 1]
  expect panel.coats_at(50, 25) == [0, 2]
  expect panel.coats_at(20, 65) == [0, 3]
  expect panel.coats_at(20, 75) == [0, 3, 4]
}
