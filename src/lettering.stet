// A foundry's block capitals, drawn as strokes on a grid that's 4 wide and 6 tall.
import shading { Vec2, saturate, vec2 }

pub data Stroke { from: Vec2, to: Vec2 }

const letter_height: F32 = 6
const advance: F32 = 6.2
const line_pitch: F32 = 9.5
const stroke_radius: F32 = 0.72

// Each word is a path, and each pair of digits is the x and y of a point on it.
table paths(letter: Char) -> Str? {
  'A'  => "062046 1434"
  'B'  => "06003041423303 3344453606"
  'C'  => "4130100105163645"
  'D'  => "00304145360600"
  'E'  => "40000646 0333"
  'F'  => "400006 0333"
  'G'  => "41301001051636454323"
  'H'  => "0006 4046 0343"
  'I'  => "1030 2026 1636"
  'J'  => "4045361605"
  'K'  => "0006 4004 2246"
  'L'  => "000646"
  'M'  => "0600234046"
  'N'  => "06004640"
  'O'  => "103041453616050110"
  'P'  => "06003041423303"
  'Q'  => "103041453616050110 2446"
  'R'  => "06003041423303 2346"
  'S'  => "413010010213334445361605"
  'T'  => "0040 2026"
  'U'  => "000516364540"
  'V'  => "002640"
  'W'  => "0016223640"
  'X'  => "0046 4006"
  'Y'  => "002340 2326"
  'Z'  => "00400646"
  '0'  => "103041453616050110"
  '1'  => "112026 1636"
  '2'  => "0110304142050646"
  '3'  => "01103041423323 334445361605"
  '4'  => "36300444"
  '5'  => "400002324345361605"
  '6'  => "4130100105163645443303"
  '7'  => "004016"
  '8'  => "103041423313020110 1304051636454433"
  '9'  => "0516364541301001021343"
  ' '  => ""
  '.'  => "2626"
  ','  => "2617"
  ':'  => "2222 2525"
  '-'  => "1333"
  '+'  => "0343 2125"
  '/'  => "0640"
  '\'' => "2021"
  '!'  => "2023 2626"
  '('  => "30212536"
  ')'  => "10212516"
  '&'  => "46121120313204051626 2644"
  else => none
}

// Small letters are drawn as capitals.
pub fn can_draw(letter: Char) -> Bool { paths(letter.upper_ascii()) is not none }

// `top` and `left` are on the letters' grid, and `scale` takes that to millimetres.
pub type Lettering { rows: List<Row>, top: F32, scale: F32 }
data Row { left: F32, letters: List<List<Stroke>> }

// Sets centered lines of text as large as will fit in `room`, around the origin.
pub fn Lettering.new(lines: [Text], room: Vec2) -> Lettering {
  var rows = List<Row>(), widest: F32 = 0
  height = F32(lines.size - 1) * line_pitch + letter_height
  for row, line in lines {
    width = F32(line.char_count() - 1) * advance + 4
    widest = max(widest, width)
    var letters = List<List<Stroke>>()
    for column, letter in line.char_list() {
      corner = vec2(F32(column) * advance - width / 2, F32(row) * line_pitch - height / 2)
      letters.push(letter_strokes(letter, corner))
    }

    rows.push(Row { left: -width / 2, letters })
  }

  // A comma's tail hangs below the last line.
  var lowest = height / 2
  for stroke in all_strokes(rows) { lowest = max(lowest, max(stroke.from.y, stroke.to.y)) }

  scale = min(room.x / (widest + 2), room.y / (lowest * 2 + 2))
  Lettering { rows, top: -height / 2, scale }
}

fn all_strokes(rows: [Row]) -> List<Stroke> {
  rows.flat_map(row => row.letters.flat_map(strokes => copy strokes))
}

fn letter_strokes(letter: Char, corner: Vec2) -> List<Stroke> {
  outline = paths(letter.upper_ascii()) else panic("the letters were checked as they were read")
  var strokes = List<Stroke>()
  for path in outline.words() {
    points = List.filled_by(path.size / 2, i => {
      corner + vec2(F32(path[2 * i] - '0'), F32(path[2 * i + 1] - '0'))
    })

    for i in 1..points.size { strokes.push(Stroke { from: points[i - 1], to: points[i] }) }
  }

  strokes
}

// How far a point is inside the nearest stroke, which is 0 outside them all.
pub fn Lettering.depth(self, point: Vec2) -> F32 {
  // Each letter has a cell to itself, which starts in the gaps above it and to its left.
  on_grid = point / @scale
  row = @rows.get(((on_grid.y - @top + 1.25) / line_pitch).floor().to_int_clamped()) else return 0
  column = ((on_grid.x - row.left + 1.1) / advance).floor().to_int_clamped()
  strokes = row.letters.get(column) else return 0
  @depth_in(strokes, point)
}

fn Lettering.depth_in(self, strokes: [Stroke], point: Vec2) -> F32 {
  radius = stroke_radius * @scale
  var nearest = radius * radius
  for stroke in strokes {
    nearest = min(nearest, stroke.scaled(@scale).squared_distance(point))
  }

  if nearest < radius * radius { radius - nearest.sqrt() } else { 0 }
}

fn Stroke.scaled(self, scale: F32) -> Stroke { Stroke { from: @from * scale, to: @to * scale } }

fn Stroke.squared_distance(self, point: Vec2) -> F32 {
  span = @to - @from
  along = if @to == @from { 0 } else { saturate((point - @from).dot(span) / span.length_squared()) }
  (point - @from - span * along).length_squared()
}

test "every letter stays inside its room" {
  letter = Char(u8(each(32..127)))
  if not can_draw(letter) { return }
  lettering = Lettering.new(["{letter}{letter}", "{letter}"], vec2(40, 30))
  for stroke in all_strokes(lettering.rows).map(stroke => stroke.scaled(lettering.scale)) {
    for end in [stroke.from, stroke.to] { expect end.x.abs() <= 20 and end.y.abs() <= 15 }
  }
}

test "looking in one cell gives the same depth as looking at every stroke" {
  letter = Char(u8(each(32..97)))
  if not can_draw(letter) { return }
  lettering = Lettering.new(["{letter}W{letter}", "", "{letter}{letter}"], vec2(40, 50))
  strokes = all_strokes(lettering.rows)
  for k in 0..90 * 110 {
    point = vec2(F32(k % 90 - 45), F32(k / 90 - 55)) / 2
    expect lettering.depth(point) == lettering.depth_in(strokes, point)
  }
}

test "a T has a bar and a stem, and nothing beside the stem" {
  lettering = Lettering.new(["t"], vec2(60, 80))
  expect lettering.depth(vec2(-15, -30)) > 0 and lettering.depth(vec2(0, 20)) > 0
  expect lettering.depth(vec2(-15, 20)) == 0
}
