// A foundry's block capitals, drawn as strokes on a grid that's 4 wide and 6 tall.
import shading { Vec2, saturate, vec2 }

pub data Stroke { from: Vec2, to: Vec2 }

const letter_height: F32 = 6
const advance: F32 = 6.2
const line_pitch: F32 = 9.5

// Each word is a path, and each pair of digits is the x and y of a point on it.
table paths(letter: Char) -> Str? {
  'A'  => "062046 1434"
  'B'  => "06003041423303 3344453606"
  'C'  => "4130100105163645"
  'D'  => "00304145360600"
  'E'  => "40000646 0333"
  'F'  => "400006 0333"
  'G'  => "41301001051636454323"
  'H'  => "0006 4046 0343"
  'I'  => "1030 2026 1636"
  'J'  => "4045361605"
  'K'  => "0006 4004 2246"
  'L'  => "000646"
  'M'  => "0600234046"
  'N'  => "06004640"
  'O'  => "103041453616050110"
  'P'  => "06003041423303"
  'Q'  => "103041453616050110 2446"
  'R'  => "06003041423303 2346"
  'S'  => "413010010213334445361605"
  'T'  => "0040 2026"
  'U'  => "000516364540"
  'V'  => "002640"
  'W'  => "0016223640"
  'X'  => "0046 4006"
  'Y'  => "002340 2326"
  'Z'  => "00400646"
  '0'  => "103041453616050110"
  '1'  => "112026 1636"
  '2'  => "0110304142050646"
  '3'  => "01103041423323 334445361605"
  '4'  => "36300444"
  '5'  => "400002324345361605"
  '6'  => "4130100105163645443303"
  '7'  => "004016"
  '8'  => "103041423313020110 1304051636454433"
  '9'  => "0516364541301001021343"
  ' '  => ""
  '.'  => "2626"
  ','  => "2617"
  ':'  => "2222 2525"
  '-'  => "1333"
  '+'  => "0343 2125"
  '/'  => "0640"
  '\'' => "2021"
  '!'  => "2023 2626"
  '('  => "30212536"
  ')'  => "10212516"
  '&'  => "46121120313204051626 2644"
  else => none
}

// Small letters are drawn as capitals.
pub fn can_draw(letter: Char) -> Bool { paths(letter.upper_ascii()) is not none }

pub data Lettering { strokes: List<Stroke>, stroke_radius: F32 }

// Sets centered lines of text as large as will fit in `room`, around the origin.
pub fn Lettering.new(lines: [Text], room: Vec2) -> Lettering {
  var strokes = List<Stroke>(), widest: F32 = 0
  height = F32(lines.size - 1) * line_pitch + letter_height
  for row, line in lines {
    width = F32(line.char_count() - 1) * advance + 4
    widest = max(widest, width)
    for column, letter in line.char_list() {
      corner = vec2(F32(column) * advance - width / 2, F32(row) * line_pitch - height / 2)
      strokes.append(letter_strokes(letter, corner))
    }
  }

  // A comma's tail hangs below the last line.
  lowest = max(height / 2, strokes.map(stroke => max(stroke.from.y, stroke.to.y)).max() else 0)
  scale = min(room.x / (widest + 2), room.y / (lowest * 2 + 2))
  Lettering {
    strokes: strokes.map(stroke => Stroke { from: stroke.from * scale, to: stroke.to * scale }),
    stroke_radius: 0.72 * scale,
  }
}

fn letter_strokes(letter: Char, corner: Vec2) -> List<Stroke> {
  outline = paths(letter.upper_ascii()) else panic("the letters were checked as they were read")
  var strokes = List<Stroke>()
  for path in outline.words() {
    points = List.filled_by(path.size / 2, i => {
      corner + vec2(F32(path[2 * i] - '0'), F32(path[2 * i + 1] - '0'))
    })

    for i in 1..points.size { strokes.push(Stroke { from: points[i - 1], to: points[i] }) }
  }

  strokes
}

// How far a point is inside the nearest stroke, which is 0 outside them all.
pub fn Lettering.depth(self, point: Vec2) -> F32 {
  var nearest = @stroke_radius * @stroke_radius
  for stroke in @strokes { nearest = min(nearest, stroke.squared_distance(point)) }
  if nearest < @stroke_radius * @stroke_radius { @stroke_radius - nearest.sqrt() } else { 0 }
}

fn Stroke.squared_distance(self, point: Vec2) -> F32 {
  span = @to - @from
  along = if @to == @from { 0 } else { saturate((point - @from).dot(span) / span.length_squared()) }
  (point - @from - span * along).length_squared()
}

test "every letter stays inside its room" {
  letter = Char(u8(each(32..127)))
  if not can_draw(letter) { return }
  lettering = Lettering.new(["{letter}{letter}", "{letter}"], vec2(40, 30))
  for stroke in lettering.strokes {
    for end in [stroke.from, stroke.to] { expect end.x.abs() <= 20 and end.y.abs() <= 15 }
  }
}

test "a T has a bar and a stem, and nothing beside the stem" {
  lettering = Lettering.new(["t"], vec2(60, 80))
  expect lettering.depth(vec2(-15, -30)) > 0 and lettering.depth(vec2(0, 20)) > 0
  expect lettering.depth(vec2(-15, 20)) == 0
}
