// Reads a tree's SVG paths as a player does, by what touches what and not by whose path it is.

pub data Point { x: Int, y: Int }

// A hop is a half circle above its two ends. Any other stroke is level or upright.
pub data Stroke { from: Point, to: Point, is_hop: Bool = false }

pub fn strokes(path: Str) -> List<Stroke> {
  var spaced: Text = path
  for letter in ["M", "H", "V", "A"] { spaced = spaced.replace(letter, ";{letter} ") }

  var found = List<Stroke>(), pen = Point { x: 0, y: 0 }
  for command in spaced.split(';').list()[1..] {
    numbers = command.words().list()[1..].map(it => it.to_int() else panic("{it} isn't a number"))
    to = match (command[0], numbers[..]) {
      ('M', [x, y]) => Point { x, y }
      ('H', [x]) => Point { ..pen, x }
      ('V', [y]) => Point { ..pen, y }
      ('A', [r, _, 0, 0, 1, x, y]) if x == pen.x + 2 * r and y == pen.y => Point { x, y }
      else => panic("can't read {command}")
    }

    if command[0] != 'M' {
      found.push(Stroke { from: pen, to, is_hop: command[0] == 'A' })
    }

    pen = to
  }

  found
}

pub fn Stroke.meets(self, other: Stroke) -> Bool {
  [@from, @to].any(end => end == other.from or end == other.to)
}

pub data Area { left: Int, top: Int, right: Int, bottom: Int }

pub fn Stroke.area(self) -> Area {
  rise = if @is_hop { (@to.x - @from.x) / 2 } else { 0 }
  Area {
    left: min(@from.x, @to.x),
    top: min(@from.y, @to.y) - rise,
    right: max(@from.x, @to.x),
    bottom: max(@from.y, @to.y),
  }
}

// The wider of the gaps across and down. It's 0 if they touch, and less if they overlap.
pub fn Area.gap(self, other: Area) -> Int {
  max(max(other.left - @right, @left - other.right), max(other.top - @bottom, @top - other.bottom))
}

// On a phone, a large tree's lines run together if they're any closer than this.
const plain_gap = 10

// A hop goes on at its own two ends, and passes whatever is under it.
fn look_joined(a: Stroke, b: Stroke) -> Bool {
  if a.is_hop or b.is_hop { return a.meets(b) }

  a.area().gap(b.area()) < plain_gap
}

// Sorts strokes into the groups that look like one line.
pub fn bundles(all: [Stroke]) -> List<List<Stroke>> {
  var found = List<List<Stroke>>()
  for stroke in all {
    joined = found.filter(bundle => bundle.any(it => look_joined(it, stroke)))
    found.retain(bundle => not joined.has(bundle))
    found.push(joined.flat_map(bundle => bundle) + [stroke])
  }

  found
}

test "a plain crossing or a near miss reads as one line, and a hop as two" {
  expect bundles(strokes("M-60 0H60M0 -40V40")).size == 1
  expect bundles(strokes("M-60 0H60M67 -40V40")).size == 1
  expect bundles(strokes("M-60 0H-11A11 11 0 0 1 11 0H60M0 -40V40")).map(it => it.size) == [3, 1]
}
