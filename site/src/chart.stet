// Draws a family tree.
import ./bust { Bust }
import ./family { Family, Household, Id, Person, you }
import ./labels { labels }
import ./layout { Branch, Layout, lay_out }
import ./lettering { in_two_lines, size_to_fit }
import ./looks { Look, family_looks }
import ./phrases { signed }
import ./plan { Mark, Prospect }

const column_width = 60
const row_height = 146
const radius = 34

// How far below the middle of a face its labels end.
const label_depth = 86

// How far above the middle of a face the lowest lane runs, and how far apart the lanes are.
const lane_rise = 47
const lane_spacing = 22

const hop_radius = 11

// The room above a row's top lane for a hop, for a stem to step aside, or as the picture's margin.
const headroom = 14

// While a card is in hand, `marks` has an entry for each person, and they can be chosen. That's to
// go home if `asks_who_goes`. `on.point` hears who is under the pointer or has the focus.
// `on.hit` hears whom a pointer comes down on or clicks, and `on.key` who gets Enter or Space.
pub view Chart(
  tree: Family,
  title: Str,
  own_label: Str,
  marks: [Mark] = [],
  asks_who_goes: Bool = false,
  on.hit: Id,
  on.key: Id,
  on.point: Id?,
) {
  live grid = lay_out(tree)
  live names = labels(tree, own_label: own_label)
  live looks = family_looks(tree)

  (width, height) = picture_size(@grid)

  <svg
    class="chart"
    class.asks-who-goes={asks_who_goes}
    viewBox="{-width / 2} {-height / 2} {width} {height}"
    role="group"
    aria-label={title}
  >
    // A browser that darkens the album leaves a drawing's ink alone, so the tree has its own paper.
    <rect class="backing" x={-width / 2} y={-height / 2} width={width} height={height} rx="10"/>
    <clipPath id="oval"><circle r={radius}/></clipPath>
    for branch in @grid.branches { <path class="descent" d={descent(branch, @grid)}/> }
    for at, household in tree.households key at {
      if household.parents.size == 2 { <Marriage household={household} grid={@grid}/> }
    }
    // A name is the key, since ids change when someone goes home.
    for id, person in tree.people key person.name {
      (x, y) = center(id, @grid)
      mark: read Mark? = marks.get(id)
      <g
        class="person"
        class.founder={id == you}
        class.open={mark is some(:open(_))}
        class.closed={mark is some(:closed | :going)}
        class.going={mark is some(:going)}
        style.transform="translate({x}px, {y}px)"
        role={if mark is none { "img" } else { "button" }}
        tabindex={if mark is none { none } else { some(0) }}
        aria-label="{person.caption()}, {@names[id]}"
        aria-description={if mark is some(:going) { some("Going home") } else { none }}
        on.pointerdown={on.hit(id)}
        on.click={on.hit(id)}
        on.keydown.enter.prevent={on.key(id)}
        on.keydown.space.prevent={on.key(id)}
        on.pointerenter={on.point(id)}
        on.pointerleave={on.point(none)}
        on.focus={on.point(id)}
        on.blur={on.point(none)}
      >
        <rect class="target" x="-52" y="-44" width="104" height="124"/>
        <Portrait person={person} look={@looks[id]} label={@names[id]}/>
        match mark {
          some(:open(prospect)) => {
            <Halo is_square={asks_who_goes}/>
            <Badges prospect={prospect}/>
          }
          some(:going) => <Ribbon/>
          else => {}
        }
      </g>
    }
  </svg>
}

view Portrait(person: Person, look: Look, label: Str) {
  live lines = in_two_lines(label, 17)
  live caption = person.caption()

  <g class="portrait">
    <circle class="mat" r={radius}/>
    <g clip-path="url(#oval)"><g transform="translate(0 -1) scale(0.6)"><Bust look={look}/></g></g>
    <circle class="frame" r={radius}/>
    <text class="name" y="54" font-size={size_to_fit([@caption], 100.0, 18.0)}>{@caption}</text>
    for at, line in @lines key at {
      <text class="label" y={69 + 13 * at} font-size={size_to_fit(@lines, 114.0, 15.0)}>
        {line}
      </text>
    }
  </g>
}

view Halo(is_square: Bool) {
  reach = radius + 6

  if is_square {
    <rect class="halo" x={-reach} y={-reach} width={2 * reach} height={2 * reach} rx="5"/>
  } else {
    <circle class="halo" r={reach}/>
  }
}

// The badges stay below the lowest lane, so that they hide no line.
view Badges(prospect: Prospect) {
  <g
    class="gain"
    class.ahead={prospect.is_gain()}
    class.starred={prospect.is_starred}
    transform="translate(34 -25)"
  >
    <rect x="-24" y="-13" width="48" height="26" rx="13"/>
    <text y="6">
      if prospect.is_starred { "★" } {signed(prospect.best)}
    </text>
  </g>
  if not prospect.losses.is_empty() {
    <g class="loss" transform="translate(-34 -25)">
      <rect x="-13" y="-13" width="26" height="26" rx="13"/>
      <text y="7">"!"</text>
    </g>
  }
}

view Ribbon() {
  <g class="ribbon" transform="rotate(-10)">
    <rect x="-33" y="-14" width="66" height="28" rx="4"/>
    <text y="6">"Going"</text>
  </g>
}

view Marriage(household: Household, grid: Layout) {
  live a = center(household.parents[0], grid)
  live b = center(household.parents[1], grid)
  live middle = (@a.0 + @b.0) / 2

  <path class="marriage" d="M{@a.0} {@a.1}H{@b.0}"/>
  <g class="rings" style.transform="translate({@middle}px, {@a.1}px)">
    <circle cx="-3.5" r="5.5"/>
    <circle cx="3.5" r="5.5"/>
  </g>
}

// A small family isn't blown up to fill the page.
fn picture_size(grid: Layout) -> (Int, Int) {
  (max(grid.columns * column_width + 20, 400), max(height_of(grid.rows, grid) + 4, 400))
}

fn center(id: Id, grid: Layout) -> (Int, Int) {
  (x_of(grid.cells[id].column, grid), y_of(grid.cells[id].row, grid))
}

// The middle of the whole tree is at 0, 0.
fn x_of(column: Int, grid: Layout) -> Int { (2 * column + 2 - grid.columns) * column_width / 2 }

fn y_of(row: Int, grid: Layout) -> Int {
  height_of(row + 1, grid) - height_of(grid.rows, grid) / 2 - row_height + 46
}

// The height of the first `rows` rows, each with the lanes above it.
fn height_of(rows: Int, grid: Layout) -> Int {
  var height = rows * row_height
  for row in 0..rows {
    // One lane fits between two rows as they are, but none fits above the top row.
    (lanes, that_fit) = (lanes_above(row, grid), if row == 0 { 0 } else { 1 })
    if lanes > that_fit { height += (lanes - 1) * lane_spacing + headroom }
  }

  height
}

fn lanes_above(row: Int, grid: Layout) -> Int {
  grid.branches.filter(it => it.row == row).map(it => it.lane + 1).max() else 0
}

fn lane_y(branch: Branch, grid: Layout) -> Int {
  lanes_below = lanes_above(branch.row, grid) - 1 - branch.lane
  y_of(branch.row, grid) - lane_rise - lanes_below * lane_spacing
}

// The path from a household's parents down to its lane, along it, and down to each child.
fn descent(branch: Branch, grid: Layout) -> Text {
  y = lane_y(branch, grid)
  var path = along_lane(branch, grid) + stem(branch, grid)
  for child in branch.household.children {
    (x, face_y) = center(child, grid)
    path.add("M{x} {y}V{face_y - radius}")
  }

  path
}

// The line along a branch's lane hops over each line of another household that's in its way.
fn along_lane(branch: Branch, grid: Layout) -> Text {
  var ends = children_xs(branch, grid), in_the_way = List<Int>()
  if stem_x(branch, grid) is some(x) { ends.push(x) }
  for other in grid.branches.filter(it => it.row == branch.row) {
    if other.lane < branch.lane { in_the_way.extend(children_xs(other, grid)) }
    if other.lane > branch.lane and stem_x(other, grid) is some(x) { in_the_way.push(x) }
  }

  ends.sort()
  (left, right, y) = (ends[0], ends[ends.size - 1], lane_y(branch, grid))
  hops = in_the_way.filter(x => left < x < right).sorted().map(x => {
    "H{x - hop_radius}A{hop_radius} {hop_radius} 0 0 1 {x + hop_radius} {y}"
  })

  "M{left} {y}{hops.join("")}H{right}"
}

// A couple's stem hangs from their rings, and a single parent's from under their label.
fn stem(branch: Branch, grid: Layout) -> Text {
  (some(column), some(x)) = (branch.stem, stem_x(branch, grid)) else return ""
  parents_y = y_of(branch.row - 1, grid)
  top = parents_y + (if branch.household.parents.size == 2 { 6 } else { label_depth - 2 })
  step = if branch.is_stem_aside { "V{parents_y + label_depth + 6}H{x}" } else { "" }
  "M{x_of(column, grid)} {top}{step}V{lane_y(branch, grid)}"
}

// Where a stem comes down through the lanes. If it steps aside, that's by half a column toward its
// own children, where no other line comes down.
fn stem_x(branch: Branch, grid: Layout) -> Int? {
  column = try branch.stem
  x = x_of(column, grid)
  if not branch.is_stem_aside { return x }
  if branch.left < column { x - column_width / 2 } else { x + column_width / 2 }
}

fn children_xs(branch: Branch, grid: Layout) -> List<Int> {
  branch.household.children.map(child => center(child, grid).0)
}
