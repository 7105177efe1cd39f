// Draws a family tree.
import ./bust { Bust }
import ./family { Family, Household, Id, Person, you }
import ./labels { labels }
import ./layout { Branch, Layout, lay_out }
import ./lettering { in_two_lines, size_to_fit }
import ./looks { Look, family_looks }

const column_width = 60
const row_height = 146
const radius = 34

// How far below the middle of a face its labels end.
const label_depth = 86

// Whether the card in hand can be attached to a person, and the most that it would gain there.
pub type Mark = open(gain: Int, advances_a_goal: Bool) | closed

// While a card is in hand, `marks` has an entry for each person, and they can be chosen.
// `on.point` hears who is under the pointer or has the focus.
pub view Chart(
  tree: Family,
  title: Str,
  own_label: Str,
  marks: [Mark] = [],
  on.choose: Id,
  on.point: Id?,
) {
  live grid = lay_out(tree)
  live names = labels(tree, own_label: own_label)
  live looks = family_looks(tree)

  // A small family isn't blown up to fill the page.
  live width = max(@grid.columns * column_width + 20, 400)
  live height = max(@grid.rows * row_height + 4, 400)

  <svg
    class="chart"
    viewBox="{-@width / 2} {-@height / 2} {@width} {@height}"
    role="group"
    aria-label={title}
  >
    <clipPath id="oval"><circle r={radius}/></clipPath>
    for branch in @grid.branches { <path class="descent" d={descent(branch, @grid)}/> }
    for at, household in tree.households key at {
      if household.parents.size == 2 { <Marriage household={household} grid={@grid}/> }
    }
    for id, person in tree.people key id {
      (x, y) = center(id, @grid)
      mark = marks.get(id)
      <g
        class="person"
        class.founder={id == you}
        class.open={mark is some(:open(_, _))}
        class.closed={mark is some(:closed)}
        style.transform="translate({x}px, {y}px)"
        role={if mark is none { "img" } else { "button" }}
        tabindex={if mark is none { none } else { some(0) }}
        aria-label="{person.name}, {person.age}, {@names[id]}"
        on.click={on.choose(id)}
        on.keydown.enter.prevent={on.choose(id)}
        on.keydown.space.prevent={on.choose(id)}
        on.pointerenter={on.point(id)}
        on.pointerleave={on.point(none)}
        on.focus={on.point(id)}
        on.blur={on.point(none)}
      >
        <rect class="target" x="-52" y="-44" width="104" height="124"/>
        <Portrait person={person} look={@looks[id]} label={@names[id]}/>
        if mark is some(:open(gain, advances_a_goal)) {
          <Gain points={gain} is_starred={advances_a_goal}/>
        }
      </g>
    }
  </svg>
}

view Portrait(person: Person, look: Look, label: Str) {
  live lines = in_two_lines(label, 17)
  live caption: Text = "{person.name}, {person.age}"

  <g class="portrait">
    <circle class="mat" r={radius}/>
    <g clip-path="url(#oval)"><g transform="translate(0 -1) scale(0.6)"><Bust look={look}/></g></g>
    <circle class="frame" r={radius}/>
    <text class="name" y="54" font-size={size_to_fit([@caption], 100.0, 18.0)}>{@caption}</text>
    for at, line in @lines key at {
      <text class="label" y={69 + 13 * at} font-size={size_to_fit(@lines, 114.0, 15.0)}>
        {line}
      </text>
    }
  </g>
}

view Gain(points: Int, is_starred: Bool) {
  <circle class="halo" r={radius + 6}/>
  <g class="gain" class.starred={is_starred} transform="translate(28 -34)">
    <rect x="-24" y="-13" width="48" height="26" rx="13"/>
    <text y="6">
      if is_starred { "★" } "+{points}"
    </text>
  </g>
}

view Marriage(household: Household, grid: Layout) {
  live a = center(household.parents[0], grid)
  live b = center(household.parents[1], grid)
  live middle = (@a.0 + @b.0) / 2

  <path class="marriage" d="M{@a.0} {@a.1}H{@b.0}"/>
  <g class="rings" style.transform="translate({@middle}px, {@a.1}px)">
    <circle cx="-3.5" r="5.5"/>
    <circle cx="3.5" r="5.5"/>
  </g>
}

fn center(id: Id, grid: Layout) -> (Int, Int) {
  (x_of(grid.cells[id].column, grid), y_of(grid.cells[id].row, grid))
}

// The middle of the whole tree is at 0, 0.
fn x_of(column: Int, grid: Layout) -> Int { (2 * column + 2 - grid.columns) * column_width / 2 }
fn y_of(row: Int, grid: Layout) -> Int { (2 * row - grid.rows) * row_height / 2 + 46 }

// The path from a household's parents down to its lane, along it, and down to each child.
fn descent(branch: Branch, grid: Layout) -> Text {
  (parents_y, children_y) = (y_of(branch.row - 1, grid), y_of(branch.row, grid))
  lanes = 1 + (grid.branches.filter(it => it.row == branch.row).map(it => it.lane).max() else 0)
  room = row_height - label_depth - radius
  lane_y = parents_y + label_depth + room * (2 * branch.lane + 1) / (2 * lanes)

  var ends = branch.household.children.map(child => center(child, grid).0)
  var stem = ""
  if branch.stem is some(column) {
    // A couple's stem hangs from their rings, and a single parent's from under their label.
    top = parents_y + (if branch.household.parents.size == 2 { 6 } else { label_depth - 2 })
    x = x_of(column, grid) + (if branch.is_stem_aside { 7 } else { 0 })
    stem = "M{x} {top}V{lane_y}"
    ends.push(x)
  }

  ends.sort()
  var path = "M{ends[0]} {lane_y}H{ends[ends.size - 1]}{stem}"
  for child in branch.household.children {
    path.add("M{center(child, grid).0} {lane_y}V{children_y - radius}")
  }

  path
}
