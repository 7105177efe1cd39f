// The family photograph. Like the drawings in it, it takes nothing from a style sheet.
import random
import ./bust { Bust, Mood }
import ./family { Family, Id, Person, you }
import ./labels { labels }
import ./lettering { in_two_lines, size_to_fit }
import ./looks { Look, family_looks }
import ./pose { pose }
import ./scenery { Backdrop, Chair, Studio, height, row_y, width }

const border = 22
const caption_height = 64
const seat_width = 160

pub const print_width = width + 2 * border
pub const print_height = height + border + caption_height

// Each `shot` catches the family differently, and in front of another backdrop.
pub view Photo(tree: Family, own_label: Str, shot: Int) {
  live rows = pose(tree)
  live looks = family_looks(tree)
  live names = labels(tree, own_label: own_label)
  live caption: Text = "{tree.people[you].name} and family"

  <svg
    id="photo"
    viewBox="{-print_width / 2} {-border} {print_width} {print_height}"
    width={print_width}
    height={print_height}
    role="img"
    aria-label="A photograph of {@caption}: {roll_call(tree, @names)}"
    font-family="'Iowan Old Style', 'Palatino Linotype', Palatino, Georgia, 'Liberation Serif', serif"
    text-anchor="middle"
  >
    <rect
      x={-print_width / 2}
      y={-border}
      width={print_width}
      height={print_height}
      fill="#fffaf0"
    />
    // A rim of light keeps dark hair from getting lost against the row behind.
    <filter id="rim-light" x="-20%" width="140%">
      <feDropShadow dx="0" dy="-1" stdDeviation="2.5" flood-color="#fff3d6" flood-opacity="0.9"/>
    </filter>
    <Studio backdrop={Backdrop.all[shot % Backdrop.all.size]}/>
    for row, chairs in @rows key row {
      for at, sitter in chairs key at {
        <g
          class="seat"
          transform="translate({(2 * at + 1 - chairs.size) * seat_width / 2} {row_y(row)})"
        >
          <Chair/>
          if sitter is some(id) {
            <Sitter look={@looks[id]} moment={moment(tree.people[id], shot)}/>
            <Placard
              person={tree.people[id]}
              label={@names[id]}
              skin={@looks[id].skin}
              is_founder={id == you}
            />
          }
        </g>
      }
    }
    <text y={height + 43} font-size="32" font-style="italic" fill="#4a3527">{@caption}</text>
  </svg>
}

fn roll_call(tree: Family, names: [Text]) -> Text {
  List.filled_by(names.size, id => "{tree.people[id].name}, {names[id]}").join("; ")
}

// How the shutter caught someone. `lean` is in degrees.
data Instant { mood: Mood, lean: Int }

fn moment(person: Person, shot: Int) -> Instant {
  var rng = random.stream(person.style, 2 + shot)
  mood: Mood = match rng.below(12) {
    0 => :blinking
    1..=6 if 13 <= person.age <= 19 => :sulking
    1..=5 => :grinning
    else => :smiling
  }

  Instant { mood, lean: rng.between(-3, 3) }
}

view Sitter(look: Look, moment: Instant) {
  // Children are smaller, and their feet don't reach the floor.
  live size = min(1.0, 0.86 + F64(look.age) / 110.0)
  live feet = min(240, 196 + 3 * look.age)

  <g transform="translate(0 160) scale({@size}) translate(0 -160)">
    <g filter="url(#rim-light)">
      <g transform="rotate({moment.lean} 0 160)"><Bust look={look} mood={moment.mood}/></g>
    </g>
    <path
      d="M-39 148H39Q47 166 41 182L33 {@feet - 12}H8L4 180H-4L-8 {@feet - 12}H-33L-41 182Q-47 166 -39 148Z"
      fill={look.trousers}
    />
    <path
      d="M-36 170Q-22 160 -6 170M6 170Q22 160 36 170"
      fill="none"
      stroke="black"
      stroke-opacity="0.18"
      stroke-width="2"
    />
    for side in [-1, 1] {
      <ellipse cx={side * 21} cy={@feet - 7} rx="19" ry="12" fill="#261a15"/>
    }
  </g>
}

// Everyone holds up a card that says how they're related.
view Placard(person: Person, label: Str, skin: Literal, is_founder: Bool) {
  live lines = in_two_lines(label, 16)
  live caption = person.caption()
  live is_tall = @lines.size > 1

  <g class="placard" transform="translate(0 {if @is_tall { 68 } else { 74 }})" fill="#33261d">
    card_height = if @is_tall { 56 } else { 48 }
    <rect x="-67" y="3" width="138" height={card_height} rx="4" fill="black" opacity="0.22"/>
    <rect
      x="-69"
      width="138"
      height={card_height}
      rx="4"
      fill={if is_founder { "#f8d878" } else { "#fffdf6" }}
    />
    <text class="name" y="17" font-size={size_to_fit([@caption], 116.0, 15.0)} font-style="italic">
      {@caption}
    </text>
    for at, line in @lines key at {
      <text
        class="label"
        y={if @is_tall { 34 + 16 * at } else { 37 }}
        font-size={size_to_fit(@lines, 122.0, if @is_tall { 16.0 } else { 19.0 })}
        font-weight="bold"
      >
        {line}
      </text>
    }
    for side in [-1, 1] {
      <ellipse cx={side * 54} cy={card_height + 3} rx="10" ry="7.5" fill={skin}/>
    }
  </g>
}
