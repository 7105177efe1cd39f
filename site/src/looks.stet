// What people look like. Their hair and clothes come from their card, and their coloring comes from
// the family that they join.
import random
import ./family { Family, Id, Person }

// Each is drawn behind and in front of a head that's 60 wide and 70 high, with its middle at 0, 0.
pub table Hairdo | behind: Literal | in_front: Literal {
  long           | "M-33 -10C-36 -52 36 -52 33 -10C36 15 45 42 38 60H-38C-45 42 -36 15 -33 -10Z" | "M-32 10C-38 -34 -14 -42 0 -41C14 -42 38 -34 32 10C28 -8 12 -14 0 -28C-12 -14 -28 -8 -32 10Z"
  bob            | "M-35 -10C-36 -52 36 -52 35 -10Q44 22 33 36H-33Q-44 22 -35 -10Z" | "M-34 14C-40 -36 -14 -42 0 -42C14 -42 40 -36 34 14L26 -14Q0 -20 -26 -14Z"
  bun            | "M-15 -46a15 13 0 1 0 30 0a15 13 0 1 0 -30 0Z" | "M-31 2C-37 -34 -14 -41 0 -41C14 -41 37 -34 31 2C28 -12 20 -20 10 -27C0 -17 -22 -16 -31 2Z"
  waves          | "M-34 -12C-36 -54 36 -54 34 -12C46 2 34 14 43 28C48 42 36 50 24 48H-24C-36 50 -48 42 -43 28C-34 14 -46 2 -34 -12Z" | "M-33 12C-40 -34 -16 -43 0 -43C16 -43 40 -34 33 12C30 -14 6 -12 -13 -27C-18 -14 -28 -8 -33 12Z"
  curls          | "M-34 24a14 14 0 0 1 -10 -22a14 14 0 0 1 2 -24a15 15 0 0 1 16 -20a17 17 0 0 1 26 -7a17 17 0 0 1 26 7a15 15 0 0 1 16 20a14 14 0 0 1 2 24a14 14 0 0 1 -10 22Z" | "M-31 -4C-36 -50 36 -50 31 -4a9 9 0 0 1 -8 -13a9 9 0 0 1 -15 -6a10 10 0 0 1 -16 0a9 9 0 0 1 -15 6a9 9 0 0 1 -8 13Z"
  pigtails       | "M-28 -18C-54 -26 -56 10 -46 26C-34 18 -32 0 -28 -18ZM28 -18C54 -26 56 10 46 26C34 18 32 0 28 -18Z" | "M-31 2C-38 -34 -14 -41 0 -41C14 -41 38 -34 31 2C26 -12 10 -16 0 -26C-10 -16 -26 -12 -31 2Z"
  parting        | ""              | "M-31 0C-38 -30 -22 -44 2 -43C26 -44 38 -28 31 0C29 -10 27 -16 22 -21C8 -16 -8 -18 -17 -26C-25 -20 -29 -12 -31 0Z"
  crop           | ""              | "M-30.5 -3C-35 -51 35 -51 30.5 -3C28 -14 25 -20 20 -23Q0 -27 -20 -23C-25 -20 -28 -14 -30.5 -3Z"
  quiff          | ""              | "M-31 -1C-36 -22 -30 -34 -20 -39C-12 -52 14 -48 27 -51C30 -44 28 -38 26 -35C35 -26 33 -12 31 -1C29 -12 26 -19 21 -24Q0 -20 -21 -24C-26 -19 -29 -12 -31 -1Z"
  mop            | ""              | "M-32 4C-42 -32 -18 -45 0 -44C18 -45 42 -32 32 4L26 -14L17 -20L13 -14L4 -21L-3 -14L-11 -21L-18 -14L-25 -16Z"
  coils          | ""              | "M-31 -2a10 10 0 0 1 -3 -18a11 11 0 0 1 10 -17a13 13 0 0 1 24 -7a13 13 0 0 1 24 7a11 11 0 0 1 10 17a10 10 0 0 1 -3 18Q28 -16 21 -21Q0 -26 -21 -21Q-28 -16 -31 -2Z"
  bald           | ""              | "M-31 0C-37 -12 -33 -24 -24 -26C-24 -16 -27 -8 -31 0ZM31 0C37 -12 33 -24 24 -26C24 -16 27 -8 31 0Z"
  tuft           | ""              | "M-9 -32C-10 -44 4 -47 9 -42C2 -42 1 -38 6 -33Q0 -27 -9 -32Z"
}

pub type Outfit = crew_neck | stripes | collar | necktie | bow_tie | pearls | cardigan
pub type Whiskers = shaven | mustache | beard

const skins: List<Literal> = ["#fbdcc4", "#f2c5a0", "#dfa679", "#c38556", "#9c623b", "#75462a"]
const hairs: List<Literal> = ["#221a1a", "#3d281e", "#68422a", "#8f3d22", "#c9682c", "#dcb25c"]

const clothes: List<Literal> = [
  "#b8433a", "#dd8a3c", "#d9b13f", "#6b8f4e", "#2f7d72", "#4b86b4", "#34487a", "#7b5193", "#d17a92",
]

const trousers: List<Literal> = ["#2f3a52", "#44444c", "#4c6484", "#8793a1"]

// Positions in `skins` and `hairs`, from the fairest skin and from the darkest hair.
pub type Shade = Int where 0 <= it < 6
pub data Coloring { skin: Shade, hair: Shade }

pub data Look {
  age: Int,
  skin: Literal,
  hair: Literal,
  cloth: Literal,
  trousers: Literal,
  hairdo: Hairdo,
  outfit: Outfit,
  whiskers: Whiskers,
  has_glasses: Bool,
}

// How someone looks on a card, before they've taken on a family's coloring.
pub fn card_look(person: Person) -> Look { dressed(person, Coloring { skin: 1, hair: 2 }) }

// Everyone's look, by id.
pub fn family_looks(tree: Family) -> List<Look> {
  shades = colorings(tree)
  List.filled_by(tree.people.size, id => dressed(tree.people[id], shades[id]))
}

// Each person takes after the blood relatives who were there before them, so nobody's look changes
// when someone else joins.
pub fn colorings(tree: Family) -> List<Coloring> {
  claim never panics
  claim terminates
  claim result.size == tree.people.size and result[..tree.settled.size] == tree.settled

  var found = copy tree.settled
  for id in tree.settled.size..tree.people.size {
    found.push(inherited(tree.people[id], takes_after(tree, id).map(other => found[other])))
  }

  found
}

fn takes_after(tree: Family, id: Id) -> List<Id> {
  require id < tree.people.size
  claim result.size <= 16 and every other in result { other < id }

  parents = tree.parents_of(id).filter(parent => parent < id)
  if not parents.is_empty() { return parents }
  List
    .filled_by(id, other => Id(other))
    .filter(other => tree.are_full_siblings(id, other) or tree.is_parent(id, other))
}

// A style's lowest digits choose the coloring, and darker skin goes with darker hair.
fn own_coloring(person: Person) -> Coloring {
  skin = Int(person.style) % skins.size
  Coloring { skin, hair: Int(person.style) / skins.size % (if skin < 2 { hairs.size } else { 2 }) }
}

fn inherited(person: Person, relatives: [Coloring]) -> Coloring {
  require relatives.size <= 16
  claim never panics
  claim terminates

  if relatives.is_empty() { return own_coloring(person) }
  var rng = random.stream(person.style, 1)
  skin = (relatives.sum(it => it.skin) + rng.below(relatives.size)) / relatives.size
  hair = relatives[rng.below(relatives.size)].hair
  Coloring {
    skin: (skin + [-1, 0, 0, 0, 1][rng.below(5)]).clamp(0, skins.size - 1),
    hair: (hair + rng.between(-1, 1)).clamp(0, if skin < 3 { hairs.size - 1 } else { 1 }),
  }
}

fn dressed(person: Person, coloring: Coloring) -> Look {
  var rng = random.stream(person.style, 0)
  (hairdos, outfits) = (hairdos_for(person), outfits_for(person))
  is_grown_man = person.sex == :male and person.age >= 24
  Look {
    age: person.age,
    skin: skins[coloring.skin],
    hair: hair_at(person.age, coloring),
    cloth: clothes[rng.below(clothes.size)],
    hairdo: hairdos[rng.below(hairdos.size)],
    outfit: outfits[rng.below(outfits.size)],
    whiskers: if is_grown_man { Whiskers.all[rng.below(4) % 3] } else { :shaven },
    has_glasses: person.age >= 6 and rng.below(130) < 12 + person.age,
    trousers: trousers[rng.below(trousers.size)],
  }
}

fn hair_at(age: Int, coloring: Coloring) -> Literal {
  if age >= 76 { "#eeebe6" } else if age >= 62 { "#b4b0ab" } else { hairs[coloring.hair] }
}

fn hairdos_for(person: Person) -> List<Hairdo> {
  match (person.sex, Int(person.age)) {
    (_, 0..=1) => [:tuft]
    (:female, 2..=12) => [:pigtails, :pigtails, :bob, :curls, :long]
    (:female, 13..=61) => [:long, :bob, :bun, :waves, :curls]
    (:female, _) => [:bun, :curls, :bob, :coils]
    (:male, 2..=19) => [:mop, :mop, :crop, :coils, :quiff]
    (:male, 20..=49) => [:parting, :crop, :quiff, :coils]
    (:male, _) => [:bald, :bald, :parting, :crop]
  }
}

fn outfits_for(person: Person) -> List<Outfit> {
  match (person.sex, person.age < 20) {
    (:female, true) => [:crew_neck, :stripes, :collar]
    (:female, false) => [:pearls, :cardigan, :collar, :stripes]
    (:male, true) => [:crew_neck, :stripes, :bow_tie]
    (:male, false) => [:necktie, :bow_tie, :cardigan, :crew_neck]
  }
}
