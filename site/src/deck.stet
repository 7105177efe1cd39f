// Makes up the people on the cards. A deal's number decides all of them.
import random { Rng }
import ./ages { Ages }
import ./cards { Card, Role }
import ./family { Age, Person, Sex }

// A run of similar cards. Each one's age is drawn from `ages`.
data Run { role: Role, count: Int, ages: Ages, are_twins: Bool = false }

const runs: List<Run> = [
  Run { role: :child, count: 9, ages: Ages { youngest: 1, oldest: 12 } },
  Run { role: :child, count: 9, ages: Ages { youngest: 13, oldest: 31 } },
  Run { role: :child, count: 2, ages: Ages { youngest: 32, oldest: 48 } },
  Run { role: :child, count: 4, ages: Ages { youngest: 2, oldest: 19 }, are_twins: true },
  Run { role: :sibling, count: 5, ages: Ages { youngest: 9, oldest: 33 } },
  Run { role: :sibling, count: 8, ages: Ages { youngest: 34, oldest: 68 } },
  Run { role: :parent, count: 7, ages: Ages { youngest: 69, oldest: 79 } },
  Run { role: :parent, count: 2, ages: Ages { youngest: 95, oldest: 99 } },
  Run { role: :spouse, count: 5, ages: Ages { youngest: 28, oldest: 60 } },
  Run { role: :second_spouse, count: 5, ages: Ages { youngest: 38, oldest: 68 } },
]

// Whether a deck could have such a card, for someone of one of these ages.
pub fn could_deal(role: Role, wanted: Ages) -> Bool {
  runs.any(run => run.role == role and run.ages.overlaps(wanted))
}

// The youngest and the oldest that such a card can be. There may be gaps between them.
pub fn ages_dealt(role: Role) -> Ages {
  ends = runs
    .filter(run => run.role == role)
    .flat_map(run => [run.ages.youngest, run.ages.oldest])
    .sorted()
  Ages { youngest: ends[0], oldest: ends[ends.size - 1] }
}

const womens_names = """
  Ada Alma Amara Anika Bea Carmen Cleo Dalia Dot Edith Elena Esme Farah Flo Gita Greta Hana Hazel
  Ida Imani Ines Iris Jade June Keiko Lena Lucia Mabel Maeve Mei Mina Nadia Nell Noor Olga Opal
  Pearl Pia Priya Rosa Ruth Sana Tess Thea Uma Vera Willa Yara Yuki Zora
  """

const mens_names = """
  Abe Amir Arlo Basil Boris Bruno Cal Cyrus Dev Diego Eli Emeka Ezra Felix Finn Gus Hank Hugo Idris
  Ivan Jin Jonas Jude Kenji Kofi Lars Leo Luca Malik Milo Nico Ned Omar Oscar Otto Pablo Piet Ravi
  Rex Rufus Sami Saul Sven Tariq Theo Tomas Vik Walt Yusuf Zeke
  """

const spare_name: Text = "Sasha"

// Hands out people, and never gives the same name twice.
pub type Dealer { rng: Rng, women: List<Text>, men: List<Text> }

// Whoever would have had `taken_name` gets the spare name, and nothing else in the deal changes.
pub fn Dealer.new(deal: Int, taken_name: Str) -> Dealer {
  var rng = random.new(deal)
  women = shuffled_names(edit rng, womens_names, taken_name)
  men = shuffled_names(edit rng, mens_names, taken_name)
  Dealer { rng, women, men }
}

fn shuffled_names(edit rng: Rng, all: Str, taken_name: Str) -> List<Text> {
  var names = List<Text>()
  for name in all.words() { names.push(name) }
  rng.shuffle(edit names)
  names.map(name => if name == taken_name { spare_name } else { name })
}

pub fn Dealer.person(edit self, sex: Sex, age: Age) -> Person {
  name = if sex == :female { @women.pop() } else { @men.pop() }
  Person { name: name else panic("there are enough names"), sex, age, style: u32.wrap(@rng.next()) }
}

pub fn Dealer.shuffled<T>(edit self, take items: List<T>) -> List<T> {
  var mixed = items
  @rng.shuffle(edit mixed)
  mixed
}

// Makes the whole deck. The sexes take turns, so that neither runs out of names.
pub fn Dealer.deck(edit self) -> List<Card> {
  var deck = List<Card>()
  for run in runs {
    for _ in 0..run.count {
      sex = Sex.all[deck.size % 2]
      age = @rng.between(run.ages.youngest, run.ages.oldest)
      guest = @person(sex, age)
      twin = if run.are_twins { some(@person(Sex.all[@rng.below(2)], age)) } else { none }
      deck.push(Card { role: run.role, guest, twin })
    }
  }

  @shuffled(deck)
}

test "no two people in a deck share a name, or have the player's" (deal: u32) {
  var dealer = Dealer(deal, "Rosa")
  names = dealer.deck().flat_map(card => card.guests()).map(guest => guest.name)
  expect names.size == 60 and Set.of(names).size == 60 and not names.has("Rosa")
}

test "a deal's cards don't depend on who is playing" (deal: u32) {
  var rosas = Dealer(deal, "Rosa"), others = Dealer(deal, "Xavier")
  other_deck = others.deck()
  for at, card in rosas.deck() {
    expect card == other_deck[at] or card.guests().any(guest => guest.name == spare_name)
  }
}
