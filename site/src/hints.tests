import random
import test_tabs { BrowserTab, css, open_tab }
import ./cards
import ./deck { Dealer }
import ./draft { Game, PlayerAge }
import ./family { Id }
import ./game_helpers { saved_game }
import ./helpers { Growth, grow, join, man, sprawl, trio, woman }
import ./labels { labels }
import ./page_helpers { resume }
import ./record { Record }
import ./scoring { score }

test "a hint moves on once its first step is taken, and names those who can take the next" {
  var tree = trio()
  expect hint(:halves, tree) == "Let a parent remarry, and then add children."
  join(edit tree, man("Step", 50), :second_spouse, "Mom")
  expect hint(:halves, tree) == "Add children to a parent's second marriage."

  // No card could be the child of someone who is 18.
  join(edit tree, man("Kid", 18), :sibling, "Ada")
  expect hint(:nieces, tree) == "You'll need a grown-up brother or sister, of 19 or over."
  expect hint(:young_uncle, tree) == "A late baby for a parent's second marriage helps."
  join(edit tree, man("Half", 19), :child, "Step")
  expect hint(:young_uncle, tree)
    == "Give Ada a brother of 8 or under, and then a daughter who's older than he is."
  join(edit tree, man("Tot", 8), :child, "Step")
  expect hint(:young_uncle, tree) == "Give a boy an older niece."
  join(edit tree, woman("Sis", 30), :sibling, "Ada")
  expect hint(:nieces, tree) == "Give Half or Sis children."
  expect hint(:young_uncle, tree) == "Give a boy an older niece, or a girl a younger uncle."

  join(edit tree, woman("Gran", 75), :parent, "Mom")
  join(edit tree, man("Gramps", 75), :spouse, "Gran")
  join(edit tree, man("Beau", 60), :second_spouse, "Gran")
  join(edit tree, man("Pop", 77), :parent, "Dad")
  join(edit tree, woman("Nan", 95), :parent, "Dad")
  expect hint(:forebear, tree) == "Give Gran, Gramps or Pop a parent."
}

// Whether the hint's words ask for someone like this. A new hint has to be read here too.
fn asks_for(words: Str, tree: Family, id: Id, label: Str) -> Bool {
  age = tree.people[id].age
  kin = label.strip_prefix("half ") else label
  is_grandparent = label is "grandmother" | "grandfather"
  named = words.replace(",", "")
    .words()
    .list()
    .filter_map(word => tree.people.find_where(person => person.name == word))
  match words {
    "Give your aunts and uncles children." => kin == "first cousin"
    "A late baby for a parent's second marriage helps." => tree.parents_of(id) is [a, b]
      and (tree.partners_of(a).get(1) == b or tree.partners_of(b).get(1) == a)
    "Give a boy an older niece, or a girl a younger uncle." | "Give a boy an older niece."
      | "Give a girl a younger uncle." => goals.qualifies(:young_uncle, tree, id, none)
    "Give your parents sisters." => kin == "aunt"
    "Let a parent remarry, and then add children." =>
      label is "stepmother" | "stepfather" | "half sister" | "half brother"
    "Add children to a parent's second marriage." => label is "half sister" | "half brother"
    "Give your parents parents." | "Add grandparents, and then their siblings." => is_grandparent
    "A grandparent has to come first." => is_grandparent
    "A younger grandparent has to come first." => is_grandparent
      and tree.households[tree.home_of(id)].children.all(it => tree.people[it].age <= 81)
    "Anyone's children will do." => age < 13
    "A second spouse can remarry too." => tree.partners_of(id).size == 2
    "You'll need a grown-up brother or sister, of 19 or over." =>
      kin is "sister" | "brother" and age >= 19
    "That's a cousin's child, or a parent's cousin." | "That's a cousin's child."
      | "That's a parent's cousin." => kin.ends_with("cousin once removed") and not kin.has('\'')
    "Give your parents more children." => label is "sister" | "brother"
    "Any full siblings of the same age count." => any other, person in tree.people {
      tree.are_full_siblings(id, other) and person.age == age
    }
    "Anyone from 13 to 19 will do." => 13 <= age <= 19
    "Spouses count, and so do their families." =>
      ["wife", "husband", "step", "-in-law"].any(word => label.contains(word))
    _ if named.size > 0 and words.ends_with(" a parent.") =>
      named.any(child => tree.is_parent(id, child))
    _ if named.size > 0 and words.ends_with(" children.") =>
      named.any(parent => tree.is_parent(parent, id))
    _ if words.words().list() is ["Give", _, "a", "brother", "of", oldest, ..] =>
      tree.people[id].sex == :male
        and age <= (oldest.to_int() else panic("that's an age"))
        and id != named[0]
        and (tree.are_full_siblings(id, named[0])
          or tree.parents_of(id).any(parent => tree.is_parent(parent, named[0])))
    _ if words.contains("no card could be") or words.contains("can't be met") => false
    else => panic("who does this ask for? {words}")
  }
}

fn needless_hints(tree: Family) -> List<Text> {
  var needless = List<Text>()
  for progress in score(tree, Goal.all).goals.filter(it => it.counted.is_empty()) {
    words = hint(progress.goal, tree)
    for id, label in labels(tree) {
      if asks_for(words, tree, id, label) { needless.push("{label}: {words}") }
    }
  }

  needless
}

test "no hint asks for someone who's already in the tree" (
  steps: List<Growth>,
  seed: u32,
  size: u8,
) {
  expect needless_hints(grow(steps)) == []
  expect needless_hints(sprawl(seed, size: 3 + size % 14)) == []
}

test "nor does one at any other age, as a family grows" (seed: u32, age: PlayerAge) {
  var tree = Game(seed, woman("Ada", age)).players[0].tree
  var dealer = Dealer(seed, "Ada"), rng = random.new(seed)
  expect needless_hints(tree) == []
  for card in dealer.deck() {
    options = cards.placements(tree, card)
    if options.is_empty() { continue }
    tree = options[rng.below(options.size)].grown
    expect needless_hints(tree) == []
  }
}

// The rest read the hints off the page. dead_ends.tests follows their steps with real cards.

fn hint_for(tab: BrowserTab, title: Str) -> Text {
  at = tab.texts(css(".goals .title")).find(title) else panic("{title} isn't a goal")
  tab.texts(css(".goals li:nth-child({at + 1}) .hint")).join("")
}

test "Living History's hint doesn't ask for a grandparent once there is one" with test_tabs {
  tab = open_tab("/")
  resume(tab, saved_game(18))
  expect hint_for(tab, "Living History") == "A grandparent has to come first."
  resume(tab, saved_game(18, ["Amara to Zora"]))
  expect tab.texts(css(".person .name")).last() == "Amara, 75"
  expect hint_for(tab, "Living History") == "Give Amara a parent."
}

test "Living History's hint asks for a younger grandparent, if no card could be a parent for yours"
    with test_tabs {
  tab = open_tab("/")
  resume(tab, saved_game(6, ["Jude to Hazel"]))
  expect hint_for(tab, "Living History") == "Give Jude a parent."
  resume(tab, saved_game(6, ["Amir to Hazel"]))
  expect tab.texts(css(".person .name")).last() == "Amir, 97"
  expect hint_for(tab, "Living History") == "A younger grandparent has to come first."
}

test "at 44, no hint asks for a grandparent's parent or sibling" with test_tabs {
  tab = open_tab("/")
  resume(tab, saved_game(6, age: 43))
  expect hint_for(tab, "Living History") == "A grandparent has to come first."
  expect hint_for(tab, "The Old Guard") == "Add grandparents, and then their siblings."
  resume(tab, saved_game(6, age: 44))
  expect hint_for(tab, "Living History") == "This goal can't be met at your age."
  expect hint_for(tab, "The Old Guard") == "Give your parents parents."
}

test "Little Uncle's hint doesn't suggest a baby for a mother of 63" with test_tabs {
  tab = open_tab("/")
  resume(tab, saved_game(20))
  expect hint_for(tab, "Little Uncle") == "A late baby for a parent's second marriage helps."
  resume(tab, saved_game(20, age: 45))
  expect hint_for(tab, "Little Uncle") == "Give a girl a younger uncle."
  resume(tab, Record { ..saved_game(20, age: 45), sex: :male })
  expect hint_for(tab, "Little Uncle")
    == "Give Robin a brother of 26 or under, and then a daughter who's older than he is."
}

test "The Fun One's hint doesn't ask for a grown-up sister once there is one" with test_tabs {
  tab = open_tab("/")
  resume(tab, saved_game(642))
  expect hint_for(tab, "The Fun One").starts_with("You'll need a grown-up brother or sister")
  resume(tab, saved_game(642, ["June to Robin"]))
  expect tab.texts(css(".person .name")).last() == "June, 30"
  expect hint_for(tab, "The Fun One") == "Give June children."
}

test "Little Uncle's hint stops suggesting a late baby when you're 34" with test_tabs {
  tab = open_tab("/")
  resume(tab, saved_game(20, age: 33))
  expect hint_for(tab, "Little Uncle") == "A late baby for a parent's second marriage helps."
  resume(tab, saved_game(20, age: 34))
  expect hint_for(tab, "Little Uncle") == "Give a girl a younger uncle."
  resume(tab, Record { ..saved_game(20, age: 34), sex: :male })
  expect hint_for(tab, "Little Uncle")
    == "Give Robin a brother of 15 or under, and then a daughter who's older than he is."
}
