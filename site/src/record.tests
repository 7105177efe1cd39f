import codec
import sha256
import ./draft { human }
import ./labels { labels }
import ./room { seatings }

// A record keeps none of the cards and none of the rivals' moves. So a change to the deck, the
// points or the rivals would turn a saved game into another one, or lose it. If a fingerprint here
// changes, don't update it. Add an edition, so that saved games go on as they were.

// Plays the record out in one fixed way, and describes the families that result.
fn ending(start: Record) -> Text {
  var game = start.replay() else panic("no move has been made")
  while not game.is_over() {
    player = game.players[human]
    card = game.turn % player.pack.size
    game.play(match seatings(player.tree, player.pack[card], game.edition).last() {
      some(it) => Move { card, spot: it.spot, leaving: it.leaving }
      none => Move { card }
    })
  }

  var text = ""
  for player in game.players {
    for id, label in labels(player.tree) {
      person = player.tree.people[id]
      text.add("{person.name} {person.age} {label}, ")
    }

    text.add("{player.score().total()} points. ")
  }

  text
}

// `fields` is the saved text, apart from the deal.
fn fingerprint(fields: Str) -> Text {
  var hash = sha256.Sha256()
  for deal in 1..=40 {
    hash.add(ending(json.decode<Record>("\{\"deal\":{deal},{fields}}")))
  }

  codec.hex(hash.digest()[..8])
}

test "saved games play out as they always have" {
  set_time_limit(120s)
  expect fingerprint(`"name":"Ada","sex":"female","style":0`) == "f5d86ad3a3a27d67"
  expect fingerprint(`"name":"Ada","sex":"female","style":0,"edition":"second"`)
    == "77e40a29cf782e40"
  expect fingerprint(`"name":"Ada","sex":"female","style":0,"edition":"third"`)
    == "b6e416609c3a79d2"
  expect fingerprint(`"name":"Ada","sex":"female","style":0,"edition":"fourth"`)
    == "48d049b34ddbeed4"
}

test "a saved age is from 8 to 60, and is 27 if there's none" {
  saved = `{"deal":3,"name":"Ada","sex":"female","style":0`
  ages = ["", `,"age":8`, `,"age":60`, `,"age":7`, `,"age":61`].map(age => {
    game = json.try_decode<Record>(saved + age + "}")?.replay()
    game.map(it => Int(it.players[human].tree.people[0].age))
  })

  expect ages == [some(27), some(8), some(60), none, none]
}

test "only the latest move can be taken back, and a new move can be taken back again" {
  start = Record { deal: 3, name: "Ada", sex: :female, style: 0 }
  var record = copy start
  record.take_back()
  expect record == start
  for card in [1, 2] { record.add(Move { card }) }
  for _ in 0..2 { record.take_back() }
  expect record.moves == [Move { card: 1 }]
  record.add(Move { card: 3 })
  record.take_back()
  expect record.moves == [Move { card: 1 }]
}

test "a checkpoint never changes the game, whichever record it's from" {
  start = Record { deal: 3, name: "Ada", sex: :female, style: 0, edition: :fourth }
  one = Record { ..start, moves: [Move { card: 1 }] }
  records = [
    start,
    one,
    Record { ..one, deal: 4 },
    Record { ..one, name: "Bo" },
    Record { ..one, style: 1 },
    Record { ..one, age: 9 },
    Record { ..one, edition: :third },
    Record { ..start, moves: [Move { card: 1 }, Move { card: 2 }], can_take_back: true },
    Record { ..start, moves: [Move { card: 2 }, Move { card: 2 }] },
    Record { ..start, moves: [Move { card: 1 }, Move { card: 5 }] },
  ]

  for earlier in records {
    known = Checkpoint { record: earlier, game: earlier.replay() else continue }
    for record in records { expect record.replay_from(known) == record.replay() }
  }
}
