// Games for the page tests to play or to resume. Unless a test says otherwise, you're Robin, who is
// 27, as when the form is left blank, and the game is of the latest edition.
//
// A pick is written as "Rex to Flo", as "Vik to Flo with Kenji" if the page would ask which
// marriage, or as "discard Jonas".
import ./cards { Move, Spot, placements }
import ./draft { Player, PlayerAge, human }
import ./edition { Edition, latest }
import ./helpers { id_of }
import ./record { Deal, Record }

// In deal 3, your parents are Flo and Leo, and your goals are four teenagers, three half siblings
// and three grandparents. These picks meet all three, and fill the portrait on 53 points.
pub const thirteen_picks: [Str] = [
  "Rufus to Flo", "Rex to Flo", "Anika to Robin", "Kenji to Flo", "June to Flo", "Tomas to Leo",
  "Vik to Flo with Kenji", "Elena to Kenji", "Maeve to Flo", "Hazel to Maeve", "Mina to Kenji",
  "Nadia to Kenji", "Noor to Hazel",
]

// The names in a pick. A discard has no anchor.
pub data WrittenPick { guest: Text, anchor: Text? = none, partner: Text? = none }

pub fn read_pick(pick: Str) -> WrittenPick {
  match pick.words().list() {
    ["discard", guest] => WrittenPick { guest }
    [guest, "to", anchor] => WrittenPick { guest, anchor }
    [guest, "to", anchor, "with", partner] => WrittenPick { guest, anchor, partner }
    else => panic("that isn't a pick: {pick}")
  }
}

pub fn saved_game(
  deal: Deal,
  picks: [Str] = [],
  age: PlayerAge = 27,
  edition: Edition = latest,
) -> Record {
  var record = Record { deal, name: "Robin", sex: :female, style: 0, edition, age }
  var game = record.replay() else panic("no move has been made")
  for pick in picks {
    move = move_for(game.players[human], read_pick(pick))
    record.add(move)
    game.play(move)
  }

  record
}

fn move_for(player: Player, pick: WrittenPick) -> Move {
  card = player.pack.find_where(it => it.guest.name == pick.guest)
    else panic("{pick.guest} isn't in the pack")
  anchor = id_of(player.tree, pick.anchor else return Move { card })
  partners = player.tree.partners_of(anchor).map(id => player.tree.people[id].name)
  place = placements(player.tree, player.pack[card]).first_where(it => {
    it.spot.anchor == anchor
      and (pick.partner is none or pick.partner == partners[it.spot.marriage])
  })

  Move { card, spot: place?.spot else panic("{pick.guest} doesn't fit there") }
}

// A game in which you fill your portrait as soon as you can, by taking twins whenever they fit.
pub fn filled(deal: Deal) -> Record {
  var record = saved_game(deal)
  var game = record.replay() else panic("no move has been made")
  while not game.is_over() and game.players[human].tree.free_seats() > 0 {
    player = game.players[human]
    var move = Move { card: 0 }
    for card, it in player.pack {
      place = placements(player.tree, it).last() else continue
      if move.spot is none or it.twin is not none { move = Move { card, spot: place.spot } }
    }

    record.add(move)
    game.play(move)
  }

  record
}
