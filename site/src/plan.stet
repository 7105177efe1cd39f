// A pick that's under way: the card is in hand, and some people may have been chosen to go. The
// page goes on showing them, so a `shown` id is one in the family as it was before the pick.
import ./advice { Offer, begins_with, offers }
import ./cards { Card, Spot, attach }
import ./draft { Player }
import ./edition { Edition }
import ./family { Id }
import ./goals { Goal, steps_taken }
import ./room { Room, can_play, due_to_go, make_room }

// `due` is how many have to go in all, and `options` are the ways that are left to finish the pick.
// `starred` has those of the player's goals whose count one of them would raise.
pub data Plan {
  card: Card,
  goals: List<Goal>,
  room: Room,
  due: Int,
  options: List<Offer>,
  starred: List<Goal>,
}

pub fn Plan.new(player: Player, card: Card, edition: Edition, chosen: [Id]) -> Plan {
  claim result.options == offers(player, card, edition, chosen: chosen)
  claim every goal: Goal {
    result.starred.has(goal)
      == (player.goals.has(goal) and any leaving: List<Id> {
        any spot: Spot {
          begins_with(leaving, chosen)
            and can_play(player.tree, card, leaving, spot, edition)
            and make_room(player.tree, leaving) returns made
            and attach(made.rest, card, spot) returns grown
            and steps_taken(goal, grown) > steps_taken(goal, player.tree)
        }
      })
  }

  options = offers(player, card, edition, chosen: chosen)
  Plan {
    card,
    goals: player.goals,
    room: make_room(player.tree, chosen) catch _ { panic("only those who can go are chosen") },
    due: due_to_go(player.tree, card, edition),
    starred: player.goals.filter(
      goal => options.any(it => it.advances.any(step => step.goal == goal))
    ),
    options,
  }
}

// Whether the next choice is who goes, and not where the card is attached.
pub fn Plan.needs_room(self) -> Bool { @room.leaving.size < @due }

pub fn Plan.people_shown(self) -> Int { @room.rest.people.size + @room.gone.size }

// Someone's id among those who stay. It's none if they've been chosen to go.
pub fn Plan.id_of(self, shown: Id) -> Id? {
  var id = shown
  for gone in @room.leaving {
    if id == gone { return none }
    if id > gone { id -= 1 }
  }

  id
}

// The options that are left if `id` is chosen next.
pub fn Plan.through(self, id: Id) -> List<Offer> { @options.filter(it => @next_choice(it) == id) }

fn Plan.next_choice(self, option: Offer) -> Id {
  option.leaving.get(@room.leaving.size) else option.spot.anchor
}

// What a choice can still lead to. `losses` has the met goals that it loses, whatever comes next.
pub data Prospect { best: Int, is_exact: Bool, is_starred: Bool, losses: List<Goal> }

pub fn prospect(options: [Offer]) -> Prospect? {
  claim (result is none) == options.is_empty()
  claim if result is some(found) {
    (any it in options { it.gain == found.best })
      and (every it in options { it.gain <= found.best })
      and found.is_exact == (every it in options { it.gain == found.best })
      and found.is_starred == (any it in options { it.advances.size > 0 })
      and every goal: Goal {
        found.losses.has(goal) == every it in options { it.losses.has(goal) }
      }
  }

  best = try options.map(it => it.gain).max()
  Prospect {
    best,
    is_exact: options.all(it => it.gain == best),
    is_starred: options.any(it => not it.advances.is_empty()),
    losses: options[0].losses.filter(goal => options.all(it => it.losses.has(goal))),
  }
}

// Only a gain is shown in green.
pub fn Prospect.is_gain(self) -> Bool { @best > 0 }

// Whether someone can be chosen next, either to go or to have the card attached.
pub type Mark = open(Prospect) | closed | going

// Everyone's mark, by their shown id.
pub fn Plan.marks(self) -> List<Mark> {
  List.filled_by(@people_shown(), shown => {
    id = @id_of(shown) else return Mark.going
    Mark.open(prospect(@through(id)) else return Mark.closed)
  })
}
