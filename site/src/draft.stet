// The draft: three players pick from their packs at once, and then pass them on.
import ./cards { Card, Move, attach, is_attached }
import ./deck { Dealer }
import ./edition { Edition, latest }
import ./family { Family, Person, Sex, generation_gap, you }
import ./goals { Goal }
import ./rival
import ./room { NoRoom, due_to_go, is_legal, make_room }
import ./scoring { Score, score, worth }

pub const player_count = 3
pub const rounds = 3
pub const pack_size = 6

// A pack's last card is thrown away, so that every pick is a choice.
pub const picks_a_round = pack_size - 1
pub const turns = rounds * picks_a_round

pub const goals_each = 3

// The rivals are this old, and so is a player who gives no age. The deck was made to suit it.
pub const usual_age = 27

pub const youngest_player = 8
pub const oldest_player = 60
pub type PlayerAge = Int where youngest_player <= it <= oldest_player

// The person at the screen is the first player, and the other two are rivals.
pub const human = 0

pub data Pick { card: Card, is_seated: Bool, sent_home: List<Person> = [] }

// `sent_home` has everyone who has gone in this game, in order.
pub data Player {
  tree: Family,
  goals: List<Goal>,
  pack: List<Card> = [],
  last_pick: Pick? = none,
  sent_home: List<Person> = [],
}

pub fn Player.name(self) -> Str { @tree.people[you].name }
pub fn Player.score(self) -> Score { score(@tree, @goals) }

pub type Game {
  pub readonly players: List<Player>,
  pub readonly turn: Int,
  stock: List<Card>,
  pub readonly edition: Edition,
}
  claim @players.size == 3 and 0 <= @turn <= 15
  claim every player in @players { player.goals.size == 3 }
  // Each round has five picks from packs of six.
  claim every player in @players {
    player.pack.size == if @turn == 15 { 1 } else { 6 - @turn % 5 }
  }

pub type Foul = game_over | no_such_card

pub fn Game.new(deal: Int, take founder: Person, edition: Edition = latest) -> Game {
  require youngest_player <= founder.age <= oldest_player
  claim result.players[0].tree.people[you] == founder
  claim every at in 1..3 { result.players[at].tree.people[you].age == 27 }

  var dealer = Dealer(deal, founder.name)
  var stock = dealer.deck()
  goals = dealer.shuffled(Goal.all.map(goal => goal))
  founders = [founder, dealer.person(:female, usual_age), dealer.person(:male, usual_age)]

  var players = List<Player>()
  for at, person in founders {
    tree = with_parents(Family(person), edit dealer)
    players.push(Player { tree, goals: goals[at * goals_each..(at + 1) * goals_each] })
  }

  open_packs(edit players, edit stock)
  Game { players, turn: 0, stock, edition }
}

// The parents are 49 and 51, unless they have to be older to be a generation above the founder.
fn with_parents(take founder: Family, edit dealer: Dealer) -> Family {
  claim result.people[you] == founder.people[you]

  var tree = founder
  mothers_age = max(49, tree.people[you].age + generation_gap)
  for parent in [dealer.person(:female, mothers_age), dealer.person(:male, mothers_age + 2)] {
    tree.add_parent(parent, tree.home_of(you)) catch _ { panic("these parents suit any founder") }
  }

  tree
}

// A deal number gives the same cards and goals, whatever your age.
pub proof fn age_changes_no_deal(deal: Int, founder: Person, age: PlayerAge, edition: Edition) {
  require 8 <= founder.age <= 60
  claim if Game(deal, founder, edition: edition) returns one
      and Game(deal, Person { ..founder, age }, edition: edition) returns other {
    one.stock == other.stock and every at in 0..3 {
      one.players[at].pack == other.players[at].pack
        and one.players[at].goals == other.players[at].goals
    }
  }
}

pub fn Game.is_over(self) -> Bool { @turn >= turns }

// Rounds and picks are counted from 1.
pub fn Game.round(self) -> Int { @turn / picks_a_round + 1 }
pub fn Game.pick_number(self) -> Int { @turn % picks_a_round + 1 }

// Who gets `player`'s pack next. Packs go left, then right, then left again.
pub fn Game.next_after(self, player: Int) -> Int {
  (player + (if @round() % 2 == 1 { 1 } else { player_count - 1 })) % player_count
}

// Whether `after` has the same goals as `before`, and just what the move makes of their family.
spec fn has_made(before: Player, move: Move, after: Player, edition: Edition) -> Bool {
  is_legal(before.tree, before.pack, move, edition)
    and make_room(before.tree, move.leaving) returns room
    and after.goals == before.goals
    and after.tree.people[you] == before.tree.people[you]
    and after.sent_home == before.sent_home + room.gone
    and after.last_pick == Pick {
      card: before.pack[move.card],
      is_seated: move.spot is not none,
      sent_home: room.gone,
    }
    and match move.spot {
      none => after.tree == before.tree
      some(spot) => is_attached(room.rest, before.pack[move.card], spot, after.tree)
    }
}

spec fn without(pack: [Card], at: Size) -> [Card] {
  require at < pack.size

  pack[..at] + pack[at + 1..]
}

// Each rival goes by their own tree, goals and pack, whatever the human does.
fn Game.move_of(self, at: Size, humans_move: Move) -> Move {
  require at < player_count and not @is_over()
  claim if at == 0 {
    result == humans_move
  } else {
    result == rival.choose(
      @players[at].tree,
      @players[at].goals,
      @players[at].pack,
      15 - @turn,
      edition: @edition,
    )
  }

  if at == human { return humans_move }
  player = @players[at]
  rival.choose(player.tree, player.goals, player.pack, turns - @turn, edition: @edition)
}

// Plays one turn, in which the human makes `move` and each rival makes their own.
pub fn Game.play(edit self, move: Move) {
  spec before = old @players

  // A move that's refused changes nothing, so the rivals don't get a free turn.
  claim if fails { identical(self, old self) } else { @turn == old @turn + 1 }
  claim succeeds
    == (old @turn < 15 and is_legal(before[0].tree, before[0].pack, move, old @edition))
  claim if succeeds {
    every at in 0..3 {
      has_made(before[at], (old self).move_of(at, move), @players[at], old @edition)
    }
  }

  // Each player stays who they were, so their age never changes.
  claim every at in 0..3 { @players[at].tree.people[you] == before[at].tree.people[you] }

  // The rest of each pack goes left, right in the second round, and left again in the third.
  claim if succeeds and @turn != 5 and @turn != 10 {
    @stock == old @stock and every at in 0..3 {
      next = (at + (if 5 <= old @turn < 10 { 2 } else { 1 })) % 3
      @players[next].pack == without(before[at].pack, (old self).move_of(at, move).card)
    }
  }

  // A new round's packs come off the stock, so no card is dealt twice.
  claim if succeeds and (@turn == 5 or @turn == 10) {
    old @stock == @players[0].pack + @players[1].pack + @players[2].pack + @stock
  }

  if @is_over() { fail Foul.game_over }
  var picked = List<Player>()
  for at, player in @players {
    invariant picked.size == at
    invariant every done in 0..at {
      has_made(@players[done], @move_of(done, move), picked[done], @edition)
        and picked[done].pack == without(@players[done].pack, @move_of(done, move).card)
    }

    picked.push(after_move(player, @move_of(at, move), @edition))
  }

  @players = @with_packs_passed(picked)
  @turn += 1
  if @turn % picks_a_round == 0 and @turn < turns { open_packs(edit @players, edit @stock) }
}

fn after_move(player: Player, move: Move, edition: Edition) -> Player {
  claim succeeds == is_legal(player.tree, player.pack, move, edition)
  claim if succeeds {
    has_made(player, move, result, edition) and result.pack == without(player.pack, move.card)
  }

  card = player.pack.get(move.card) else fail Foul.no_such_card
  due = if move.spot is none { 0 } else { due_to_go(player.tree, card, edition) }
  if move.leaving.size != due { fail NoRoom.wrong_number }
  room = make_room(player.tree, move.leaving)

  var next = copy player
  if move.spot is some(spot) { next.tree = attach(room.rest, card, spot) }
  next.pack.remove(move.card)
  next.sent_home.extend(room.gone)
  next.last_pick = Pick { card, is_seated: move.spot is not none, sent_home: room.gone }
  next
}

fn Game.with_packs_passed(self, players: [Player]) -> List<Player> {
  require players.size == player_count
  claim result.size == 3
  claim every at in 0..3 {
    result[at] == Player { ..players[at], pack: result[at].pack }
  }

  claim every at in 0..3 { result[@next_after(at)].pack == players[at].pack }

  var passed: List<Player> = players
  for from in 0..player_count { passed[@next_after(from)].pack = players[from].pack }
  passed
}

fn open_packs(edit players: List<Player>, edit stock: List<Card>) {
  require players.size == player_count
  claim players.size == 3
  claim every at in 0..3 {
    players[at] == Player { ..old players[at], pack: old stock[6 * at..6 * at + 6] }
  }

  claim stock == old stock[18..]

  for at in 0..player_count {
    players[at].pack = stock[at * pack_size..(at + 1) * pack_size]
  }

  stock.remove_range(0, player_count * pack_size)
}

// The players who have the highest total. A tie is shared.
pub fn Game.winners(self) -> List<Int> {
  claim 1 <= result.size <= 3 and every at in result { 0 <= at < 3 }
  claim every at, player in @players {
    result.has(at) == every other in @players {
      worth(other.tree, other.goals) <= worth(player.tree, player.goals)
    }
  }

  totals = @players.map(player => player.score().total())
  highest = totals.max() else panic("there are three players")
  var found = List<Int>()
  for at, total in totals {
    if total == highest { found.push(at) }
  }

  found
}
