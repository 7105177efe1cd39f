// The draft: three players pick from their packs at once, and then pass them on.
import ./cards { Card, Move, Spot, attach }
import ./deck { Dealer }
import ./edition { Edition, latest }
import ./family { Family, Person, Sex, you }
import ./goals { Goal }
import ./rival
import ./scoring { Score, score }

pub const player_count = 3
pub const rounds = 3
pub const pack_size = 6

// A pack's last card is thrown away, so that every pick is a choice.
pub const picks_a_round = pack_size - 1
pub const turns = rounds * picks_a_round

pub const goals_each = 3
pub const founders_age = 27

// The person at the screen is the first player, and the other two are rivals.
pub const human = 0

pub data Pick { card: Card, is_seated: Bool }

pub data Player { tree: Family, goals: List<Goal>, pack: List<Card> = [], last_pick: Pick? = none }

pub fn Player.name(self) -> Str { @tree.people[you].name }
pub fn Player.score(self) -> Score { score(@tree, @goals) }

pub type Game {
  pub readonly players: List<Player>,
  pub readonly turn: Int,
  stock: List<Card>,
  edition: Edition,
}

pub type Foul = game_over | no_such_card

pub fn Game.new(deal: Int, take founder: Person, edition: Edition = latest) -> Game {
  var dealer = Dealer(deal, founder.name)
  stock = dealer.deck()
  goals = dealer.shuffled(Goal.all.map(goal => goal))
  founders = [founder, dealer.person(:female, founders_age), dealer.person(:male, founders_age)]

  var game = Game { players: [], turn: 0, stock, edition }
  for at, person in founders {
    tree = with_parents(Family(person), edit dealer)
    game.players.push(Player { tree, goals: goals[at * goals_each..(at + 1) * goals_each] })
  }

  game.open_packs()
  game
}

fn with_parents(take founder: Family, edit dealer: Dealer) -> Family {
  var tree = founder
  for parent in [dealer.person(:female, 49), dealer.person(:male, 51)] {
    tree.add_parent(parent, tree.home_of(you)) catch _ { panic("these parents suit any founder") }
  }

  tree
}

pub fn Game.is_over(self) -> Bool { @turn >= turns }

// Rounds and picks are counted from 1.
pub fn Game.round(self) -> Int { @turn / picks_a_round + 1 }
pub fn Game.pick(self) -> Int { @turn % picks_a_round + 1 }

// Who gets `player`'s pack next. Packs go left, then right, then left again.
pub fn Game.next_after(self, player: Int) -> Int {
  (player + (if @round() % 2 == 1 { 1 } else { player_count - 1 })) % player_count
}

// Plays one turn, in which the human makes `move` and each rival makes their own.
pub fn Game.play(edit self, move: Move) {
  // A move that's refused changes nothing, so the rivals don't get a free turn.
  claim if fails { identical(self, old self) } else { @turn == old @turn + 1 }

  if @is_over() { fail Foul.game_over }
  var picked: List<Player> = [after_move(@players[human], move)]
  for player in @players[1..] {
    choice = rival.choose(player.tree, player.goals, player.pack, turns - @turn, edition: @edition)
    picked.push(after_move(player, choice))
  }

  @players = picked
  @pass_packs()
  @turn += 1
  if @pick() == 1 and not @is_over() { @open_packs() }
}

fn after_move(player: Player, move: Move) -> Player {
  card = player.pack.get(move.card) else fail Foul.no_such_card
  var next = copy player
  if move.spot is some(spot) { next.tree = attach(player.tree, card, spot) }
  next.pack.remove(move.card)
  next.last_pick = Pick { card, is_seated: move.spot is not none }
  next
}

fn Game.pass_packs(edit self) {
  packs = @players.map(player => player.pack)
  for from, pack in packs { @players[@next_after(from)].pack = pack }
}

fn Game.open_packs(edit self) {
  for edit player in @players {
    player.pack = @stock[..pack_size]
    @stock.remove_range(0, pack_size)
  }
}

// The players who have the highest total. A tie is shared.
pub fn Game.winners(self) -> List<Int> {
  totals = @players.map(player => player.score().total())
  var found = List<Int>()
  for at, total in totals {
    if totals.all(other => other <= total) { found.push(at) }
  }

  found
}
