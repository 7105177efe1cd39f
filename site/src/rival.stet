// How a rival picks. They see only their own tree, their own goals and the pack in their hand.
// They rate every legal move, first by their headway toward those goals, and make the best.
import ./cards { Card, Move, attach }
import ./edition { Edition, latest }
import ./family { Family }
import ./goals { Goal }
import ./headway { Stake, stake_in, total_headway }
import ./old_rivals { OldRival, old_rival }
import ./room { Seating, is_legal, make_room, seatings }
import ./scoring { score, worth }

// How the family would stand after a move.
data Rating { headway: Int, points: Int }
data Candidate { move: Move, rating: Rating }

// What a family is rated by. `picks_left` is how many come after this one.
data Aims { goals: [Goal], picks_left: Int, edition: Edition, judgment: Judgment }

// How headway is measured. Today's rival has a stake in each goal.
type Judgment = today(List<Stake>) | earlier(OldRival)

// `turns_left` includes this one.
pub fn choose(
  tree: Family,
  goals: [Goal],
  pack: [Card],
  turns_left: Int,
  edition: Edition = latest,
) -> Move {
  require not pack.is_empty() and turns_left >= 1
  spec aims = aims_of(tree, goals, turns_left, edition)
  claim is_legal(tree, pack, result, edition)

  // No move that the rules allow would get further, or as far and with more points.
  claim every move: Move {
    if is_legal(tree, pack, move, aims.edition) {
      is_as_good(rating_of(tree, pack, result, aims), rating_of(tree, pack, move, aims))
    }
  }

  best(candidates(tree, pack, aims_of(tree, goals, turns_left, edition))).move
}

fn aims_of(tree: Family, goals: [Goal], turns_left: Int, edition: Edition) -> Aims {
  claim result.goals == goals and result.picks_left == turns_left - 1 and result.edition == edition

  picks_left = turns_left - 1
  standing = score(tree, goals)
  judgment: Judgment = match old_rival(edition, tree, standing, picks_left) {
    none => :today(standing.goals.map(it => stake_in(it, tree, standing.ties, picks_left)))
    some(rival) => :earlier(rival)
  }

  Aims { goals, picks_left, edition, judgment }
}

// Progress toward the goals comes first, and points only break a tie.
spec fn is_as_good(a: Rating, b: Rating) -> Bool {
  a.headway > b.headway or (a.headway == b.headway and a.points >= b.points)
}

spec fn rating_of(tree: Family, pack: [Card], move: Move, aims: Aims) -> Rating {
  require move.card < pack.size

  spot = move.spot else return rate_waiting(tree, aims)
  grown = attach(make_room(tree, move.leaving).rest, pack[move.card], spot) catch _ {
    return rate_waiting(tree, aims)
  }

  rate(grown, aims)
}

fn best(options: [Candidate]) -> Candidate {
  require not options.is_empty()
  claim options.has(result)
  claim every other in options { is_as_good(result.rating, other.rating) }

  options.max_by(it => (it.rating.headway, it.rating.points)) else panic("there is an option")
}

fn candidates(tree: Family, pack: [Card], aims: Aims) -> List<Candidate> {
  require not pack.is_empty()
  claim every it in result { is_rated(tree, pack, it, aims) }
  claim result.size >= 1 and result[0].move.spot is none
  claim every move: Move {
    if is_legal(tree, pack, move, aims.edition) and move.spot is not none {
      any it in result { it.move == move }
    }
  }

  // Waiting is listed first, so that it wins a tie.
  var options: List<Candidate> = [
    Candidate { move: Move { card: 0 }, rating: rate_waiting(tree, aims) },
  ]
  for index in 0..pack.size { options.append(candidates_with(tree, pack, index, aims)) }

  options
}

fn candidates_with(tree: Family, pack: [Card], card: Size, aims: Aims) -> List<Candidate> {
  require card < pack.size
  claim every it in result { is_rated(tree, pack, it, aims) }
  claim every move: Move {
    if move.card == card and is_legal(tree, pack, move, aims.edition) and move.spot is not none {
      any it in result { it.move == move }
    }
  }

  seatings(tree, pack[card], aims.edition).map(it => weigh(tree, pack, card, it, aims))
}

spec fn is_rated(tree: Family, pack: [Card], option: Candidate, aims: Aims) -> Bool {
  opaque
  is_legal(tree, pack, option.move, aims.edition)
    and option.rating == rating_of(tree, pack, option.move, aims)
}

fn weigh(tree: Family, pack: [Card], card: Size, seating: Seating, aims: Aims) -> Candidate {
  proved require card < pack.size and seating.is_true_of(tree, pack[card], aims.edition)
  claim result.move == Move { card, spot: seating.spot, leaving: seating.leaving }
  claim is_rated(tree, pack, result, aims)

  move = Move { card, spot: seating.spot, leaving: seating.leaving }
  Candidate { move, rating: rate(seating.grown, aims) }
}

// With a later pick for every seat, a rival would rather wait than seat someone for one point. In a
// full portrait, waiting keeps no seat.
fn rate_waiting(tree: Family, aims: Aims) -> Rating {
  var rating = rate(tree, aims)
  if 0 < tree.free_seats() <= aims.picks_left { rating.points += 1 }
  rating
}

fn rate(tree: Family, aims: Aims) -> Rating {
  claim result.points == worth(tree, aims.goals)

  standing = score(tree, aims.goals)
  headway = match aims.judgment {
    :today(stakes) => total_headway(tree, standing, aims.picks_left, stakes)
    :earlier(rival) => rival.headway(tree, standing, aims.picks_left)
  }

  Rating { headway, points: standing.total() }
}
