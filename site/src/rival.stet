// How a rival picks. They see only their own tree, their own goals and the pack in their hand.
import ./cards { Card, Move, attach }
import ./edition { Edition, first_headway, latest }
import ./family { Family }
import ./goals { Goal, Progress }
import ./groundwork { has_groundwork }
import ./kinship { Blood }
import ./reach { is_within_reach }
import ./room { Seating, is_legal, make_room, seatings }
import ./scoring { score, worth }

// How the family would stand after a move.
data Rating { headway: Int, points: Int }
data Candidate { move: Move, rating: Rating }

// What a family is rated by. `picks_left` is how many come after this one, and `stakes` has an
// entry for each goal.
data Aims { goals: [Goal], picks_left: Int, edition: Edition, stakes: List<Stake> }

// `ceiling` is the most headway that a goal can have, if a move leaves it out of reach. `can_wait`
// says whether it would still be within reach after a discard.
data Stake { ceiling: Int, can_wait: Bool }

// `turns_left` includes this one.
pub fn choose(
  tree: Family,
  goals: [Goal],
  pack: [Card],
  turns_left: Int,
  edition: Edition = latest,
) -> Move {
  require not pack.is_empty() and turns_left >= 1
  spec aims = aims_of(tree, goals, turns_left, edition)
  claim is_legal(tree, pack, result, edition)

  // No move that the rules allow would get further, or as far and with more points.
  claim every move: Move {
    if is_legal(tree, pack, move, aims.edition) {
      is_as_good(rating_of(tree, pack, result, aims), rating_of(tree, pack, move, aims))
    }
  }

  best(candidates(tree, pack, aims_of(tree, goals, turns_left, edition))).move
}

// A move that leaves a goal out of reach gains nothing by it. It keeps the steps that were already
// taken, or else a rival would never fill the last seat that two goals are waiting for.
fn aims_of(tree: Family, goals: [Goal], turns_left: Int, edition: Edition) -> Aims {
  claim result.goals == goals and result.picks_left == turns_left - 1 and result.edition == edition

  picks_left = turns_left - 1
  standing = score(tree, goals)
  stakes = standing.goals.map(progress => {
    is_open = is_within_reach(progress, tree, turns_left, edition)
    Stake {
      ceiling: if is_open {
        headway_on(progress, tree, standing.ties, picks_left, edition)
      } else {
        0
      },
      can_wait: is_within_reach(progress, tree, picks_left, edition),
    }
  })

  Aims { goals, picks_left, edition, stakes }
}

// Progress toward the goals comes first, and points only break a tie.
spec fn is_as_good(a: Rating, b: Rating) -> Bool {
  a.headway > b.headway or (a.headway == b.headway and a.points >= b.points)
}

spec fn rating_of(tree: Family, pack: [Card], move: Move, aims: Aims) -> Rating {
  require move.card < pack.size

  spot = move.spot else return rate_waiting(tree, aims)
  grown = attach(make_room(tree, move.leaving).rest, pack[move.card], spot) catch _ {
    return rate_waiting(tree, aims)
  }

  rate(grown, aims)
}

fn best(options: [Candidate]) -> Candidate {
  require not options.is_empty()
  claim options.has(result)
  claim every other in options { is_as_good(result.rating, other.rating) }

  options.max_by(it => (it.rating.headway, it.rating.points)) else panic("there is an option")
}

fn candidates(tree: Family, pack: [Card], aims: Aims) -> List<Candidate> {
  require not pack.is_empty()
  claim every it in result { is_rated(tree, pack, it, aims) }
  claim result.size >= 1 and result[0].move.spot is none
  claim every move: Move {
    if is_legal(tree, pack, move, aims.edition) and move.spot is not none {
      any it in result { it.move == move }
    }
  }

  // Waiting is listed first, so that it wins a tie.
  var options: List<Candidate> = [
    Candidate { move: Move { card: 0 }, rating: rate_waiting(tree, aims) },
  ]
  for index in 0..pack.size { options.append(candidates_with(tree, pack, index, aims)) }

  options
}

fn candidates_with(tree: Family, pack: [Card], card: Size, aims: Aims) -> List<Candidate> {
  require card < pack.size
  claim every it in result { is_rated(tree, pack, it, aims) }
  claim every move: Move {
    if move.card == card and is_legal(tree, pack, move, aims.edition) and move.spot is not none {
      any it in result { it.move == move }
    }
  }

  seatings(tree, pack[card], aims.edition).map(it => weigh(tree, pack, card, it, aims))
}

spec fn is_rated(tree: Family, pack: [Card], option: Candidate, aims: Aims) -> Bool {
  opaque
  is_legal(tree, pack, option.move, aims.edition)
    and option.rating == rating_of(tree, pack, option.move, aims)
}

fn weigh(tree: Family, pack: [Card], card: Size, seating: Seating, aims: Aims) -> Candidate {
  proved require card < pack.size and seating.is_true_of(tree, pack[card], aims.edition)
  claim result.move == Move { card, spot: seating.spot, leaving: seating.leaving }
  claim is_rated(tree, pack, result, aims)

  move = Move { card, spot: seating.spot, leaving: seating.leaving }
  Candidate { move, rating: rate(seating.grown, aims) }
}

// With a later pick for every seat, a rival would rather wait than seat someone for one point. In a
// full portrait, waiting keeps no seat.
fn rate_waiting(tree: Family, aims: Aims) -> Rating {
  var rating = rate(tree, aims)
  if 0 < tree.free_seats() <= aims.picks_left { rating.points += 1 }
  rating
}

fn rate(tree: Family, aims: Aims) -> Rating {
  claim result.points == worth(tree, aims.goals)

  standing = score(tree, aims.goals)
  var headway = 0
  for at, progress in standing.goals {
    headway += match aims.edition {
      :first => first_headway(progress, tree, standing.ties)

      // These rivals went on with a goal that was out of reach.
      :second => headway_on(progress, tree, standing.ties, aims.picks_left, :second)
      :third | :fourth => headway_in_reach(progress, tree, standing.ties, aims, aims.stakes[at])
    }
  }

  Rating { headway, points: standing.total() }
}

fn headway_in_reach(
  progress: Progress,
  tree: Family,
  ties: [Blood?],
  aims: Aims,
  stake: Stake,
) -> Int {
  made = headway_on(progress, tree, ties, aims.picks_left, aims.edition)
  if is_within_reach(progress, tree, aims.picks_left, aims.edition) { return made }

  // A goal that a discard would put out of reach too is no reason to keep anyone from going home.
  if aims.edition.can_make_room() and not stake.can_wait { return stake.ceiling }
  min(made, stake.ceiling)
}

// Headway is counted in fractions of a point, which are so small that no half step is rounded.
const parts_of_a_point = 240

claim every goal: Goal { parts_of_a_point % (2 * goal.need) == 0 }

// A step is worth its share of the goal's reward, and beginning a goal, by groundwork or by a first
// step, is worth half a step more. The reward counts again once it's won, so that a rival leans
// toward finishing one goal before edging toward another.
fn headway_on(
  progress: Progress,
  tree: Family,
  ties: [Blood?],
  picks_left: Int,
  edition: Edition,
) -> Int {
  goal = progress.goal
  is_begun = progress.steps() > 0 or has_groundwork(goal, tree, ties, picks_left, edition)
  half_steps = 2 * progress.steps() + (if is_begun { 1 } else { 0 })
  parts_of_a_point / (2 * goal.need) * goal.reward * half_steps
    + parts_of_a_point * progress.points()
}
