// Who sits where in the photograph.
import ./family { Family, Id, seats, you }
import ./layout { lay_out }

const back_seats = 5
const middle_seats = 6
const front_seats = 5

claim back_seats + middle_seats + front_seats == seats

// Each row from the back to the front, with none for an empty chair. You sit at the front among the
// youngest, the eldest are in the middle, and the rest are behind them.
pub fn pose(tree: Family) -> List<List<Id?>> {
  by_age =
    List.filled_by(tree.people.size - 1, at => Id(at + 1)).sorted_by(id => tree.people[id].age)
  front_end = min(front_seats - 1, by_age.size)
  back_end = max(front_end, by_age.size - middle_seats)

  // A row keeps the tree's order from left to right, so that each branch tends to stay together.
  cells = lay_out(tree).cells
  back = by_age[front_end..back_end].sorted_by(id => cells[id].column)
  middle = by_age[back_end..].sorted_by(id => cells[id].column)
  var front = by_age[..front_end].sorted_by(id => cells[id].column)
  front.insert(front.size / 2, you)
  [centered(back, back_seats), centered(middle, middle_seats), centered(front, front_seats)]
}

fn centered(ids: [Id], chairs: Size) -> List<Id?> {
  var row = List<Id?>.filled(chairs, none)
  for at, id in ids { row[(chairs - ids.size + 1) / 2 + at] = id }
  row
}
