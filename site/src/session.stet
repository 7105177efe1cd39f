// The game in progress, which outlasts a reload and is the same in every tab.
import storage
import ./cards { Move }
import ./record { Record }

live saved = storage.slot<Record?>("game", none)

pub live record = @saved.value
pub live game = @record?.replay()

pub fn begin(take record: Record) { @saved.set(record) }

// A move only makes sense in the game that was on the screen, so it's dropped if another tab has
// played in the meantime.
pub fn make_move(move: Move) {
  seen = @record
  @saved.change(it => if it == seen and edit it is some(current) { current.moves.push(move) })
}
