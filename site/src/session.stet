// The game in progress, which outlasts a reload and is the same in every tab.
import storage
import ./cards { Move }
import ./record { Checkpoint, Record }

live saved = storage.slot<Record?>("game", none)

// The game as it stood before this tab last changed it.
var checkpoint: Checkpoint? = none

pub live record = @saved.value
pub live game = @record?.replay_from(@checkpoint)
pub live can_take_back = @record?.can_take_back else false

pub fn begin(take record: Record) { @saved.set(record) }

pub fn make_move(move: Move) { change(record => record.add(move)) }
pub fn take_back() { change(record => record.take_back()) }
pub fn sit_out() { change(record => record.sit_out()) }

// A change only makes sense in the game that was on the screen, so it's dropped if another tab has
// played in the meantime.
fn change(make_change: fn(edit Record)) {
  seen = @record else return
  @checkpoint = @game.map(it => Checkpoint { record: seen, game: it })
  var changed = copy seen
  make_change(edit changed)
  @saved.change(it => if it == seen { it = copy changed })
}
