// A saved game is replayed from its deal, so it needs the rules and the rivals that it began with.
// A change to either makes a new edition, and the old way is kept for those games alone.
import json { Json }

// These names are saved. Each edition changed this much, and old_rivals.stet keeps the old rivals:
// - first: the game as it first was, in which nobody could go home.
// - second: rivals count groundwork only if a real card could build on it.
// - third: rivals ignore a goal that's out of reach.
// - fourth: anyone can send people home to make room. So rivals no longer think that seats limit a
//   goal, and keep nobody for a goal that a discard would put out of reach too.
pub type Edition = first | second | third | fourth
pub Edition is Json

pub const latest: Edition = :fourth

// This is a rule of play, and says nothing about how a rival thinks.
pub fn Edition.can_make_room(self) -> Bool { self == :fourth }
