// The best scores, as the browser keeps them. They have a slot of their own, so that letting a
// colony go doesn't touch them.
import storage
import ../life/colony { Colony }
import ../life/founders { Founder }
import ../tank/bests { Bests }

live saved = storage.slot("bests", Bests())

pub fn of(founder: Founder) -> Int? { @saved.value.of(founder) }

// Returns whether this line's score is its founder's new best.
pub fn record(take line: Colony) -> Bool { @saved.change(it => it.record(line)) }
