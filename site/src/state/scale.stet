// The unit that she weighs in. It's kept apart from the box, so no step or file holds it.
import storage
import ../job/units { Unit }

live saved = storage.slot("unit", Unit.grams)
pub live unit = @saved.value

pub fn weigh_in(chosen: Unit) { @saved.set(chosen) }
