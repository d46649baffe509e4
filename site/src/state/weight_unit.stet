// The unit that she weighs in. It's kept apart from the box, so no step or file holds it.
import storage
import ../job/units { Unit }

live saved = storage.slot("unit", Unit.grams)
pub live chosen = @saved.value

pub fn choose(unit: Unit) { @saved.set(unit) }
