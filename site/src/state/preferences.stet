// How this instructor measures, whichever course is open.
import json { Json }
import storage
import ../rules/units { Units }

data Preferences is Json { units: Units = :feet }

live store = storage.slot("preferences", Preferences {})

pub live units = @store.value.units

pub fn set_units(chosen: Units) { @store.change(it => it.units = chosen) }
