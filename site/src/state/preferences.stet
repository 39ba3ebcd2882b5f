// How this instructor measures, whichever course is open.
import json { Json }
import storage
import ../rules/pacing { Pace }
import ../rules/units { Units }

data Preferences is Json { units: Units = :feet, pace: Pace = 30 }

live store = storage.slot("preferences", Preferences {})

pub live units = @store.value.units
pub live pace = @store.value.pace

pub fn set_units(chosen: Units) { @store.change(it => it.units = chosen) }
pub fn set_pace(chosen: Pace) { @store.change(it => it.pace = chosen) }
