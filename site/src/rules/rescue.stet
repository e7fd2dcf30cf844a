// Reads a save, and rescues what it can from one that's damaged.
import json { Json }
import ./places { Place }
import ./progress { Progress, SavedTown }

// What could be read of a save. `progress` is none if that's nothing.
pub data Reading { progress: Progress?, is_damaged: Bool = false }

pub fn read_save(text: Str) -> Reading {
  // A sound save is read whole, and any other is reported.
  claim result.is_damaged == (json.try_decode<Progress>(text) is none)
  claim result.is_damaged or result.progress == json.try_decode<Progress>(text)

  if json.try_decode<Progress>(text) is some(progress) { return Reading { progress } }
  (found, towns) = (records_within<Place>(text), records_within<SavedTown>(text))
  saved_places = if found.is_empty() { none } else { found }
  Reading {
    progress: if towns.is_empty() { none } else { Progress { saved_places, towns } },
    is_damaged: true,
  }
}

// A damaged save may not be JSON at all, so this tries what's between each pair of braces.
fn records_within<T: Json>(text: Str) -> List<T> {
  var records = List<T>(), starts = List<Size>()
  for index, byte in text.bytes {
    if byte == '{' { starts.push(index) }
    if byte == '}' and starts.pop() is some(start) {
      records.push(json.try_decode<T>(text[start..index + 1]) else continue)
    }
  }

  records
}
