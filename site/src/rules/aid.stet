// How the hints that a town has had are counted.

// The hints that a town has had, up to its first win. One that was begun before hints were counted
// stays uncounted.
pub type Aid = hints(Size) | uncounted

// Only a save that was edited by hand can have a count that's too large to add to.
pub fn Aid.plus(self, more: Size) -> Aid {
  if self is :hints(count) and Size.of(count + more) is some(sum) {
    :hints(sum)
  } else {
    :uncounted
  }
}

pub spec fn is_no_less(after: Aid, before: Aid) -> Bool {
  if after is :hints(count) { before is :hints(least) and count >= least }
}

// Adds a tab's new hints to the count that's saved. `known` is the count as that tab knows it, new
// hints included.
pub fn merged_count(saved: Size, known: Size, new_hints: Size) -> Aid {
  // The save may have gone back since the tab read it, as when it's cleared and begun again. The
  // hints that it has lost are then added too, or a win could be called unaided after a hint.
  Aid.hints(saved).plus(max(new_hints, known - saved))
}
