// How the hints that a town has had are counted.

// The hints that a town has had, up to its first win. One that was begun before hints were counted
// stays uncounted.
pub type Aid = hints(Size) | uncounted

// Only a save that was edited by hand can have a count that's too large to add to.
pub fn Aid.plus(self, more: Size) -> Aid {
  if self is :hints(count) and Size.of(count + more) is some(sum) {
    :hints(sum)
  } else {
    :uncounted
  }
}

pub spec fn is_no_less(after: Aid, before: Aid) -> Bool {
  if after is :hints(count) { before is :hints(least) and count >= least }
}
