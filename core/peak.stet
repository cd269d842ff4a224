// When to give back the room that a table has outgrown.
//
// A Map or a Set keeps its hash table after removals, and every copy of it gets one as large.

// The most items that a table has held since it was last shrunk, as of its latest removal.
pub type Peak { most: Int = 0 }

pub fn Peak.new() -> Peak { Peak {} }

// Call this after each removal, with the number of items that are left. If it returns true, shrink
// the table. That's once three quarters of them have gone, so those removals pay for the work.
pub fn Peak.should_shrink(edit self, left: Size) -> Bool {
  @most = max(@most, left + 1)
  if left >= @most / 4 { return false }
  @most = left
  true
}
