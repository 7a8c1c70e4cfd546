// A loop over the rows that a change has touched.
import server/store { InMemory, Indexes, SavedKey, Table }

// Calls `visit` with the key, the old row and the new row of each one that was added, edited or
// removed. A table gives these only to `all_changes`, which tests a rule and stops at the first row
// that breaks it. So this passes it a rule that always holds.
pub fn for_each<K: SavedKey, V: Copy + Owned + Equal, By: Indexes<K, V>>(
  before: Table<K, V, InMemory, By>,
  after: Table<K, V, InMemory, By>,
  visit: fn(K, V?, V?),
) {
  _ = after.all_changes(before, (key, old_row, new_row) => {
    visit(key, old_row, new_row)
    true
  })
}
