// Looks inside any project's rows, for the rules and for claims. A claim in main.stet keeps routes
// from calling these.
import server/private_rows { Private }
import server/store

pub fn open<T: Copy + Owned>(stored: Private<T>) -> read T {
  claim never panics

  stored.read(private_rows.read_as(stored.owner)) else panic("it has this owner")
}

pub fn opened<T: Copy + Owned>(stored: Private<T>?) -> read T? {
  claim never panics

  open(try stored)
}

// Only the row at `key` was added or edited, and it has never been another project's.
pub spec fn only_puts<K: store.SavedKey, T: store.Row + Copy + Owned, By: store.Indexes<K, Private<T>>>(
  before: store.Table<K, Private<T>, store.InMemory, By>,
  after: store.Table<K, Private<T>, store.InMemory, By>,
  key: K,
  project_id: Str,
) -> Bool {
  after.differs_only_at(before, key)
    and after.row(key)?.owner == project_id
    and (before.row(key) is none or before.row(key)?.owner == project_id)
}
