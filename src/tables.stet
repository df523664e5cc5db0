// What the store's tables can't do by themselves.
import server/store

pub fn remove_all<K: store.SavedKey, V: store.Row + Copy + Owned, By: store.Indexes<K, V>>(
  edit rows: store.Table<K, V, store.InMemory, By>,
  keys: [K],
) {
  claim every key: K {
    identical(rows.row(key), if keys.has(key) { none } else { (old rows).row(key) })
  }

  for done, key in keys {
    invariant every other: K {
      identical(rows.row(other), if keys[..done].has(other) { none } else { (old rows).row(other) })
    }

    rows.remove(key)
  }
}
