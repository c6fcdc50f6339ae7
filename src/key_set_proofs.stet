// What it means to merge a KeySet's two lists, and the lemmas that its proofs use.
part of key_set

// These keys with those changes made, where both are in order.
spec fn merged(keys: [SortKey], changes: [Change]) -> [SortKey] {
  decreases keys.size + changes.size

  if changes.is_empty() { return keys }
  if not keys.is_empty() and keys[0] < changes[0].key {
    return [keys[0]] + merged(keys[1..], changes)
  }

  others = if not keys.is_empty() and keys[0] == changes[0].key { keys[1..] } else { keys }
  rest = merged(others, changes[1..])
  if changes[0].value { [changes[0].key] + rest } else { rest }
}

proof fn merging_makes_changes(keys: [SortKey], changes: [Change]) {
  require is_ascending(keys)
  require every later in 0..changes.size {
    every earlier in 0..later { changes[earlier].key < changes[later].key }
  }

  decreases keys.size + changes.size

  claim every key: SortKey {
    merged(keys, changes).has(key)
      == ((any change in changes { change.key == key and change.value })
        or (keys.has(key) and every change in changes { change.key != key }))
  }

  claim is_ascending(merged(keys, changes))

  if not changes.is_empty() {
    if not keys.is_empty() and keys[0] < changes[0].key {
      merging_makes_changes(keys[1..], changes)
    } else if not keys.is_empty() and keys[0] == changes[0].key {
      merging_makes_changes(keys[1..], changes[1..])
    } else {
      merging_makes_changes(keys, changes[1..])
    }
  }
}

// The keys that come before the first change stay as they are.
proof fn merging_keeps_start(keys: [SortKey], changes: [Change], count: Int) {
  require not changes.is_empty() and 0 <= count <= keys.size
  require every key in keys[..count] { key < changes[0].key }
  decreases count

  claim merged(keys, changes) == keys[..count] + merged(keys[count..], changes)

  if count > 0 { merging_keeps_start(keys[1..], changes, count - 1) }
}
