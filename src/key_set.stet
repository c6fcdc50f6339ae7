// A sorted set of keys that takes little memory, whatever order they're added in.
must only panic explicitly

part key_set_proofs

import sorted { SortedMap }
import ./listing { SortKey }

type Change = sorted.Entry<SortKey, Bool>

// Nearly all of the keys are in one list, so its memory depends on how many there are, where a
// SortedMap's can double with the order that they came in. Changes are put off and then made
// together, since each would move much of the list.
pub type KeySet {
  settled: List<SortKey>,
  pending: SortedMap<SortKey, Bool> = SortedMap.new(),  // whether each key is now present
}
  claim is_ascending(@settled) and @pending.is_valid()

spec fn is_ascending(keys: [SortKey]) -> Bool {
  every later in 0..keys.size {
    every earlier in 0..later { keys[earlier] < keys[later] }
  }
}

pub spec fn KeySet.has(self, key: SortKey) -> Bool { @pending.get(key) else @settled.has(key) }

spec fn comes_after(key: SortKey, last: SortKey?) -> Bool {
  if last is some(it) { it < key } else { true }
}

pub spec fn KeySet.has_first(self, first: [SortKey], last: SortKey?, count: Int) -> Bool {
  first.size <= count
    and is_ascending(first)
    and (every key in first { @has(key) and comes_after(key, last) })
    and every key: SortKey {
      if @has(key) and comes_after(key, last) and not first.has(key) {
        first.size == count and every earlier in first { earlier < key }
      }
    }
}

pub fn KeySet.new(room: Size) -> KeySet {
  var settled = List<SortKey>()
  settled.reserve_exact(room)
  KeySet { settled }
}

// Settling goes through the whole list, so a longer one waits for more changes.
fn KeySet.max_pending(self) -> Size { max(1_024, @settled.size / 32) }

pub fn KeySet.set(edit self, key: SortKey, is_present: Bool) {
  claim every other: SortKey {
    @has(other) == if other == key { is_present } else { (old self).has(other) }
  }

  _ = @pending.put(key, is_present)
  if @pending.size >= @max_pending() { @settle() }
}

// One step of merging keys with changes, which takes the merge past its next change.
data Stride {
  unchanged: Size,  // how many of the keys come before the change
  passed: Size,     // those, and the key that's changed if it's among the keys
}

fn stride_to(change: Change, keys: [SortKey]) -> Stride {
  claim result.unchanged <= result.passed <= keys.size
  claim every key in keys[..result.unchanged] { key < change.key }

  unchanged = keys.find_where(key => key >= change.key) else keys.size
  is_among_keys = keys.get(unchanged) == change.key
  Stride { unchanged, passed: if is_among_keys { unchanged + 1 } else { unchanged } }
}

fn KeySet.settle(edit self) {
  claim @pending.is_empty()
  claim every key: SortKey { @settled.has(key) == (old self).has(key) }

  changes = @pending.iter()
  spec whole = merged(@settled, changes.entries())
  proof merging_makes_changes(@settled, changes.entries())

  // A second list would take as much memory again. So this one is merged into a gap at its own
  // front, which runs from `kept` to `next`.
  @settled.reserve_exact(@pending.size)
  @settled.replace_range(0, 0, @pending.keys())
  var kept = 0, next = @pending.size
  for change in changes {
    invariant 0 <= kept and kept + _rest.entries().size <= next <= @settled.size
    invariant @settled[..kept] + merged(@settled[next..], _rest.entries()) == whole

    stride = stride_to(change, @settled[next..])
    proof merging_keeps_start(@settled[next..], [change] + _rest.entries(), stride.unchanged)
    @settled.copy_items(next, kept, stride.unchanged)
    kept += stride.unchanged
    next += stride.passed
    if change.value {
      @settled[kept] = change.key
      kept += 1
    }
  }

  @settled.remove_range(kept, next)
  @pending.clear()
}

// The first keys that come after `last`, or the first of all if that's none.
pub fn KeySet.first_after(self, last: SortKey?, count: Int) -> List<SortKey> {
  proved require count >= 0

  claim @has_first(result, last, count)

  changes = if last is some(it) { @pending.iter().greater_than(it) } else { @pending.iter() }
  var next = if last is some(it) { @settled.partition_point(key => key <= it) } else { 0 }

  // The loop makes the start of this merge, and stops once it has enough.
  spec whole = merged(@settled[next..], changes.entries())
  proof changes.is_ascending_when_valid()
  proof merging_makes_changes(@settled[next..], changes.entries())
  prove every key: SortKey { whole.has(key) == (@has(key) and comes_after(key, last)) }
  prove @has_first(whole[..min(count, whole.size)], last, count)

  var found = List<SortKey>()
  for change in changes {
    invariant found.size <= count and found + merged(@settled[next..], _rest.entries()) == whole

    ahead = @settled[next..].first_items(count - found.size)
    stride = stride_to(change, ahead)
    proof merging_keeps_start(@settled[next..], [change] + _rest.entries(), stride.unchanged)
    found.extend(ahead[..stride.unchanged])
    if found.size == count { return found }

    next += stride.passed
    if change.value { found.push(change.key) }
  }

  found.extend(@settled[next..].first_items(count - found.size))
  found
}
