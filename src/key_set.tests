import u128
import ./listing { Bookmark }
import ./samples { odd_serials }

pub fn has_few_pending(keys: KeySet) -> Bool { keys.pending.size < keys.max_pending() }

type Pick = Int where 0 <= it < 8

fn key_of(serial: Pick, is_worn: Bool) -> SortKey {
  Bookmark {
    serial: odd_serials[serial],
    total: if is_worn { u128.max_value } else { u128.zero },
  }.sort_key()
}

type Step = add(Pick, Bool) | remove(Pick, Bool) | settle

test "keys read as a plain set does, whenever their changes are settled" (steps: List<Step>) {
  var keys = KeySet(room: 0), plain = Set<SortKey>()
  for step in steps {
    match step {
      :add(serial, is_worn) => {
        keys.set(key_of(serial, is_worn), is_present: true)
        plain.add(key_of(serial, is_worn))
      }
      :remove(serial, is_worn) => {
        keys.set(key_of(serial, is_worn), is_present: false)
        plain.swap_remove(key_of(serial, is_worn))
      }
      :settle => keys.settle()
    }

    all = plain.keys().sorted()
    for count in [0, 1, 3, 17] {
      expect keys.first_after(none, count) == all.first_items(count)
      for last in [key_of(0, true), key_of(4, true), key_of(2, false), key_of(7, false)] {
        expect keys.first_after(last, count) == all.filter(it => it > last).first_items(count)
      }
    }
  }
}
