// Finds the items of a list that repeat an earlier one.

// The position of an item, and the number of later ones that are left out for being like it.
pub data Group { first: Size, left_out: Size = 0 }

// Items are alike if their keys are equal. The groups are in the order of their first items.
pub fn groups_of<T, K: Key + Copy>(items: [T], key_of: pure fn(T) -> K) -> List<Group> {
  claim every group in result {
    group.first < items.size
      and (every earlier in 0..group.first { key_of(items[earlier]) != key_of(items[group.first]) })
      and 1 + group.left_out == items.count(item => key_of(item) == key_of(items[group.first]))
  }

  claim every item in items {
    any group in result { key_of(items[group.first]) == key_of(item) }
  }

  claim every at in 1..result.size { result[at - 1].first < result[at].first }

  var groups = Map<K, Group>()
  for at, item in items {
    invariant every key, group in groups {
      group.first < at
        and key_of(items[group.first]) == key
        and (every earlier in 0..group.first { key_of(items[earlier]) != key })
        and 1 + group.left_out == items[..at].count(each => key_of(each) == key)
    }

    invariant every earlier in 0..at { groups.has(key_of(items[earlier])) }
    invariant every i in 1..groups.size { groups.value_at(i - 1).first < groups.value_at(i).first }

    key = key_of(item)
    if edit groups.get(key) is some(group) {
      group.left_out += 1
    } else {
      groups[key] = Group { first: at }
    }
  }

  groups.values()
}
