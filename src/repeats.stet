// Finds the items of a list that repeat an earlier one.

// The position of an item, and the number of later ones that are left out for being like it.
pub data Group { first: Size, left_out: Size = 0 }

// Items are alike if their keys are equal. The groups are in the order of their first items.
pub fn groups_of<T, K: Key + Copy>(items: [T], key_of: pure fn(T) -> K) -> List<Group> {
  var groups = Map<K, Group>()
  for at, item in items {
    key = key_of(item)
    if edit groups.get(key) is some(group) {
      group.left_out += 1
    } else {
      groups[key] = Group { first: at }
    }
  }

  groups.values()
}
