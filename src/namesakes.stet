// Finding the children whom a tutor can't tell apart by name.
import unicode

// For each name, whether another on the list is the same, but for capitals and spaces at its ends.
pub fn have_namesakes(names: [Text]) -> List<Bool> {
  claim result.size == names.size
  claim every i, name in names {
    result[i]
      == any j, other in names { j != i and unicode.name_key(other) == unicode.name_key(name) }
  }

  keys = names.map(name => unicode.name_key(name))

  // A name has a namesake if its first place on the list isn't its last.
  var first = Map<Text, Int>(), last = Map<Text, Int>()
  for at, key in keys {
    invariant every name_key, i in first { 0 <= i < at and keys[i] == name_key }
    invariant every name_key, i in last { 0 <= i < at and keys[i] == name_key }
    invariant every i in 0..at {
      first.get(keys[i]) is some(low) and last.get(keys[i]) is some(high) and low <= i <= high
    }

    if not first.has(key) { first[key] = at }
    last[key] = at
  }

  keys.map(key => first.get(key) != last.get(key))
}
