// Finds a name that would have to be both a file and a folder.

internal spec fn is_inside(inner: [u8], outer: [u8]) -> Bool {
  inner.get(outer.size) == '/' and inner[..outer.size] == outer
}

// Returns the index of a name, and that of another which is inside a folder of that name.
internal fn find_clash(names: [[u8]]) -> (Size, Size)? {
  claim if result is some((outer, inner)) {
    outer < names.size and inner < names.size and is_inside(names[inner], names[outer])
  } else {
    every inner in names {
      every outer in names { not is_inside(inner, outer) }
    }
  }

  var indexes = Map<[u8], Size>(), sizes = Set<Int>()
  for i, name in names {
    invariant every earlier in names[..i] { indexes.has(earlier) and sizes.has(earlier.size) }
    invariant every key, index in indexes { index < names.size and names[index] == key }

    indexes[name] = i
    sizes.add(name.size)
  }

  for inner, name in names {
    for at, byte in name {
      invariant every outer in names { outer.size >= at or not is_inside(name, outer) }

      // Without the test of its size, a very deep name would be hashed again for each folder.
      if byte == '/' and sizes.has(at) and indexes.get(name[..at]) is some(outer) {
        return (outer, inner)
      }
    }
  }

  none
}
