// Finds a name that would have to be both a file and a folder.

// Returns the index of a name, and that of another which is inside a folder of that name.
internal fn find_clash(names: [List<u8>]) -> (Size, Size)? {
  var indexes = Map<List<u8>, Size>(), sizes = Set<Int>()
  for i, name in names {
    indexes[name] = i
    sizes.add(name.size)
  }

  for inner, name in names {
    for at, byte in name {
      // Without the test of its size, a very deep name would be hashed again for each folder.
      if byte == '/' and sizes.has(at) and indexes.get(name[..at]) is some(outer) {
        return (outer, inner)
      }
    }
  }

  none
}
