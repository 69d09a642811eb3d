// Finds a second patch for a file that already has one.

import ./patches { Patch }

// The paths are those of renames.
internal type SeenNames {
  old_names: Set<List<u8>>,
  new_names: Set<List<u8>>,
  old_paths: Set<List<u8>>,
  new_paths: Set<List<u8>>,
}

internal fn SeenNames.new() -> SeenNames {
  SeenNames { old_names: Set(), new_names: Set(), old_paths: Set(), new_paths: Set() }
}

internal spec fn SeenNames.has(self, patch: Patch) -> Bool {
  patch.file is some(file)
    and @old_names.has(file.old_name)
    and @new_names.has(file.new_name)
    and if file.rename is some(rename) {
      @old_paths.has(rename.before) and @new_paths.has(rename.after)
    }
}

// Returns false if an earlier patch had the same old name or the same new name, or if one rename
// starts where another ends.
internal fn SeenNames.add(edit self, patch: Patch) -> Bool {
  file = patch.file else panic("it was read with a header")
  if file.rename is some(rename) {
    if @new_paths.has(rename.before) or @old_paths.has(rename.after) { return false }
    @old_paths.add(rename.before)
    @new_paths.add(rename.after)
  }

  @old_names.add(file.old_name) and @new_names.add(file.new_name)
}
