// Recognizes a diff that may compare two folders, as `git diff --no-index old new` does. It's
// applied inside one of them, so old/f and new/f are then one path.

import ./files { File }
import ./names { prefix_in, unquoted }
import ./picker { Picker }

// What a diff's old names and its new ones start with, such as a/ and b/, or a/old/ and b/new/.
internal type Prefixes { before: List<u8>, after: List<u8> }

// Returns the diff's prefixes, each with its top folder. That's none unless the files that exist
// before the diff are all under one top folder, and so are those that exist after it.
internal fn Prefixes.with_top_folders(pickers: [Picker]) -> Prefixes? {
  prefixes = try Prefixes.of(pickers)
  var old_names = List<List<u8>>(), new_names = List<List<u8>>()
  for picker in pickers {
    file = picker.whole.file else continue
    if file.action != :create { old_names.push(unquoted(file.old_name)) }
    if file.action != :delete { new_names.push(unquoted(file.new_name)) }
  }

  Prefixes {
    before: try shared_top(old_names, prefixes.before),
    after: try shared_top(new_names, prefixes.after),
  }
}

// Returns what follows the prefix in the name that one of the diff's files has, while it exists.
internal fn Prefixes.path_of(self, file: File, is_renamed: Bool) -> List<u8> {
  if is_renamed or file.action == :create {
    copy unquoted(file.new_name)[@after.size..]
  } else {
    copy unquoted(file.old_name)[@before.size..]
  }
}

// A rename shows where the prefixes end, and failing that, a new or deleted file does. Any other
// file's names may differ in their top folders too.
fn Prefixes.of(pickers: [Picker]) -> Prefixes? {
  at = try (pickers.find_where(picker => picker.whole.has(:rename))
    else pickers.find_where(picker => picker.whole.file?.action is some(:create | :delete)))
  file = try pickers[at].whole.file
  Prefixes {
    before: try prefix_in(file.old_name, file.old_path()),
    after: try prefix_in(file.new_name, file.new_path()),
  }
}

// Returns the prefix and the folder after it, if all of the names start with those.
fn shared_top(names: [List<u8>], prefix: [u8]) -> List<u8>? {
  path = try (try names.first()).strip_prefix(prefix)
  top = concat([prefix, path[..(try path.find('/')) + 1]])
  if names.all(name => name.starts_with(top)) { top } else { none }
}
