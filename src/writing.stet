// Writes a unified diff.

import ./files { File }
import ./hunks { Hunk, has_newline }

internal fn write_header(edit out: List<u8>, file: File) {
  newline = file.newline.text
  if file.is_git {
    out.append(concat(["diff --git ", file.old_name, " ", file.new_name, newline]))
  }

  if file.git_mode is some(mode) {
    out.append(concat([
      if file.action == :create { "new" } else { "deleted" },
      " file mode ",
      mode,
      newline,
    ]))
  }

  out.append(concat(["--- ", side(file, file.old_name, file.action != :create), newline]))
  out.append(concat(["+++ ", side(file, file.new_name, file.action != :delete), newline]))
}

// Returns what follows --- or +++.
fn side(file: File, name: [u8], exists: Bool) -> List<u8> {
  // Without a tab after it, `patch` would end the name at its first space.
  if exists {
    return concat([name, if name.has(' ') { "\t" } else { "" }])
  }

  if file.is_git or file.old_name == file.new_name { return copy "/dev/null".bytes }

  // The file may go by either name, so this keeps both, and says that it's missing as diff -N does.
  concat([name, "\t1970-01-01 00:00:00 +0000"])
}

internal fn write_hunk(edit out: List<u8>, hunk: Hunk) {
  before = range(hunk.old_offset, hunk.old_count())
  after = range(hunk.new_offset, hunk.new_count())
  out.extend("@@ -{before} +{after} @@\n")
  for line in hunk.lines {
    out.push(line.kind.mark)
    out.extend(line.text)
    if not has_newline(line.text) { out.extend("\n\\ No newline at end of file\n") }
  }
}

fn range(offset: Int, count: Size) -> Text {
  match count {
    0 => "{offset},0"
    1 => "{offset + 1}"
    else => "{offset + 1},{count}"
  }
}
