// Writes a unified diff.

import ./files { File, Transition, binary_heading, commit_prefix }
import ./hunks { Hunk, Line, has_newline }
import ./names { quoted, spelled, unquoted }
import ./plain_names { plain_names_alone, plain_names_with_hunks, plain_path }

// Writes all that a patch has besides its own hunks.
internal fn write_file(edit out: List<u8>, file: File, has_hunks: Bool, plain_names: Bool) {
  is_shown_as_hunk = file.whole_change is some(:link(_) | :submodule(_))
  write_header(edit out, file, has_hunks or is_shown_as_hunk, plain_names)
  change = file.whole_change else return
  match change {
    :empty_file => {}
    :binary(blocks) => {
      text = concat([binary_heading, "\n", blocks.after, "\n", blocks.before, "\n"])
      out.append(text.replace("\n", file.newline.text))
    }
    :link(targets) => write_replacement(edit out, targets.before, targets.after)
    :submodule(commits) => write_replacement(
      edit out,
      concat([commit_prefix, commits.before, file.newline.text]),
      concat([commit_prefix, commits.after, file.newline.text]),
    )
  }
}

fn write_replacement(edit out: List<u8>, before: [u8], after: [u8]) {
  removed = before.split_inclusive('\n').map(text => Line { kind: :removed, text })
  added = after.split_inclusive('\n').map(text => Line { kind: :added, text })
  write_hunk(edit out, Hunk { old_offset: 0, new_offset: 0, lines: removed + added })
}

fn write_header(edit out: List<u8>, file: File, has_hunks: Bool, plain_names: Bool) {
  rename: Transition? = if file.is_deep_rename and not has_hunks {
    Transition {
      before: without_first_folder(file.old_name),
      after: without_first_folder(file.new_name),
    }
  } else {
    file.rename
  }

  (old_name, new_name) = if not plain_names {
    usual_names(file, has_hunks)
  } else if has_hunks {
    plain_names_with_hunks(file)
  } else {
    plain_names_alone(file, rename)
  }

  if file.is_git {
    write_field(edit out, file, "diff --git ", concat([old_name, " ", new_name]))
  }

  if file.git_mode is some(mode) {
    prefix = if file.action == :create { "new file mode " } else { "deleted file mode " }
    write_field(edit out, file, prefix, mode)
  }

  if file.mode_change is some(mode) {
    write_field(edit out, file, "old mode ", mode.before)
    write_field(edit out, file, "new mode ", mode.after)
  }

  if rename is some(paths) {
    for (prefix, path) in [("rename from ", paths.before[..]), ("rename to ", paths.after[..])] {
      write_field(
        edit out,
        file,
        prefix,
        if plain_names { plain_path(path) } else { spelled(path) },
      )
    }
  }

  if file.index is some(index) {
    var line = concat([index.hashes.before, "..", index.hashes.after])
    if index.mode is some(mode) { line.append(concat([" ", mode])) }
    write_field(edit out, file, "index ", line)
  }

  if has_hunks {
    write_field(edit out, file, "--- ", side(file, old_name, file.action != :create))
    write_field(edit out, file, "+++ ", side(file, new_name, file.action != :delete))
  }
}

fn without_first_folder(name: [u8]) -> List<u8> {
  full = unquoted(name)
  copy (full.cut('/').1 else panic("a deep prefix has folders"))
}

fn write_field(edit out: List<u8>, file: File, prefix: Str, value: [u8]) {
  out.extend(prefix)
  out.extend(value)
  out.extend(file.newline.text)
}

// With no --- and +++ to go by, GNU patch needs quotes around a name that has a space, and git
// needs them to tell a name from a CR after it. Unless there's a rename to go by, git also needs
// them on the new name if the old one has them.
fn usual_names(file: File, has_hunks: Bool) -> (List<u8>, List<u8>) {
  is_unclear = file.old_name.has(' ')
    or file.new_name.has(' ')
    or file.newline == :crlf
    or (file.rename is none and has_quotes(file.old_name) and not has_quotes(file.new_name))
  if has_hunks or not is_unclear { return (file.old_name, file.new_name) }
  (quoted(unquoted(file.old_name)), quoted(unquoted(file.new_name)))
}

fn has_quotes(name: [u8]) -> Bool { name.starts_with("\"") }

// Returns what follows --- or +++.
fn side(file: File, name: [u8], exists: Bool) -> List<u8> {
  // Without a tab after it, `patch` would end the name at its first space.
  if exists {
    return concat([name, if name.has(' ') { "\t" } else { "" }])
  }

  if file.is_git or file.old_name == file.new_name { return copy "/dev/null".bytes }

  // The file may go by either name, so this keeps both, and says that it's missing as diff -N does.
  concat([name, "\t1970-01-01 00:00:00 +0000"])
}

internal fn write_hunk(edit out: List<u8>, hunk: Hunk) {
  before = range(hunk.old_offset, hunk.old_count())
  after = range(hunk.new_offset, hunk.new_count())
  out.extend("@@ -{before} +{after} @@\n")
  for line in hunk.lines {
    out.push(line.kind.mark)
    out.extend(line.text)
    if not has_newline(line.text) { out.extend("\n\\ No newline at end of file\n") }
  }
}

fn range(offset: Int, count: Size) -> Text {
  match count {
    0 => "{offset},0"
    1 => "{offset + 1}"
    else => "{offset + 1},{count}"
  }
}
