// Writes a unified diff.

import ./files { File, binary_heading, commit_prefix }
import ./hunks { Hunk, Line, has_newline }
import ./spelling { Spelling }

// Writes all that a patch has besides its own hunks.
internal fn write_file(edit out: List<u8>, file: File, has_hunks: Bool, plain_names: Bool) {
  is_shown_as_hunk = file.whole_change is some(:link(_) | :submodule(_))
  write_header(edit out, file, has_hunks or is_shown_as_hunk, plain_names)
  change = file.whole_change else return
  match change {
    :empty_file => {}
    :binary(blocks) => {
      text = concat([binary_heading, "\n", blocks.after, "\n", blocks.before, "\n"])
      out.append(text.replace("\n", file.newline.text))
    }
    :link(targets) => write_replacement(edit out, targets.before, targets.after)
    :submodule(commits) => write_replacement(
      edit out,
      concat([commit_prefix, commits.before, file.newline.text]),
      concat([commit_prefix, commits.after, file.newline.text]),
    )
  }
}

fn write_replacement(edit out: List<u8>, before: [u8], after: [u8]) {
  removed = before.split_inclusive('\n').map(text => Line { kind: :removed, text })
  added = after.split_inclusive('\n').map(text => Line { kind: :added, text })
  write_hunk(edit out, Hunk { old_offset: 0, new_offset: 0, lines: removed + added })
}

fn write_header(edit out: List<u8>, file: File, has_hunks: Bool, plain_names: Bool) {
  spelling = Spelling.of(file, has_hunks, plain_names)
  if file.is_git {
    write_field(edit out, file, "diff --git ", concat([spelling.old_name, " ", spelling.new_name]))
  }

  if file.git_mode is some(mode) {
    prefix = if file.action == :create { "new file mode " } else { "deleted file mode " }
    write_field(edit out, file, prefix, mode)
  }

  if file.mode_change is some(mode) {
    write_field(edit out, file, "old mode ", mode.before)
    write_field(edit out, file, "new mode ", mode.after)
  }

  if spelling.rename is some(paths) {
    write_field(edit out, file, "rename from ", paths.before)
    write_field(edit out, file, "rename to ", paths.after)
  }

  if file.index is some(index) {
    var line = concat([index.hashes.before, "..", index.hashes.after])
    if index.mode is some(mode) { line.append(concat([" ", mode])) }
    write_field(edit out, file, "index ", line)
  }

  if has_hunks {
    write_field(edit out, file, "--- ", spelling.old_side(file))
    write_field(edit out, file, "+++ ", spelling.new_side(file))
  }
}

fn write_field(edit out: List<u8>, file: File, prefix: Str, value: [u8]) {
  out.extend(prefix)
  out.extend(value)
  out.extend(file.newline.text)
}

internal fn write_hunk(edit out: List<u8>, hunk: Hunk) {
  before = range(hunk.old_offset, hunk.old_count())
  after = range(hunk.new_offset, hunk.new_count())
  out.extend("@@ -{before} +{after} @@\n")
  for line in hunk.lines {
    out.push(line.kind.mark)
    out.extend(line.text)
    if not has_newline(line.text) { out.extend("\n\\ No newline at end of file\n") }
  }
}

fn range(offset: Int, count: Size) -> Text {
  match count {
    0 => "{offset},0"
    1 => "{offset + 1}"
    else => "{offset + 1},{count}"
  }
}
