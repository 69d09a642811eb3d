// Writes a unified diff.

import ./hunks { Hunk, has_newline }

internal fn write_hunk(edit out: List<u8>, hunk: Hunk) {
  before = range(hunk.old_offset, hunk.old_count())
  after = range(hunk.new_offset, hunk.new_count())
  out.extend("@@ -{before} +{after} @@\n")
  for line in hunk.lines {
    out.push(line.kind.mark)
    out.extend(line.text)
    if not has_newline(line.text) { out.extend("\n\\ No newline at end of file\n") }
  }
}

fn range(offset: Int, count: Size) -> Text {
  match count {
    0 => "{offset},0"
    1 => "{offset + 1}"
    else => "{offset + 1},{count}"
  }
}
