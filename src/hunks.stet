// Lines and hunks. These are plain data, which nothing has checked until it's put in a Patch.

import ./meaning { new_side, old_side }
import ./writing

pub table LineKind | mark: u8 | is_in_old: Bool | is_in_new: Bool {
  context          | ' '      | true            | true
  removed          | '-'      | true            | false
  added            | '+'      | false           | true
}

internal table Newline | text: Str {
  lf                   | "\n"
  crlf                 | "\r\n"
}

// The text includes the line's ending, which only the last line of a file can lack.
pub data Line { kind: LineKind, text: List<u8> }

// Returns the text without its ending, which is LF or CR LF.
pub fn Line.content(self) -> [u8] {
  @text.strip_suffix("\r\n") else @text.strip_suffix("\n") else @text[..]
}

internal fn Line.ending(self) -> [u8] { @text[@content().size..] }

// An offset is the number of lines that come before the hunk, in the old file or in the new one.
pub data Hunk { old_offset: Int, new_offset: Int, lines: List<Line> }

// The counts aren't stored, so they can't disagree with the lines.
pub fn Hunk.old_count(self) -> Size {
  claim result == old_side(@lines).size

  @lines.count(line => line.kind.is_in_old)
}

pub fn Hunk.new_count(self) -> Size {
  claim result == new_side(@lines).size

  @lines.count(line => line.kind.is_in_new)
}

// Writes the hunk as it would appear in a unified diff.
pub fn Hunk.format(self) -> List<u8> {
  var out = List<u8>()
  writing.write_hunk(edit out, self)
  out
}

internal fn Hunk.old_end(self) -> Int { @old_offset + @old_count() }
internal fn Hunk.new_end(self) -> Int { @new_offset + @new_count() }

internal fn has_newline(text: [u8]) -> Bool { text.last() == '\n' }

// Returns the last line ending that the hunks show, or LF if they show none.
internal fn last_newline(hunks: [Hunk]) -> Newline {
  for hunk in reverse hunks {
    line = hunk.lines.last_where(each => has_newline(each.text)) else continue
    return if line.ending() == "\r\n" { :crlf } else { :lf }
  }

  :lf
}
