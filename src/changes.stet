// What it means for the parts to hold what was picked. None of this is compiled.

import ./hunks { Hunk, Line, LineKind }

// A line that's removed or added, and how many lines come before it in the file that has it.
pub spec data Change { offset: Int, text: List<u8> }

// The lines that the hunks remove from the old file, or add to the new one.
pub spec fn changes(hunks: [Hunk], kind: LineKind) -> [Change] {
  hunks.flat_map(hunk => numbered(marks_of(hunk.lines, kind), offset_of(hunk, kind)))
}

// A line of one of the two files, and whether it's one of the changes that are being listed.
pub spec data Mark { text: List<u8>, is_listed: Bool }

pub spec fn marks_of(lines: [Line], kind: LineKind) -> [Mark] {
  lines
    .filter(line => line.kind == kind or line.kind == :context)
    .map(line => Mark { text: line.text, is_listed: line.kind != :context })
}

pub spec fn numbered(marks: [Mark], offset: Int) -> [Change] {
  last = marks.last() else return []
  n = marks.size - 1
  numbered(marks[..n], offset)
    + if last.is_listed { [Change { offset: offset + n, text: last.text }] } else { [] }
}

pub spec fn offset_of(hunk: Hunk, kind: LineKind) -> Int {
  if kind == :added { hunk.new_offset } else { hunk.old_offset }
}

internal spec fn have_same_changes(a: [Hunk], b: [Hunk]) -> Bool {
  changes(a, :removed) == changes(b, :removed) and changes(a, :added) == changes(b, :added)
}

internal proof fn numbered_joins(a: [Mark], b: [Mark], offset: Int) {
  claim numbered(a + b, offset) == numbered(a, offset) + numbered(b, offset + a.size)

  if b.size > 0 { numbered_joins(a, b[..b.size - 1], offset) }
}
