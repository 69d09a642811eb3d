// What a patch means. The claims are written in these terms, and none of this is compiled.

import ./contents { are_lines }
import ./hunks { Hunk, Line }

// Stands for any file, of any size, in a claim.
pub spec data AnyFile { lines: List<List<u8>> }

pub spec fn old_side(lines: [Line]) -> [List<u8>] {
  lines.filter(line => line.kind != :added).map(line => line.text)
}

pub spec fn new_side(lines: [Line]) -> [List<u8>] {
  lines.filter(line => line.kind != :removed).map(line => line.text)
}

// Whether the hunks turn `before` into `after`. They're in order, each one's old side is in
// `before` at its old offset, its new side is in `after` at its new offset, and the files are
// otherwise the same.
pub spec fn turns(hunks: [Hunk], before: [List<u8>], after: [List<u8>]) -> Bool {
  turns_part(hunks, before, after, 0, 0)
}

// The same, for parts of the two files that start after these many lines.
pub spec fn turns_part(
  hunks: [Hunk],
  before: [List<u8>],
  after: [List<u8>],
  old_skipped: Int,
  new_skipped: Int,
) -> Bool {
  last = hunks.last() else return before == after
  old_start = last.old_offset - old_skipped
  new_start = last.new_offset - new_skipped
  old_end = old_start + old_side(last.lines).size
  new_end = new_start + new_side(last.lines).size
  0 <= old_start
    and old_end <= before.size
    and 0 <= new_start
    and new_end <= after.size
    and before[old_start..old_end] == old_side(last.lines)
    and after[new_start..new_end] == new_side(last.lines)
    and before[old_end..] == after[new_end..]
    and turns_part(
      hunks[..hunks.size - 1],
      before[..old_start],
      after[..new_start],
      old_skipped,
      new_skipped,
    )
}

// The file, with each hunk's old side replaced by its new side.
pub spec fn patched(hunks: [Hunk], file: [List<u8>]) -> [List<u8>] {
  last = hunks.last() else return file
  end = last.old_offset + old_side(last.lines).size
  if last.old_offset < 0 or end > file.size { return file }
  patched(hunks[..hunks.size - 1], file[..last.old_offset]) + new_side(last.lines) + file[end..]
}

pub spec fn old_end_of(hunk: Hunk) -> Int { hunk.old_offset + old_side(hunk.lines).size }
pub spec fn new_end_of(hunk: Hunk) -> Int { hunk.new_offset + new_side(hunk.lines).size }

// Whether no hunk overlaps or touches the one before it, and each one's two offsets agree, so that
// the stretch before it is as long in the new file as in the old one.
pub spec fn is_orderly(hunks: [Hunk]) -> Bool {
  (hunks.size == 0 or 0 <= hunks[0].old_offset == hunks[0].new_offset) and are_apart(hunks)
}

pub spec fn are_apart(hunks: [Hunk]) -> Bool {
  every i in 1..hunks.size {
    ends_before(hunks[i - 1], hunks[i].old_offset, hunks[i].new_offset, 1)
  }
}

// Whether a hunk ends the same number of lines before both offsets, and at least `gap` lines.
pub spec fn ends_before(hunk: Hunk, old_offset: Int, new_offset: Int, gap: Int) -> Bool {
  gap <= old_offset - old_end_of(hunk) == new_offset - new_end_of(hunk)
}

// Whether both sides of each hunk are lines that a file could have, so that nothing follows a line
// with no newline.
pub spec fn are_sound(hunks: [Hunk]) -> Bool {
  every i, hunk in hunks { is_sound(hunk.lines, i == hunks.size - 1) }
}

pub spec fn is_sound(lines: [Line], may_end: Bool) -> Bool {
  are_lines(old_side(lines), may_end) and are_lines(new_side(lines), may_end)
}

pub spec fn has_change(hunk: Hunk) -> Bool { hunk.lines.any(line => line.kind != :context) }

// A line's ending, which is CR LF, LF or nothing.
pub spec fn ending_of(text: [u8]) -> [u8] {
  if text.last() != '\n' {
    []
  } else if text.get(text.size - 2) == '\r' {
    ['\r', '\n']
  } else {
    ['\n']
  }
}

// Whether two lists of hunks differ only in their lines' texts.
pub spec fn has_same_shape(a: [Hunk], b: [Hunk]) -> Bool {
  a.size == b.size and every i in 0..a.size {
    a[i].old_offset == b[i].old_offset
      and a[i].new_offset == b[i].new_offset
      and a[i].lines.size == b[i].lines.size
      and every at in 0..a[i].lines.size { a[i].lines[at].kind == b[i].lines[at].kind }
  }
}

// The rule of the package: for any file that `whole` applies to, `chosen` applies to it too,
// `remainder` takes that to what `whole` gives, and `undo` takes it back.
pub spec fn is_division(whole: [Hunk], chosen: [Hunk], remainder: [Hunk], undo: [Hunk]) -> Bool {
  every before: AnyFile {
    every after: AnyFile {
      if turns(whole, before.lines, after.lines) {
        goes_by(chosen, remainder, undo, before.lines, patched(chosen, before.lines), after.lines)
      }
    }
  }
}

pub spec fn goes_by(
  chosen: [Hunk],
  remainder: [Hunk],
  undo: [Hunk],
  before: [List<u8>],
  middle: [List<u8>],
  after: [List<u8>],
) -> Bool {
  turns(chosen, before, middle) and turns(remainder, middle, after) and turns(undo, middle, before)
}

// Hunks give only one result for a file.
pub proof fn one_result(hunks: [Hunk], before: [List<u8>], after: [List<u8>]) {
  require turns(hunks, before, after)
  claim after == patched(hunks, before)

  if hunks.last() is some(last) {
    one_result(hunks[..hunks.size - 1], before[..last.old_offset], after[..last.new_offset])
  }
}

// Hunks for the start of a file, and hunks for the rest of it, make hunks for all of it.
internal proof fn joined(
  first: [Hunk],
  before: [List<u8>],
  after: [List<u8>],
  second: [Hunk],
  old_rest: [List<u8>],
  new_rest: [List<u8>],
) {
  require turns(first, before, after),
    turns_part(second, old_rest, new_rest, before.size, after.size)
  claim turns(first + second, before + old_rest, after + new_rest)

  if second.last() is some(last) {
    old_start = last.old_offset - before.size
    new_start = last.new_offset - after.size
    joined(
      first,
      before,
      after,
      second[..second.size - 1],
      old_rest[..old_start],
      new_rest[..new_start],
    )
  }
}

// A hunk can be replaced by several that do the same to its lines.
internal proof fn replaced(
  hunks: [Hunk],
  groups: [List<Hunk>],
  before: [List<u8>],
  after: [List<u8>],
) {
  require turns(hunks, before, after), groups.size == hunks.size
  require every i in 0..hunks.size { does_the_same(groups[i], hunks[i]) }
  claim turns(groups.flat_map(group => group), before, after)

  if hunks.last() is some(last) {
    n = hunks.size - 1
    (old_head, new_head) = (before[..last.old_offset], after[..last.new_offset])
    (old_lines, new_lines) = (old_side(last.lines), new_side(last.lines))
    earlier = groups[..n].flat_map(group => group)
    replaced(hunks[..n], groups[..n], old_head, new_head)
    joined(earlier, old_head, new_head, groups[n], old_lines, new_lines)
  }
}

internal spec fn does_the_same(pieces: [Hunk], hunk: Hunk) -> Bool {
  turns_part(pieces, old_side(hunk.lines), new_side(hunk.lines), hunk.old_offset, hunk.new_offset)
}

internal proof fn sides_join(a: [Line], b: [Line]) {
  claim old_side(a + b) == old_side(a) + old_side(b)
  claim new_side(a + b) == new_side(a) + new_side(b)
}
