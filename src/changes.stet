// What it means for the parts to hold what was picked. None of this is compiled.

part lemmas/changes

import ./contents { is_ended }
import ./hunks { Hunk, Line, LineKind }
import ./meaning { old_end_of }

// The chosen part has the changes that are picked, in order, and the remainder has the others.
// Positions are compared in the two files that the whole patch describes, and not in the middle.
pub spec fn follow_picks(
  whole: [Hunk],
  picks: [List<Bool>],
  chosen: [Hunk],
  remainder: [Hunk],
) -> Bool {
  follow_picks_but(whole, picks, chosen, remainder, loose_ends(whole))
}

pub spec fn follow_picks_but(
  whole: [Hunk],
  picks: [List<Bool>],
  chosen: [Hunk],
  remainder: [Hunk],
  aside: [List<u8>],
) -> Bool {
  are_same(changes(chosen, :removed), picked(whole, picks, :removed, true), aside)
    and read_the_same(changes(chosen, :added), picked(whole, picks, :added, true), aside)
    and read_the_same(changes(remainder, :removed), picked(whole, picks, :removed, false), aside)
    and are_same(changes(remainder, :added), picked(whole, picks, :added, false), aside)
}

// A line with no newline gains one while others follow it, so either part may have to change it.
// These are the texts of such lines, with a newline and without. Most patches have none.
pub spec fn loose_ends(hunks: [Hunk]) -> [List<u8>] {
  claim every hunk in hunks { has_loose_ends(result, hunk.lines) }

  last = hunks.last() else return []
  loose_ends(hunks[..hunks.size - 1]) + loose_ends_in(last.lines)
}

pub spec fn has_loose_ends(aside: [List<u8>], lines: [Line]) -> Bool {
  every line in lines { is_ended(line.text) or has_each_ending(aside, line.text) }
}

pub spec fn has_each_ending(aside: [List<u8>], text: List<u8>) -> Bool {
  aside.has(text) and aside.has(text + ['\n']) and aside.has(text + ['\r', '\n'])
}

pub spec fn are_same(a: [Change], b: [Change], aside: [List<u8>]) -> Bool {
  without(a, aside) == without(b, aside)
}

pub spec fn read_the_same(a: [Change], b: [Change], aside: [List<u8>]) -> Bool {
  without(a, aside).map(change => change.text) == without(b, aside).map(change => change.text)
}

pub spec fn without(all: [Change], aside: [List<u8>]) -> [Change] {
  all.filter(change => not aside.has(change.text))
}

// A line that's removed or added, and how many lines come before it in the file that has it.
pub spec data Change { offset: Int, text: List<u8> }

// The lines that the hunks remove from the old file, or add to the new one.
pub spec fn changes(hunks: [Hunk], kind: LineKind) -> [Change] {
  hunks.flat_map(hunk => numbered(marks_of(hunk.lines, kind), offset_of(hunk, kind)))
}

// Whether two lists of hunks remove the same lines of the old file, and add the same texts in the
// same order.
pub spec fn have_same_lines_changed(a: [Hunk], b: [Hunk]) -> Bool {
  changes(a, :removed) == changes(b, :removed) and added_lines(a) == added_lines(b)
}

pub spec fn added_lines(hunks: [Hunk]) -> [Line] {
  hunks.flat_map(hunk => hunk.lines.filter(line => line.kind == :added))
}

// Those of them that are picked, or those that aren't.
pub spec fn picked(
  hunks: [Hunk],
  picks: [List<Bool>],
  kind: LineKind,
  is_picked: Bool,
) -> [Change] {
  last = hunks.last() else return []
  n = hunks.size - 1
  picked(hunks[..n], picks, kind, is_picked) + numbered(
    picked_marks(last.lines, picks.get(n) else [], kind, is_picked),
    offset_of(last, kind),
  )
}

// A line of one of the two files, and whether it's one of the changes that are being listed.
pub spec data Mark { text: List<u8>, is_listed: Bool }

pub spec fn marks_of(lines: [Line], kind: LineKind) -> [Mark] {
  lines
    .filter(line => line.kind == kind or line.kind == :context)
    .map(line => Mark { text: line.text, is_listed: line.kind != :context })
}

pub spec fn picked_marks(lines: [Line], picks: [Bool], kind: LineKind, is_picked: Bool) -> [Mark] {
  last = lines.last() else return []
  n = lines.size - 1
  mark = Mark { text: last.text, is_listed: last.kind == kind and picks.get(n) == is_picked }
  picked_marks(lines[..n], picks, kind, is_picked)
    + if last.kind == kind or last.kind == :context { [mark] } else { [] }
}

pub spec fn numbered(marks: [Mark], offset: Int) -> [Change] {
  last = marks.last() else return []
  n = marks.size - 1
  numbered(marks[..n], offset)
    + if last.is_listed { [Change { offset: offset + n, text: last.text }] } else { [] }
}

pub spec fn offset_of(hunk: Hunk, kind: LineKind) -> Int {
  if kind == :added { hunk.new_offset } else { hunk.old_offset }
}
