// What it means for the parts to hold what was picked. None of this is compiled.

import ./contents { is_ended }
import ./hunks { Hunk, Line, LineKind }

// The chosen part has the changes that are picked, in order, and the remainder has the others.
// Positions are compared in the two files that the whole patch describes, and not in the middle.
pub spec fn follow_picks(
  whole: [Hunk],
  picks: [List<Bool>],
  chosen: [Hunk],
  remainder: [Hunk],
) -> Bool {
  follow_picks_but(whole, picks, chosen, remainder, loose_ends(whole))
}

pub spec fn follow_picks_but(
  whole: [Hunk],
  picks: [List<Bool>],
  chosen: [Hunk],
  remainder: [Hunk],
  aside: [List<u8>],
) -> Bool {
  are_same(changes(chosen, :removed), picked(whole, picks, :removed, true), aside)
    and read_the_same(changes(chosen, :added), picked(whole, picks, :added, true), aside)
    and read_the_same(changes(remainder, :removed), picked(whole, picks, :removed, false), aside)
    and are_same(changes(remainder, :added), picked(whole, picks, :added, false), aside)
}

// A line with no newline gains one while others follow it, so either part may have to change it.
// These are the texts of such lines, with a newline and without. Most patches have none.
pub spec fn loose_ends(hunks: [Hunk]) -> [List<u8>] {
  claim every hunk in hunks { has_loose_ends(result, hunk.lines) }

  last = hunks.last() else return []
  loose_ends(hunks[..hunks.size - 1]) + loose_ends_in(last.lines)
}

spec fn loose_ends_in(lines: [Line]) -> [List<u8>] {
  claim has_loose_ends(result, lines)

  last = lines.last() else return []
  loose_ends_in(lines[..lines.size - 1])
    + if is_ended(last.text) { [] } else { [last.text, last.text + ['\n']] }
}

pub spec fn has_loose_ends(aside: [List<u8>], lines: [Line]) -> Bool {
  every line in lines {
    is_ended(line.text) or (aside.has(line.text) and aside.has(line.text + ['\n']))
  }
}

pub spec fn are_same(a: [Change], b: [Change], aside: [List<u8>]) -> Bool {
  without(a, aside) == without(b, aside)
}

pub spec fn read_the_same(a: [Change], b: [Change], aside: [List<u8>]) -> Bool {
  without(a, aside).map(change => change.text) == without(b, aside).map(change => change.text)
}

pub spec fn without(all: [Change], aside: [List<u8>]) -> [Change] {
  all.filter(change => not aside.has(change.text))
}

// A line that's removed or added, and how many lines come before it in the file that has it.
pub spec data Change { offset: Int, text: List<u8> }

// The lines that the hunks remove from the old file, or add to the new one.
pub spec fn changes(hunks: [Hunk], kind: LineKind) -> [Change] {
  hunks.flat_map(hunk => numbered(marks_of(hunk.lines, kind), offset_of(hunk, kind)))
}

// Those of them that are picked, or those that aren't.
pub spec fn picked(
  hunks: [Hunk],
  picks: [List<Bool>],
  kind: LineKind,
  is_picked: Bool,
) -> [Change] {
  last = hunks.last() else return []
  n = hunks.size - 1
  picked(hunks[..n], picks, kind, is_picked) + numbered(
    picked_marks(last.lines, picks.get(n) else [], kind, is_picked),
    offset_of(last, kind),
  )
}

// A line of one of the two files, and whether it's one of the changes that are being listed.
pub spec data Mark { text: List<u8>, is_listed: Bool }

pub spec fn marks_of(lines: [Line], kind: LineKind) -> [Mark] {
  lines
    .filter(line => line.kind == kind or line.kind == :context)
    .map(line => Mark { text: line.text, is_listed: line.kind != :context })
}

pub spec fn picked_marks(lines: [Line], picks: [Bool], kind: LineKind, is_picked: Bool) -> [Mark] {
  last = lines.last() else return []
  n = lines.size - 1
  mark = Mark { text: last.text, is_listed: last.kind == kind and picks.get(n) == is_picked }
  picked_marks(lines[..n], picks, kind, is_picked)
    + if last.kind == kind or last.kind == :context { [mark] } else { [] }
}

pub spec fn numbered(marks: [Mark], offset: Int) -> [Change] {
  last = marks.last() else return []
  n = marks.size - 1
  numbered(marks[..n], offset)
    + if last.is_listed { [Change { offset: offset + n, text: last.text }] } else { [] }
}

pub spec fn offset_of(hunk: Hunk, kind: LineKind) -> Int {
  if kind == :added { hunk.new_offset } else { hunk.old_offset }
}

internal spec fn have_same_changes(a: [Hunk], b: [Hunk]) -> Bool {
  changes(a, :removed) == changes(b, :removed) and changes(a, :added) == changes(b, :added)
}

internal proof fn numbered_joins(a: [Mark], b: [Mark], offset: Int) {
  claim numbered(a + b, offset) == numbered(a, offset) + numbered(b, offset + a.size)

  if b.size > 0 { numbered_joins(a, b[..b.size - 1], offset) }
}

// The marks, with those that are set aside no longer listed.
internal spec fn unlisting(marks: [Mark], aside: [List<u8>]) -> [Mark] {
  marks.map(mark => Mark {
    text: mark.text,
    is_listed: mark.is_listed and not aside.has(mark.text),
  })
}

internal spec fn listed_texts(marks: [Mark], aside: [List<u8>]) -> [List<u8>] {
  marks.filter(mark => mark.is_listed and not aside.has(mark.text)).map(mark => mark.text)
}

internal proof fn numbered_without(marks: [Mark], offset: Int, aside: [List<u8>]) {
  claim without(numbered(marks, offset), aside) == numbered(unlisting(marks, aside), offset)
  claim without(numbered(marks, offset), aside).map(change => change.text)
    == listed_texts(marks, aside)

  if marks.size > 0 { numbered_without(marks[..marks.size - 1], offset, aside) }
}

internal proof fn marks_of_join(a: [Line], b: [Line]) {
  claim marks_of(a + b, :removed) == marks_of(a, :removed) + marks_of(b, :removed)
  claim marks_of(a + b, :added) == marks_of(a, :added) + marks_of(b, :added)
}

internal proof fn last_picked_mark(
  lines: [Line],
  picks: [Bool],
  kind: LineKind,
  is_picked: Bool,
  aside: [List<u8>],
) {
  require 0 < lines.size <= picks.size

  spec n = lines.size - 1
  spec all = picked_marks(lines, picks, kind, is_picked)
  spec earlier = picked_marks(lines[..n], picks, kind, is_picked)
  spec is_listed = lines[n].kind == kind and picks[n] == is_picked and not aside.has(lines[n].text)

  claim unlisting(all, aside)
    == unlisting(earlier, aside)
      + if lines[n].kind == kind or lines[n].kind == :context {
        [Mark { text: lines[n].text, is_listed }]
      } else {
        []
      }

  claim listed_texts(all, aside)
    == listed_texts(earlier, aside) + if is_listed { [lines[n].text] } else { [] }
}

// If a part's next hunk has the changes that are wanted of the whole patch's last, so has the part.
internal proof fn add_hunk(
  whole: [Hunk],
  picks: [List<Bool>],
  part: [Hunk],
  next: Hunk,
  kind: LineKind,
  is_picked: Bool,
  aside: [List<u8>],
) {
  require 0 < whole.size <= picks.size

  spec n = whole.size - 1
  spec (has, wants) =
    (marks_of(next.lines, kind), picked_marks(whole[n].lines, picks[n], kind, is_picked))
  spec (had, wanted) = (changes(part, kind), picked(whole[..n], picks, kind, is_picked))
  spec (all, all_wanted) = (changes(part + [next], kind), picked(whole, picks, kind, is_picked))

  claim if are_same(had, wanted, aside)
      and unlisting(has, aside) == unlisting(wants, aside)
      and offset_of(next, kind) == offset_of(whole[n], kind) {
    are_same(all, all_wanted, aside)
  }

  claim if read_the_same(had, wanted, aside)
      and listed_texts(has, aside) == listed_texts(wants, aside) {
    read_the_same(all, all_wanted, aside)
  }

  prove all == had + numbered(has, offset_of(next, kind))
  prove all_wanted == wanted + numbered(wants, offset_of(whole[n], kind))
  numbered_without(has, offset_of(next, kind), aside)
  numbered_without(wants, offset_of(whole[n], kind), aside)
}
