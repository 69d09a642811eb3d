// The terms and lemmas for proofs about which lines are changed.

part of changes

spec fn loose_ends_in(lines: [Line]) -> [List<u8>] {
  claim has_loose_ends(result, lines)

  last = lines.last() else return []
  loose_ends_in(lines[..lines.size - 1])
    + if is_ended(last.text) {
      []
    } else {
      [last.text, last.text + ['\n'], last.text + ['\r', '\n']]
    }
}

internal spec fn have_same_changes(a: [Hunk], b: [Hunk]) -> Bool {
  changes(a, :removed) == changes(b, :removed) and changes(a, :added) == changes(b, :added)
}

internal proof fn numbered_joins(a: [Mark], b: [Mark], offset: Int) {
  claim numbered(a + b, offset) == numbered(a, offset) + numbered(b, offset + a.size)

  if b.size > 0 { numbered_joins(a, b[..b.size - 1], offset) }
}

// The marks, with those that are set aside no longer listed.
internal spec fn unlisting(marks: [Mark], aside: [List<u8>]) -> [Mark] {
  marks.map(mark => Mark {
    text: mark.text,
    is_listed: mark.is_listed and not aside.has(mark.text),
  })
}

internal spec fn listed_texts(marks: [Mark], aside: [List<u8>]) -> [List<u8>] {
  marks.filter(mark => mark.is_listed and not aside.has(mark.text)).map(mark => mark.text)
}

internal proof fn numbered_without(marks: [Mark], offset: Int, aside: [List<u8>]) {
  claim without(numbered(marks, offset), aside) == numbered(unlisting(marks, aside), offset)
  claim without(numbered(marks, offset), aside).map(change => change.text)
    == listed_texts(marks, aside)

  if marks.size > 0 { numbered_without(marks[..marks.size - 1], offset, aside) }
}

internal proof fn marks_of_join(a: [Line], b: [Line]) {
  claim marks_of(a + b, :removed) == marks_of(a, :removed) + marks_of(b, :removed)
  claim marks_of(a + b, :added) == marks_of(a, :added) + marks_of(b, :added)
}

internal proof fn last_picked_mark(
  lines: [Line],
  picks: [Bool],
  kind: LineKind,
  is_picked: Bool,
  aside: [List<u8>],
) {
  require 0 < lines.size <= picks.size

  spec n = lines.size - 1
  spec all = picked_marks(lines, picks, kind, is_picked)
  spec earlier = picked_marks(lines[..n], picks, kind, is_picked)
  spec is_listed = lines[n].kind == kind and picks[n] == is_picked and not aside.has(lines[n].text)

  claim unlisting(all, aside)
    == unlisting(earlier, aside)
      + if lines[n].kind == kind or lines[n].kind == :context {
        [Mark { text: lines[n].text, is_listed }]
      } else {
        []
      }

  claim listed_texts(all, aside)
    == listed_texts(earlier, aside) + if is_listed { [lines[n].text] } else { [] }
}

// If a part's next hunk has the changes that are wanted of the whole patch's last, so has the part.
internal proof fn add_hunk(
  whole: [Hunk],
  picks: [List<Bool>],
  part: [Hunk],
  next: Hunk,
  kind: LineKind,
  is_picked: Bool,
  aside: [List<u8>],
) {
  require 0 < whole.size <= picks.size

  spec n = whole.size - 1
  spec (has, wants) =
    (marks_of(next.lines, kind), picked_marks(whole[n].lines, picks[n], kind, is_picked))
  spec (had, wanted) = (changes(part, kind), picked(whole[..n], picks, kind, is_picked))
  spec (all, all_wanted) = (changes(part + [next], kind), picked(whole, picks, kind, is_picked))

  claim if are_same(had, wanted, aside)
      and unlisting(has, aside) == unlisting(wants, aside)
      and offset_of(next, kind) == offset_of(whole[n], kind) {
    are_same(all, all_wanted, aside)
  }

  claim if read_the_same(had, wanted, aside)
      and listed_texts(has, aside) == listed_texts(wants, aside) {
    read_the_same(all, all_wanted, aside)
  }

  prove all == had + numbered(has, offset_of(next, kind))
  prove all_wanted == wanted + numbered(wants, offset_of(whole[n], kind))
  numbered_without(has, offset_of(next, kind), aside)
  numbered_without(wants, offset_of(whole[n], kind), aside)
}

internal proof fn context_changes_nothing(lines: [Line], offset: Int) {
  require every line in lines { line.kind == :context }
  claim numbered(marks_of(lines, :removed), offset).size == 0
    and marks_of(lines, :removed).size == lines.size
  claim lines.filter(line => line.kind == :added).size == 0

  if lines.size > 0 { context_changes_nothing(lines[..lines.size - 1], offset) }
}

// `now` is `was` with the lines of `next` put on its last hunk, apart from the context they share.
internal proof fn joining_keeps_changes(was: [Hunk], next: Hunk, shared: Int, now: [Hunk]) {
  require 0 < was.size == now.size, 0 <= shared <= next.lines.size

  spec n = was.size - 1

  require now[..n] == was[..n], now[n].old_offset == was[n].old_offset
  require now[n].lines == was[n].lines + next.lines[shared..]
  require old_end_of(was[n]) == next.old_offset + shared
  require every line in next.lines[..shared] { line.kind == :context }

  claim have_same_lines_changed(now, was + [next])

  (common, rest) = (next.lines[..shared], next.lines[shared..])
  prove next.lines == common + rest and now == was[..n] + [now[n]] and was == was[..n] + [was[n]]
  context_changes_nothing(common, next.old_offset)
  marks_of_join(common, rest)
  marks_of_join(was[n].lines, rest)
  prove was[n].old_offset + marks_of(was[n].lines, :removed).size == old_end_of(was[n])
  numbered_joins(marks_of(common, :removed), marks_of(rest, :removed), next.old_offset)
  numbered_joins(marks_of(was[n].lines, :removed), marks_of(rest, :removed), was[n].old_offset)
}
