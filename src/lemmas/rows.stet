// The terms and lemmas that the proofs in rows.stet use.

part of rows

spec fn has_same_rows(a: [Row], b: [Row]) -> Bool {
  rows_in(a, :before) == rows_in(b, :before) and rows_in(a, :after) == rows_in(b, :after)
}

spec fn has_same_picks(a: [Row], b: [Row], aside: [List<u8>]) -> Bool {
  unlisting(marks(a, :before, :middle), aside) == unlisting(marks(b, :before, :middle), aside)
    and listed_texts(marks(a, :middle, :before), aside)
      == listed_texts(marks(b, :middle, :before), aside)
    and listed_texts(marks(a, :middle, :after), aside)
      == listed_texts(marks(b, :middle, :after), aside)
    and unlisting(marks(a, :after, :middle), aside) == unlisting(marks(b, :after, :middle), aside)
}

spec fn sets_aside(aside: [List<u8>], rows: [Row]) -> Bool {
  every row in rows { is_ended(row.text) or has_each_ending(aside, row.text) }
}

spec fn has_same_ends(a: [Row], b: [Row]) -> Bool {
  side(a, :before) == side(b, :before) and side(a, :after) == side(b, :after)
}

// Whether each row is in the old file or the new one.
spec fn are_lasting(rows: [Row]) -> Bool {
  every row in rows { row.fate != :temporary }
}

spec fn has_sound_ends(rows: [Row], may_end: Bool) -> Bool {
  are_lines(side(rows, :before), may_end) and are_lines(side(rows, :after), may_end)
}

// Whether there's a row for each line, which is in the same ones of the old and the new file.
spec fn stand_for(rows: [Row], lines: [Line]) -> Bool {
  rows.size == lines.size and every i, line in lines {
    rows[i].text == line.text
      and rows[i].is_in(:before) == (line.kind != :added)
      and rows[i].is_in(:after) == (line.kind != :removed)
  }
}

proof fn fates_keep_ends(rows: [Row], lines: [Line]) {
  require stand_for(rows, lines)
  claim side(rows, :before) == old_side(lines) and side(rows, :after) == new_side(lines)

  if rows.size > 0 {
    fates_keep_ends(rows[..rows.size - 1], lines[..rows.size - 1])
  }
}

proof fn fates_have_picks(rows: [Row], lines: [Line], picks: [Bool], aside: [List<u8>]) {
  require stand_for(rows, lines), lines.size <= picks.size
  require every i, line in lines {
    rows[i].fate == fate_of(line.kind, picks[i]) or aside.has(line.text)
  }

  claim has_picks(rows, lines, picks, aside)

  if rows.size > 0 {
    n = rows.size - 1
    fates_have_picks(rows[..n], lines[..n], picks, aside)
    prove rows == rows[..n] + [rows[n]]
    marks_join(rows[..n], [rows[n]], :before, :middle, aside)
    marks_join(rows[..n], [rows[n]], :middle, :before, aside)
    marks_join(rows[..n], [rows[n]], :middle, :after, aside)
    marks_join(rows[..n], [rows[n]], :after, :middle, aside)
    one_mark(rows[n], :before, :middle, aside)
    one_mark(rows[n], :middle, :before, aside)
    one_mark(rows[n], :middle, :after, aside)
    one_mark(rows[n], :after, :middle, aside)
    last_picked_mark(lines, picks, :removed, true, aside)
    last_picked_mark(lines, picks, :removed, false, aside)
    last_picked_mark(lines, picks, :added, true, aside)
    last_picked_mark(lines, picks, :added, false, aside)
  }
}

proof fn next_mark(rows: [Row], at: Int, version: Version, other: Version) {
  require 0 <= at < rows.size

  spec mark = Mark { text: rows[at].text, is_listed: not rows[at].is_in(other) }

  claim marks(rows[..at + 1], version, other)
    == marks(rows[..at], version, other) + if rows[at].is_in(version) { [mark] } else { [] }
}

proof fn side_is_marked(rows: [Row], version: Version, other: Version) {
  claim side(rows, version) == marks(rows, version, other).map(mark => mark.text)
}

proof fn sides_are_marked(lines: [Line]) {
  claim old_side(lines) == marks_of(lines, :removed).map(mark => mark.text)
  claim new_side(lines) == marks_of(lines, :added).map(mark => mark.text)

  if lines.size > 0 { sides_are_marked(lines[..lines.size - 1]) }
}

proof fn one_mark(row: Row, version: Version, other: Version, aside: [List<u8>]) {
  spec is_listed = row.is_in(version) and not row.is_in(other) and not aside.has(row.text)

  claim unlisting(marks([row], version, other), aside)
    == if row.is_in(version) { [Mark { text: row.text, is_listed }] } else { [] }
  claim listed_texts(marks([row], version, other), aside) == if is_listed { [row.text] } else { [] }
}

proof fn marks_join(a: [Row], b: [Row], version: Version, other: Version, aside: [List<u8>]) {
  spec first = marks(a, version, other)
  spec second = marks(b, version, other)
  spec both = marks(a + b, version, other)

  claim both == first + second
  claim unlisting(both, aside) == unlisting(first, aside) + unlisting(second, aside)
  claim listed_texts(both, aside) == listed_texts(first, aside) + listed_texts(second, aside)
}

proof fn same_picks_join(a: [Row], b: [Row], more: [Row], row: Row) {
  claim every aside: AnyFile {
    if has_same_picks(a, b, aside.lines) and has_same_picks(more, [row], aside.lines) {
      has_same_picks(a + more, b + [row], aside.lines)
    }
  } by {
    marks_join(a, more, :before, :middle, aside.lines)
    marks_join(a, more, :middle, :before, aside.lines)
    marks_join(a, more, :middle, :after, aside.lines)
    marks_join(a, more, :after, :middle, aside.lines)
    marks_join(b, [row], :before, :middle, aside.lines)
    marks_join(b, [row], :middle, :before, aside.lines)
    marks_join(b, [row], :middle, :after, aside.lines)
    marks_join(b, [row], :after, :middle, aside.lines)
  }
}

proof fn stand_in_has_same_picks(row: Row, ended: Row, unended: Row) {
  require ended.fate == :temporary, unended.text == row.text
  require (row.fate == :added_now and unended.fate == :added_later)
    or (row.fate == :removed_later and unended.fate == :removed_now)
  claim every aside: AnyFile {
    if aside.lines.has(row.text) and aside.lines.has(ended.text) {
      has_same_picks([ended, unended], [row], aside.lines)
    }
  }
}

proof fn same_rows_same_picks(a: [Row], b: [Row], aside: [List<u8>]) {
  require has_same_rows(a, b), are_lasting(a), are_lasting(b)
  claim has_same_picks(a, b, aside)
  claim sets_aside(aside, a) == sets_aside(aside, b)

  ends_tell_all(a, aside)
  ends_tell_all(b, aside)
}

// Without temporary rows, what the middle has can be read from the old and the new file's rows.
proof fn ends_tell_all(rows: [Row], aside: [List<u8>]) {
  require are_lasting(rows)
  claim listed_texts(marks(rows, :middle, :before), aside)
    == listed_texts(marks(rows_in(rows, :after), :middle, :before), aside)
  claim listed_texts(marks(rows, :middle, :after), aside)
    == listed_texts(marks(rows_in(rows, :before), :middle, :after), aside)
  claim sets_aside(aside, rows)
    == (sets_aside(aside, rows_in(rows, :before)) and sets_aside(aside, rows_in(rows, :after)))

  if rows.size > 0 { ends_tell_all(rows[..rows.size - 1], aside) }
}

proof fn rows_join(a: [Row], b: [Row], version: Version) {
  claim rows_in(a + b, version) == rows_in(a, version) + rows_in(b, version)
}

proof fn change_keeps_ends(
  out: [Row],
  change: [Row],
  rows: [Row],
  at: Int,
  removed_end: Int,
  added_end: Int,
) {
  require 0 <= at <= removed_end <= added_end <= rows.size, has_same_rows(out, rows[..at])
  require every row in rows[at..removed_end] { not row.is_in(:after) }
  require every row in rows[removed_end..added_end] { not row.is_in(:before) }
  require rows_in(change, :before) == rows_in(rows[at..removed_end], :before)
  require rows_in(change, :after) == rows_in(rows[removed_end..added_end], :after)
  claim has_same_rows(out + change, rows[..added_end])

  (head, removed, added) = (rows[..at], rows[at..removed_end], rows[removed_end..added_end])
  prove rows_in(removed, :after).size == 0 and rows_in(added, :before).size == 0
  rows_join(head, removed + added, :before)
}

// Each row between a removal and an addition moves past just the one that isn't in its own file.
proof fn pair_keeps_order(
  rows: [Row],
  was: Int,
  now: Int,
  top: [Row],
  bottom: [Row],
  version: Version,
) {
  require 0 <= was < now < rows.size, version != :middle

  spec between = rows[was + 1..now]

  require not rows[was].is_in(:after), not rows[now].is_in(:before)
  require every row in between { row.fate != :kept }
  require has_same_rows(top, rows[..was] + rows_in(between, :after))
  require has_same_rows(bottom, rows_in(between, :before) + rows[now + 1..])

  claim rows_in(top + [rows[was], rows[now]] + bottom, version) == rows_in(rows, version)

  prove rows_in(rows_in(between, :after), :before).size == 0
  prove rows_in(rows_in(between, :before), :after).size == 0
  prove rows_in(rows_in(between, version), version) == rows_in(between, version)
  prove rows == rows[..was] + [rows[was]] + between + [rows[now]] + rows[now + 1..]
  rows_join(rows[..was] + [rows[was]] + between + [rows[now]], rows[now + 1..], version)
  rows_join(rows[..was] + [rows[was]] + between, [rows[now]], version)
  rows_join(rows[..was] + [rows[was]], between, version)
  rows_join(rows[..was], [rows[was]], version)
}

// A row with no newline is the last one in its version of the file.
proof fn row_is_line(rows: [Row], at: Int, version: Version, may_end: Bool) {
  require 0 <= at < rows.size
  claim if are_lines(side(rows, version), may_end) and rows[at].is_in(version) {
    is_line(rows[at].text)
      and (is_ended(rows[at].text)
        or (may_end and every i in at + 1..rows.size { not rows[i].is_in(version) }))
  }
}
