// Works out what a hunk's part of the file holds in the middle: after the chosen patch has been
// applied, and before the remainder has. Each part is then the difference between two versions.

part lemmas/rows

import ./changes {
  Mark, has_each_ending, has_loose_ends, last_picked_mark, listed_texts, marks_of, marks_of_join,
  picked_marks, unlisting,
}
import ./contents { are_lines, is_ended, is_line, lines_join }
import ./hunks { Line, LineKind, Newline, has_newline }
import ./meaning { AnyFile, is_sound, new_side, old_side }

internal type Version = before | middle | after

internal table Fate | is_in_before: Bool | is_in_middle: Bool | is_in_after: Bool {
  kept              | true               | true               | true
  removed_now       | true               | false              | false
  removed_later     | true               | true               | false
  added_now         | false              | true               | true
  added_later       | false              | false              | true
  temporary         | false              | true               | false
}

// A line, and which versions of the file have it.
internal data Row { fate: Fate, text: List<u8> }

fn Row.is_in(self, version: Version) -> Bool {
  match version {
    :before => @fate.is_in_before
    :middle => @fate.is_in_middle
    :after => @fate.is_in_after
  }
}

// The lines that one version of the file has.
internal spec fn side(rows: [Row], version: Version) -> [List<u8>] {
  rows_in(rows, version).map(row => row.text)
}

spec fn rows_in(rows: [Row], version: Version) -> [Row] { rows.filter(row => row.is_in(version)) }

// One version's lines, with those that the other version lacks listed.
internal spec fn marks(rows: [Row], version: Version, other: Version) -> [Mark] {
  rows_in(rows, version).map(row => Mark { text: row.text, is_listed: not row.is_in(other) })
}

// Whether the middle differs from the old file by the picked lines, and from the new by the others.
internal spec fn has_picks(rows: [Row], lines: [Line], picks: [Bool], aside: [List<u8>]) -> Bool {
  unlisting(marks(rows, :before, :middle), aside)
      == unlisting(picked_marks(lines, picks, :removed, true), aside)
    and listed_texts(marks(rows, :middle, :before), aside)
      == listed_texts(picked_marks(lines, picks, :added, true), aside)
    and listed_texts(marks(rows, :middle, :after), aside)
      == listed_texts(picked_marks(lines, picks, :removed, false), aside)
    and unlisting(marks(rows, :after, :middle), aside)
      == unlisting(picked_marks(lines, picks, :added, false), aside)
}

table fate_of(kind: LineKind, is_picked: Bool) -> Fate {
  :context | _     => :kept
  :removed | true  => :removed_now
  :removed | false => :removed_later
  :added   | true  => :added_now
  :added   | false => :added_later
}

// `newline` is what a line that has none gains, if others follow it in the middle.
internal fn rows_of(lines: [Line], picks: [Bool], newline: Newline) -> List<Row> {
  require picks.size == lines.size
  claim side(result, :before) == old_side(lines) and side(result, :after) == new_side(lines)
  claim every may_end: Bool {
    if is_sound(lines, may_end) { are_lines(side(result, :middle), may_end) }
  }

  claim every aside: AnyFile {
    if has_loose_ends(aside.lines, lines) { has_picks(result, lines, picks, aside.lines) }
  }

  var rows = with_fates(lines, picks)
  change = newline_change(lines)
  if change is some((was, now))
      and not picks[was]
      and not picks[now]
      and rows[now + 1..].any(row => row.fate == :added_now) {
    // An appended line can't be had without the newline before it.
    rows[was].fate = :removed_now
    rows[now].fate = :added_now
  }

  out = if change is some((was, now)) { arranged_around(rows, was, now) } else { arranged(rows) }
  proof fates_keep_ends(rows, lines)
  prove every aside: AnyFile {
    if has_loose_ends(aside.lines, lines) {
      has_picks(out, lines, picks, aside.lines) and sets_aside(aside.lines, out)
    }
  } by {
    fates_have_picks(rows, lines, picks, aside.lines)
    same_rows_same_picks(out, rows, aside.lines)
  }

  with_newlines(out, newline)
}

// A diff shows a line that gains or loses its newline as a removal and an addition, in its last run
// of changes. This returns their indexes.
fn newline_change(lines: [Line]) -> (Size, Size)? {
  claim if result is some((was, now)) {
    was < now < lines.size
      and lines[was].kind == :removed
      and lines[now].kind == :added
      and every i in was..now + 1 { lines[i].kind != :context }
  }

  claim every aside: AnyFile {
    if result is some((was, now)) and has_loose_ends(aside.lines, lines) {
      aside.lines.has(lines[was].text) and aside.lines.has(lines[now].text)
    }
  }

  start = (lines.find_last_where(line => line.kind == :context) else -1) + 1
  for at in start..lines.size {
    line = lines[at]
    if has_newline(line.text) { continue }
    if line.kind == :removed and find_ended(lines[at + 1..], :added, line.text) is some(i) {
      return (at, at + 1 + i)
    }

    if line.kind == :added and find_ended(lines[start..at], :removed, line.text) is some(i) {
      return (start + i, at)
    }
  }

  none
}

// Finds the first line of this kind that's `text` and a newline.
fn find_ended(lines: [Line], kind: LineKind, text: [u8]) -> Size? {
  (lf, crlf) = (concat([text, "\n"]), concat([text, "\r\n"]))
  lines.find_where(line => line.kind == kind and (line.text == lf or line.text == crlf))
}

fn with_fates(lines: [Line], picks: [Bool]) -> List<Row> {
  claim result.size == lines.size
  claim every i in 0..lines.size {
    result[i].text == lines[i].text and result[i].fate == fate_of(lines[i].kind, picks[i])
  }

  var rows = List<Row>()
  for i, line in lines {
    rows.push(Row { fate: fate_of(line.kind, picks[i]), text: line.text })
  }

  rows
}

// A diff lists all of a change's removals before its additions. In that order, picking -a and +A
// from "-a -b +A +B" would put A after b, when it's meant to replace a.
fn arranged(rows: [Row]) -> List<Row> {
  proved require are_lasting(rows)
  claim has_same_rows(result, rows) and are_lasting(result)

  var out = List<Row>(), at = 0
  while at < rows.size {
    // Rows only move past those of the other file, so each file keeps its order.
    invariant 0 <= at <= rows.size and has_same_rows(out, rows[..at])

    if rows[at].fate == :kept {
      out.push(rows[at])
      at += 1
      continue
    }

    removed_end = run_end(rows, at, row => not row.is_in(:after))
    added_end = run_end(rows, removed_end, row => not row.is_in(:before))
    change = interleaved(rows[at..removed_end], rows[removed_end..added_end])
    proof change_keeps_ends(out, change, rows, at, removed_end, added_end)
    out.append(change)
    at = added_end
  }

  out
}

// To a user, rows `was` and `now` are one line that stays, so like context they divide the change.
// The diff may list others between them: additions that go above it, and removals from below it.
fn arranged_around(rows: [Row], was: Size, now: Size) -> List<Row> {
  proved require are_lasting(rows), was < now < rows.size
  proved require rows[was].fate is :removed_now | :removed_later,
    rows[now].fate is :added_now | :added_later
  proved require every row in rows[was + 1..now] { row.fate != :kept }
  claim has_same_rows(result, rows) and are_lasting(result)

  between = rows[was + 1..now]
  above = rows[..was].list() + between.filter(row => row.is_in(:after))
  below = between.filter(row => row.is_in(:before)) + rows[now + 1..].list()
  (top, bottom) = (arranged(above), arranged(below))
  proof pair_keeps_order(rows, was, now, top, bottom, :before)
  proof pair_keeps_order(rows, was, now, top, bottom, :after)
  top + [rows[was], rows[now]] + bottom
}

// Puts each run of picked additions where the next run of picked removals was, or after all of the
// removals if no such run is left.
fn interleaved(removed: [Row], added: [Row]) -> List<Row> {
  proved require every row in removed { not row.is_in(:after) }
  proved require every row in added { not row.is_in(:before) }
  claim rows_in(result, :before) == rows_in(removed, :before)
    and rows_in(result, :after) == rows_in(added, :after)
  claim if are_lasting(removed) and are_lasting(added) { are_lasting(result) }

  var out = List<Row>(), done = 0
  for i, row in added {
    invariant 0 <= done <= removed.size
    invariant rows_in(out, :before) == rows_in(removed[..done], :before)
    invariant rows_in(out, :after) == rows_in(added[..i], :after)
    invariant if are_lasting(removed) and are_lasting(added) { are_lasting(out) }

    if row.fate == :added_now and (i == 0 or added[i - 1].fate != :added_now) {
      start = run_end(removed, done, each => each.fate != :removed_now)
      end = run_end(removed, start, each => each.fate == :removed_now)
      out.extend(removed[done..end])
      done = end
    }

    out.push(row)
  }

  out.extend(removed[done..])
  out
}

fn run_end(rows: [Row], start: Size, is_in_run: fn(Row) -> Bool) -> Size {
  proved require start <= rows.size
  claim start <= result <= rows.size
  claim every i in start..result { is_in_run(rows[i]) }

  var end = start
  while end < rows.size and is_in_run(rows[end]) { end += 1 }
  end
}

// The last line of the old or the new file may have no newline, and yet not be last in the middle.
// It would then run into the next line, so the middle gets a copy of it that has one.
fn with_newlines(take rows: List<Row>, newline: Newline) -> List<Row> {
  proved require are_lasting(rows)
  claim has_same_ends(result, old rows)
  claim every aside: AnyFile {
    if sets_aside(aside.lines, old rows) { has_same_picks(result, old rows, aside.lines) }
  }

  claim every may_end: Bool {
    if has_sound_ends(old rows, may_end) { are_lines(side(result, :middle), may_end) }
  }

  last = rows.find_last_where(row => row.is_in(:middle)) else return rows
  var out = List<Row>()
  for i, row in take rows {
    invariant has_same_ends(out, (old rows)[..i])
    invariant every aside: AnyFile {
      if sets_aside(aside.lines, old rows) { has_same_picks(out, (old rows)[..i], aside.lines) }
    }

    invariant every may_end: Bool {
      if has_sound_ends(old rows, may_end) { are_lines(side(out, :middle), may_end and i > last) }
    }

    proof row_is_line(old rows, i, :before, true)
    proof row_is_line(old rows, i, :before, false)
    proof row_is_line(old rows, i, :after, true)
    proof row_is_line(old rows, i, :after, false)
    if i >= last or has_newline(row.text) or row.fate is not :removed_later | :added_now {
      proof same_picks_join(out, (old rows)[..i], [row], row)
      out.push(row)
      continue
    }

    ended = Row { fate: :temporary, text: concat([row.text, newline.text]) }
    unended = Row { ..row, fate: if row.fate == :added_now { :added_later } else { :removed_now } }
    proof same_picks_join(out, (old rows)[..i], [ended, unended], (old rows)[i])
    proof stand_in_has_same_picks((old rows)[i], ended, unended)
    prove out + [ended, unended] == out + [ended] + [unended]
    out.push(ended)
    out.push(unended)
  }

  out
}

// Returns the lines of a hunk that turns one version into another, with each change's removals
// before its additions.
internal fn lines_between(rows: [Row], from: Version, to: Version) -> List<Line> {
  claim old_side(result) == side(rows, from) and new_side(result) == side(rows, to)
  claim marks_of(result, :removed) == marks(rows, from, to)
  claim marks_of(result, :added) == marks(rows, to, from)

  var lines = List<Line>(), additions = List<Line>()
  for i, row in rows {
    invariant marks_of(lines, :removed) == marks(rows[..i], from, to)
    invariant marks_of(lines, :added) + marks_of(additions, :added) == marks(rows[..i], to, from)
    invariant marks_of(additions, :removed).size == 0

    proof next_mark(rows, i, from, to)
    proof next_mark(rows, i, to, from)
    if row.is_in(from) and row.is_in(to) {
      lines.append(replace(edit additions, []))
      lines.push(Line { kind: :context, text: row.text })
    } else if row.is_in(from) {
      lines.push(Line { kind: :removed, text: row.text })
    } else if row.is_in(to) {
      additions.push(Line { kind: :added, text: row.text })
    }
  }

  lines.append(additions)
  prove marks_of(lines, :removed) == marks(rows, from, to)
    and marks_of(lines, :added) == marks(rows, to, from)
  proof sides_are_marked(lines)
  proof side_is_marked(rows, from, to)
  proof side_is_marked(rows, to, from)
  lines
}
