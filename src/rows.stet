// Works out what a hunk's part of the file holds in the middle: after the chosen patch has been
// applied, and before the remainder has. Each part is then the difference between two versions.

import ./contents { are_lines, is_ended, is_line, lines_join }
import ./hunks { Line, LineKind, has_newline }
import ./meaning { is_sound, new_side, old_side }

internal type Version = before | middle | after

internal table Fate | is_in_before: Bool | is_in_middle: Bool | is_in_after: Bool {
  kept              | true               | true               | true
  removed_now       | true               | false              | false
  removed_later     | true               | true               | false
  added_now         | false              | true               | true
  added_later       | false              | false              | true
  temporary         | false              | true               | false
}

// A line, and which versions of the file have it.
internal data Row { fate: Fate, text: List<u8> }

fn Row.is_in(self, version: Version) -> Bool {
  match version {
    :before => @fate.is_in_before
    :middle => @fate.is_in_middle
    :after => @fate.is_in_after
  }
}

// The lines that one version of the file has.
internal spec fn side(rows: [Row], version: Version) -> [List<u8>] {
  rows.filter(row => row.is_in(version)).map(row => row.text)
}

spec fn has_same_ends(a: [Row], b: [Row]) -> Bool {
  side(a, :before) == side(b, :before) and side(a, :after) == side(b, :after)
}

// Whether each row is in the old file or the new one.
spec fn are_lasting(rows: [Row]) -> Bool {
  every row in rows { row.fate != :temporary }
}

spec fn has_sound_ends(rows: [Row], may_end: Bool) -> Bool {
  are_lines(side(rows, :before), may_end) and are_lines(side(rows, :after), may_end)
}

table fate_of(kind: LineKind, is_picked: Bool) -> Fate {
  :context | _     => :kept
  :removed | true  => :removed_now
  :removed | false => :removed_later
  :added   | true  => :added_now
  :added   | false => :added_later
}

internal fn rows_of(lines: [Line], picks: [Bool]) -> List<Row> {
  require picks.size == lines.size
  claim side(result, :before) == old_side(lines) and side(result, :after) == new_side(lines)
  claim every may_end: Bool {
    if is_sound(lines, may_end) { are_lines(side(result, :middle), may_end) }
  }

  var rows = with_fates(lines, picks)
  at = needed_newline(lines, picks) else return with_newlines(arranged(rows))

  // The last line wasn't picked, so it stays after the lines before it, and replaces only itself.
  spec given = rows
  rows[at].fate = :removed_now
  rows[at + 1].fate = :added_now
  var out = arranged(rows[..at])
  out.extend(rows[at..])
  prove has_same_ends(rows, given) by { same_sides(rows, given) }
  prove has_same_ends(out, rows) by {
    side_joins(rows[..at], rows[at..], :before)
    side_joins(rows[..at], rows[at..], :after)
  }

  with_newlines(out)
}

// A diff that appends to a file with no final newline first replaces the last line, just to give it
// one. An appended line can't be had without that change, so if one is picked and the change isn't,
// this returns where the change is.
fn needed_newline(lines: [Line], picks: [Bool]) -> Size? {
  at = try lines.find_where(line => line.kind == :removed and not has_newline(line.text))
  gains_newline = lines.get(at + 1) == Line { kind: :added, text: concat([lines[at].text, "\n"]) }
  is_needed = gains_newline and not picks[at] and not picks[at + 1] and picks[at + 2..].has(true)
  if is_needed { at } else { none }
}

fn with_fates(lines: [Line], picks: [Bool]) -> List<Row> {
  claim result.size == lines.size
  claim every i in 0..lines.size {
    result[i].text == lines[i].text and result[i].fate == fate_of(lines[i].kind, picks[i])
  }

  claim side(result, :before) == old_side(lines) and side(result, :after) == new_side(lines)

  var rows = List<Row>()
  for i, line in lines {
    rows.push(Row { fate: fate_of(line.kind, picks[i]), text: line.text })
  }

  rows
}

// A diff lists all of a change's removals before its additions. In that order, picking -a and +A
// from "-a -b +A +B" would put A after b, when it's meant to replace a.
fn arranged(rows: [Row]) -> List<Row> {
  proved require are_lasting(rows)
  claim has_same_ends(result, rows) and are_lasting(result)

  var out = List<Row>(), at = 0
  while at < rows.size {
    invariant 0 <= at <= rows.size and has_same_ends(out, rows[..at])
    invariant are_lasting(out)

    if rows[at].fate == :kept {
      out.push(rows[at])
      at += 1
      continue
    }

    removed_end = run_end(rows, at, row => not row.is_in(:after))
    added_end = run_end(rows, removed_end, row => not row.is_in(:before))
    change = interleaved(rows[at..removed_end], rows[removed_end..added_end])
    proof change_keeps_ends(out, change, rows, at, removed_end, added_end)
    out.append(change)
    at = added_end
  }

  out
}

// Puts each run of picked additions where the next run of picked removals was, or after all of the
// removals if no such run is left.
fn interleaved(removed: [Row], added: [Row]) -> List<Row> {
  proved require every row in removed { not row.is_in(:after) }
  proved require every row in added { not row.is_in(:before) }
  claim side(result, :before) == side(removed, :before)
    and side(result, :after) == side(added, :after)
  claim if are_lasting(removed) and are_lasting(added) { are_lasting(result) }

  var out = List<Row>(), done = 0
  for i, row in added {
    invariant 0 <= done <= removed.size
    invariant side(out, :before) == side(removed[..done], :before)
    invariant side(out, :after) == side(added[..i], :after)
    invariant if are_lasting(removed) and are_lasting(added) { are_lasting(out) }

    if row.fate == :added_now and (i == 0 or added[i - 1].fate != :added_now) {
      start = run_end(removed, done, each => each.fate != :removed_now)
      end = run_end(removed, start, each => each.fate == :removed_now)
      out.extend(removed[done..end])
      done = end
    }

    out.push(row)
  }

  out.extend(removed[done..])
  out
}

fn run_end(rows: [Row], start: Size, is_in_run: fn(Row) -> Bool) -> Size {
  proved require start <= rows.size
  claim start <= result <= rows.size
  claim every i in start..result { is_in_run(rows[i]) }

  var end = start
  while end < rows.size and is_in_run(rows[end]) { end += 1 }
  end
}

// The last line of the old or the new file may have no newline, and yet not be last in the middle.
// It would then run into the next line, so the middle gets a copy of it that has one.
fn with_newlines(take rows: List<Row>) -> List<Row> {
  proved require are_lasting(rows)
  claim has_same_ends(result, old rows)
  claim every may_end: Bool {
    if has_sound_ends(old rows, may_end) { are_lines(side(result, :middle), may_end) }
  }

  last = rows.find_last_where(row => row.is_in(:middle)) else return rows
  var out = List<Row>()
  for i, row in take rows {
    invariant has_same_ends(out, (old rows)[..i])
    invariant every may_end: Bool {
      if has_sound_ends(old rows, may_end) { are_lines(side(out, :middle), may_end and i > last) }
    }

    proof row_is_line(old rows, i, :before, true)
    proof row_is_line(old rows, i, :before, false)
    proof row_is_line(old rows, i, :after, true)
    proof row_is_line(old rows, i, :after, false)
    if i >= last or has_newline(row.text) or row.fate is not :removed_later | :added_now {
      out.push(row)
      continue
    }

    out.push(Row { fate: :temporary, text: concat([row.text, "\n"]) })
    out.push(Row { ..row, fate: if row.fate == :added_now { :added_later } else { :removed_now } })
  }

  out
}

// Returns the lines of a hunk that turns one version into another, with each change's removals
// before its additions.
internal fn lines_between(rows: [Row], from: Version, to: Version) -> List<Line> {
  claim old_side(result) == side(rows, from) and new_side(result) == side(rows, to)

  var lines = List<Line>(), additions = List<Line>()
  for i, row in rows {
    invariant old_side(lines) == side(rows[..i], from) and old_side(additions).size == 0
    invariant new_side(lines) + new_side(additions) == side(rows[..i], to)

    if row.is_in(from) and row.is_in(to) {
      lines.append(replace(edit additions, []))
      lines.push(Line { kind: :context, text: row.text })
    } else if row.is_in(from) {
      lines.push(Line { kind: :removed, text: row.text })
    } else if row.is_in(to) {
      additions.push(Line { kind: :added, text: row.text })
    }
  }

  lines.append(additions)
  lines
}

proof fn same_sides(a: [Row], b: [Row]) {
  require a.size == b.size
  require every i in 0..a.size {
    a[i].text == b[i].text
      and a[i].is_in(:before) == b[i].is_in(:before)
      and a[i].is_in(:after) == b[i].is_in(:after)
  }

  claim has_same_ends(a, b)

  if a.size > 0 { same_sides(a[..a.size - 1], b[..a.size - 1]) }
}

proof fn side_joins(a: [Row], b: [Row], version: Version) {
  claim side(a + b, version) == side(a, version) + side(b, version)
}

proof fn change_keeps_ends(
  out: [Row],
  change: [Row],
  rows: [Row],
  at: Int,
  removed_end: Int,
  added_end: Int,
) {
  require 0 <= at <= removed_end <= added_end <= rows.size, has_same_ends(out, rows[..at])
  require every row in rows[at..removed_end] { not row.is_in(:after) }
  require every row in rows[removed_end..added_end] { not row.is_in(:before) }
  require side(change, :before) == side(rows[at..removed_end], :before)
  require side(change, :after) == side(rows[removed_end..added_end], :after)
  claim has_same_ends(out + change, rows[..added_end])

  (head, removed, added) = (rows[..at], rows[at..removed_end], rows[removed_end..added_end])
  prove side(removed, :after).size == 0 and side(added, :before).size == 0
  side_joins(head, removed + added, :before)
  side_joins(head, removed + added, :after)
}

// A row with no newline is the last one in its version of the file.
proof fn row_is_line(rows: [Row], at: Int, version: Version, may_end: Bool) {
  require 0 <= at < rows.size
  claim if are_lines(side(rows, version), may_end) and rows[at].is_in(version) {
    is_line(rows[at].text)
      and (is_ended(rows[at].text)
        or (may_end and every i in at + 1..rows.size { not rows[i].is_in(version) }))
  }

  (head, tail) = (side(rows[..at], version), side(rows[at + 1..], version))
  if rows[at].is_in(version) {
    prove rows == rows[..at] + [rows[at]] + rows[at + 1..]
    prove side(rows, version) == head + [rows[at].text] + tail
    prove side(rows, version)[head.size] == rows[at].text
  }
}
