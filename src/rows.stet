// Works out what a hunk's part of the file holds in the middle: after the chosen patch has been
// applied, and before the remainder has. Each part is then the difference between two versions.

import ./hunks { Line, LineKind, has_newline }

internal type Version = before | middle | after

internal table Fate | is_in_before: Bool | is_in_middle: Bool | is_in_after: Bool {
  kept              | true               | true               | true
  removed_now       | true               | false              | false
  removed_later     | true               | true               | false
  added_now         | false              | true               | true
  added_later       | false              | false              | true
  temporary         | false              | true               | false
}

// A line, and which versions of the file have it.
internal data Row { fate: Fate, text: List<u8> }

fn Row.is_in(self, version: Version) -> Bool {
  match version {
    :before => @fate.is_in_before
    :middle => @fate.is_in_middle
    :after => @fate.is_in_after
  }
}

table fate_of(kind: LineKind, is_picked: Bool) -> Fate {
  :context | _     => :kept
  :removed | true  => :removed_now
  :removed | false => :removed_later
  :added   | true  => :added_now
  :added   | false => :added_later
}

internal fn rows_of(lines: [Line], picks: [Bool]) -> List<Row> {
  require picks.size == lines.size

  with_newlines(arranged(with_fates(lines, with_needed_picks(lines, picks))))
}

// A diff that appends to a file with no final newline first replaces the last line, just to give it
// one. An appended line can't be had without that change, so this picks it too.
fn with_needed_picks(lines: [Line], picks: [Bool]) -> List<Bool> {
  var needed = copy picks
  at = lines.find_where(line => line.kind == :removed and not has_newline(line.text))
    else return needed
  gains_newline = lines.get(at + 1) == Line { kind: :added, text: concat([lines[at].text, "\n"]) }
  if gains_newline and not picks[at] and not picks[at + 1] and picks[at + 2..].has(true) {
    needed[at..at + 2].fill(true)
  }

  needed
}

fn with_fates(lines: [Line], picks: [Bool]) -> List<Row> {
  var rows = List<Row>()
  for i, line in lines {
    rows.push(Row { fate: fate_of(line.kind, picks[i]), text: line.text })
  }

  rows
}

// A diff lists all of a change's removals before its additions. In that order, picking -a and +A
// from "-a -b +A +B" would put A after b, when it's meant to replace a.
fn arranged(rows: [Row]) -> List<Row> {
  var out = List<Row>(), at = 0
  while at < rows.size {
    if rows[at].fate == :kept {
      out.push(rows[at])
      at += 1
      continue
    }

    removed_end = run_end(rows, at, row => not row.is_in(:after))
    added_end = run_end(rows, removed_end, row => not row.is_in(:before))
    out.append(interleaved(rows[at..removed_end], rows[removed_end..added_end]))
    at = added_end
  }

  out
}

// Puts each run of picked additions where the next run of picked removals was, or after all of the
// removals if no such run is left.
fn interleaved(removed: [Row], added: [Row]) -> List<Row> {
  var out = List<Row>(), done = 0
  for i, row in added {
    if row.fate == :added_now and (i == 0 or added[i - 1].fate != :added_now) {
      start = run_end(removed, done, each => each.fate != :removed_now)
      end = run_end(removed, start, each => each.fate == :removed_now)
      out.extend(removed[done..end])
      done = end
    }

    out.push(row)
  }

  out.extend(removed[done..])
  out
}

fn run_end(rows: [Row], start: Size, is_in_run: fn(Row) -> Bool) -> Size {
  var end = start
  while end < rows.size and is_in_run(rows[end]) { end += 1 }
  end
}

// The last line of the old or the new file may have no newline, and yet not be last in the middle.
// It would then run into the next line, so the middle gets a copy of it that has one.
fn with_newlines(take rows: List<Row>) -> List<Row> {
  last = rows.find_last_where(row => row.is_in(:middle)) else return rows
  var out = List<Row>()
  for i, row in take rows {
    if i >= last or has_newline(row.text) or row.fate is not :removed_later | :added_now {
      out.push(row)
      continue
    }

    out.push(Row { fate: :temporary, text: concat([row.text, "\n"]) })
    out.push(Row { ..row, fate: if row.fate == :added_now { :added_later } else { :removed_now } })
  }

  out
}

// Returns the lines of a hunk that turns one version into another, with each change's removals
// before its additions.
internal fn lines_between(rows: [Row], from: Version, to: Version) -> List<Line> {
  var lines = List<Line>(), additions = List<Line>()
  for row in rows {
    if row.is_in(from) and row.is_in(to) {
      lines.append(replace(edit additions, []))
      lines.push(Line { kind: :context, text: row.text })
    } else if row.is_in(from) {
      lines.push(Line { kind: :removed, text: row.text })
    } else if row.is_in(to) {
      additions.push(Line { kind: :added, text: row.text })
    }
  }

  lines.append(additions)
  lines
}
