// Works out what a hunk's part of the file holds in the middle: after the chosen patch has been
// applied, and before the remainder has. Each part is then the difference between two versions.

import ./hunks { Line, LineKind }

internal type Version = before | middle | after

internal table Fate | is_in_before: Bool | is_in_middle: Bool | is_in_after: Bool {
  kept              | true               | true               | true
  removed_now       | true               | false              | false
  removed_later     | true               | true               | false
  added_now         | false              | true               | true
  added_later       | false              | false              | true
}

// A line, and which versions of the file have it.
internal data Row { fate: Fate, text: [u8] }

fn Row.is_in(self, version: Version) -> Bool {
  match version {
    :before => @fate.is_in_before
    :middle => @fate.is_in_middle
    :after => @fate.is_in_after
  }
}

table fate_of(kind: LineKind, is_picked: Bool) -> Fate {
  :context | _     => :kept
  :removed | true  => :removed_now
  :removed | false => :removed_later
  :added   | true  => :added_now
  :added   | false => :added_later
}

internal fn rows_of(lines: [Line], picks: [Bool]) -> List<Row> {
  require picks.size == lines.size

  var rows = List<Row>()
  for i, line in lines {
    rows.push(Row { fate: fate_of(line.kind, picks[i]), text: line.text })
  }

  arranged(rows)
}

// A diff lists all of a change's removals before its additions. In that order, picking -a and +A
// from "-a -b +A +B" would put A after b, when it's meant to replace a.
fn arranged(rows: [Row]) -> List<Row> {
  var out = List<Row>(), at = 0
  while at < rows.size {
    if rows[at].fate == :kept {
      out.push(rows[at])
      at += 1
      continue
    }

    removed_end = run_end(rows, at, row => not row.is_in(:after))
    added_end = run_end(rows, removed_end, row => not row.is_in(:before))
    out.append(interleaved(rows[at..removed_end], rows[removed_end..added_end]))
    at = added_end
  }

  out
}

// Puts each run of picked additions where the next run of picked removals was, or after all of the
// removals if no such run is left.
fn interleaved(removed: [Row], added: [Row]) -> List<Row> {
  var out = List<Row>(), done = 0
  for i, row in added {
    if row.fate == :added_now and (i == 0 or added[i - 1].fate != :added_now) {
      start = run_end(removed, done, each => each.fate != :removed_now)
      end = run_end(removed, start, each => each.fate == :removed_now)
      out.extend(removed[done..end])
      done = end
    }

    out.push(row)
  }

  out.extend(removed[done..])
  out
}

fn run_end(rows: [Row], start: Size, is_in_run: fn(Row) -> Bool) -> Size {
  var end = start
  while end < rows.size and is_in_run(rows[end]) { end += 1 }
  end
}

// Returns the lines of a hunk that turns one version into another, with each change's removals
// before its additions.
internal fn lines_between(rows: [Row], from: Version, to: Version) -> List<Line> {
  var lines = List<Line>(), additions = List<Line>()
  for row in rows {
    if row.is_in(from) and row.is_in(to) {
      lines.append(replace(edit additions, []))
      lines.push(Line { kind: :context, text: row.text })
    } else if row.is_in(from) {
      lines.push(Line { kind: :removed, text: row.text })
    } else if row.is_in(to) {
      additions.push(Line { kind: :added, text: row.text })
    }
  }

  lines.append(additions)
  lines
}
