// Divides a patch in two, given which of its lines are picked.

import ./context { trimmed }
import ./hunks { Hunk }
import ./patches { Patch }
import ./rows { lines_between, rows_of }

// `chosen` applies to the original file. `remainder` and `undo` both apply to its result.
pub data Parts { chosen: Patch, remainder: Patch, undo: Patch }

// `picks` has a flag for each line of each hunk.
internal fn divide(whole: Patch, picks: [List<Bool>], context: Size) -> Parts {
  Parts { chosen, remainder, undo } = divide_hunks(whole, picks, context)
  file = whole.file else return Parts { chosen, remainder, undo }
  (now, later, back) = file.divided(not chosen.is_empty(), not remainder.is_empty())
  Parts {
    chosen: chosen.with_file(now),
    remainder: remainder.with_file(later),
    undo: undo.with_file(back),
  }
}

fn divide_hunks(whole: Patch, picks: [List<Bool>], context: Size) -> Parts {
  var chosen = List<Hunk>(), remainder = List<Hunk>(), undo = List<Hunk>()
  var growth = 0  // How many lines the chosen patch has added so far, less those that it removed.
  for i, hunk in whole.hunks {
    rows = rows_of(hunk.lines, picks[i])
    (before, middle, after) = (hunk.old_offset, hunk.old_offset + growth, hunk.new_offset)
    now = Hunk {
      old_offset: before,
      new_offset: middle,
      lines: lines_between(rows, :before, :middle),
    }

    growth += now.new_count() - now.old_count()
    chosen.push(now)
    remainder.push(Hunk {
      old_offset: middle,
      new_offset: after,
      lines: lines_between(rows, :middle, :after),
    })

    undo.push(Hunk {
      old_offset: middle,
      new_offset: before,
      lines: lines_between(rows, :middle, :before),
    })
  }

  Parts {
    chosen: Patch.of_checked(trimmed(chosen, context)),
    remainder: Patch.of_checked(trimmed(remainder, context)),
    undo: Patch.of_checked(trimmed(undo, context)),
  }
}
