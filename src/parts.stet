// Divides a patch in two, given which of its lines are picked.

part lemmas/parts

import ./changes { add_hunk, follow_picks, follow_picks_but, loose_ends }
import ./contents { are_lines, is_file, lines_join }
import ./context { reaches_end_of_file, trimmed }
import ./files { FileChange }
import ./hunks { Hunk, last_newline }
import ./meaning {
  AnyFile, has_change, old_end_of, are_sound, is_sound, goes_by, is_division, is_orderly, new_side,
  old_side, one_result, patched, turns,
}
import ./patches { Patch }
import ./rows { has_picks, lines_between, rows_of }

// `chosen` applies to the original file. `remainder` and `undo` both apply to its result.
pub data Parts { chosen: Patch, remainder: Patch, undo: Patch }

// Whether the file exists after the chosen part, and before the remainder.
internal fn Parts.has_file_in_middle(self) -> Bool {
  @chosen.file?.action != :delete and @remainder.file?.action != :create
}

// Whether the parts accept, and do the same to, every file that the whole patch accepts.
pub spec fn Parts.add_up_to(self, whole: Patch) -> Bool {
  every before: AnyFile {
    every after: AnyFile {
      if is_file(before.lines) and whole.takes(before.lines, after.lines) {
        @lead_from(before.lines, after.lines)
      }
    }
  }
}

pub spec fn Parts.lead_from(self, before: [List<u8>], after: [List<u8>]) -> Bool {
  middle = @chosen.gives(before)
  @chosen.takes(before, middle) and @remainder.takes(middle, after) and @undo.takes(middle, before)
}

// Whether the chosen part has each rename, new mode and whole change that's picked, as it was
// given, and the remainder has each of the others. The undo has one for each that's chosen.
internal spec fn Parts.share_out(self, whole: Patch, picked: Set<FileChange>) -> Bool {
  every change: FileChange {
    (holder, other) = if picked.has(change) { (@chosen, @remainder) } else { (@remainder, @chosen) }
    is_same(change, holder, whole)
      and not other.has(change)
      and @undo.has(change) == @chosen.has(change)
  }
}

spec fn is_same(change: FileChange, a: Patch, b: Patch) -> Bool {
  match change {
    :rename => a.file?.rename == b.file?.rename
    :mode => a.file?.mode_change == b.file?.mode_change
    :whole_change => a.file?.whole_change == b.file?.whole_change
  }
}

// `picks` has a flag for each line of each hunk.
internal fn divide(
  whole: Patch,
  picks: [List<Bool>],
  picked_changes: Set<FileChange>,
  context: Size,
) -> Parts {
  claim is_division(whole.hunks, result.chosen.hunks, result.remainder.hunks, result.undo.hunks)
  claim result.add_up_to(whole)
  claim result.share_out(whole, picked_changes)
  claim follow_picks(whole.hunks, picks, result.chosen.hunks, result.remainder.hunks)

  Parts { chosen, remainder, undo } = divide_hunks(whole, picks, context)
  file = whole.file else return Parts { chosen, remainder, undo }
  (now, later, back) =
    file.divided(picked_changes, not chosen.hunks.is_empty(), not remainder.hunks.is_empty())
  Parts {
    chosen: chosen.with_file(now),
    remainder: remainder.with_file(later),
    undo: undo.with_file(back),
  }
}

fn divide_hunks(whole: Patch, picks: [List<Bool>], context: Size) -> Parts {
  claim is_division(whole.hunks, result.chosen.hunks, result.remainder.hunks, result.undo.hunks)
  claim result.chosen.file is none and result.remainder.file is none and result.undo.file is none
  claim if whole.hunks.is_empty() {
    result.chosen.hunks.is_empty()
      and result.remainder.hunks.is_empty()
      and result.undo.hunks.is_empty()
  }

  claim leaves_a_file(whole.hunks, result.chosen.hunks)
  claim follow_picks(whole.hunks, picks, result.chosen.hunks, result.remainder.hunks)

  spec aside = AnyFile { lines: loose_ends(whole.hunks) }
  newline = last_newline(whole.hunks)
  var chosen = List<Hunk>(), remainder = List<Hunk>(), undo = List<Hunk>()
  var growth = 0  // How many lines the chosen patch has added so far, less those that it removed.
  for i, hunk in whole.hunks {
    invariant are_parts(whole.hunks[..i], chosen, remainder, undo)
    invariant growth == growth_of(chosen)
    invariant follow_picks_but(whole.hunks[..i], picks, chosen, remainder, aside.lines)
    invariant every k, now in chosen { are_lines(new_side(now.lines), k == whole.hunks.size - 1) }
    invariant every k, now in chosen { is_as_sound(now, whole.hunks[k]) }

    rows = rows_of(hunk.lines, picks[i], newline)
    (before, middle, after) = (hunk.old_offset, hunk.old_offset + growth, hunk.new_offset)
    now = Hunk {
      old_offset: before,
      new_offset: middle,
      lines: lines_between(rows, :before, :middle),
    }

    later = Hunk {
      old_offset: middle,
      new_offset: after,
      lines: lines_between(rows, :middle, :after),
    }

    spec so_far = whole.hunks[..i + 1]
    prove has_picks(rows, hunk.lines, picks[i], aside.lines) and so_far[..i] == whole.hunks[..i]
    proof add_hunk(so_far, picks, chosen, now, :removed, true, aside.lines)
    proof add_hunk(so_far, picks, chosen, now, :added, true, aside.lines)
    proof add_hunk(so_far, picks, remainder, later, :removed, false, aside.lines)
    proof add_hunk(so_far, picks, remainder, later, :added, false, aside.lines)
    growth += now.new_count() - now.old_count()
    chosen.push(now)
    remainder.push(later)
    undo.push(Hunk {
      old_offset: middle,
      new_offset: before,
      lines: lines_between(rows, :middle, :before),
    })
  }

  proof parts_are_orderly(whole.hunks, chosen, remainder, undo)
  ends_file = reaches_end_of_file(whole.hunks)
  parts = Parts {
    chosen: Patch.of_checked(trimmed(chosen, context, ends_file)),
    remainder: Patch.of_checked(trimmed(remainder, context, ends_file)),
    undo: Patch.of_checked(trimmed(undo, context, ends_file)),
  }

  prove every before: AnyFile {
    every after: AnyFile {
      if turns(whole.hunks, before.lines, after.lines) {
        goes_by(
          parts.chosen.hunks,
          parts.remainder.hunks,
          parts.undo.hunks,
          before.lines,
          patched(parts.chosen.hunks, before.lines),
          after.lines,
        )
      }
    }
  } by {
    parts_compose(whole.hunks, chosen, remainder, undo, before.lines, after.lines)
    middle = AnyFile { lines: patched(chosen, before.lines) }
    prove turns(parts.remainder.hunks, middle.lines, after.lines)
    prove turns(parts.undo.hunks, middle.lines, before.lines)
    one_result(parts.chosen.hunks, before.lines, middle.lines)
  }

  prove every before: AnyFile {
    every after: AnyFile {
      if turns(whole.hunks, before.lines, after.lines)
          and is_file(before.lines)
          and is_file(after.lines) {
        is_file(patched(parts.chosen.hunks, before.lines))
      }
    }
  } by {
    parts_compose(whole.hunks, chosen, remainder, undo, before.lines, after.lines)
    middle = AnyFile { lines: patched(chosen, before.lines) }
    one_result(parts.chosen.hunks, before.lines, middle.lines)
    middle_has_lines(whole.hunks, chosen, before.lines, after.lines, true)
  }

  parts
}
