// The package's rules about several calls, stated on the bytes that a user has.

import ./src/contents { bytes_of, lines_of, one_way_to_cut }
import ./src/files { Transition }
import ./src/meaning { one_result, turns }
import ./src/parts { Parts }
import ./src/patches { Patch }
import ./src/picker { Picker }

// If the whole patch applies to a file, then so does the chosen part. The remainder applies after
// it and gives the same bytes as the whole patch, and the undo applies after it and gives the file.
pub proof fn parts_add_up(picker: Picker, context: Size?, file: [u8]) {
  claim if picker.whole.apply(file) returns wanted and picker.parts(context) returns made {
    made.remainder.apply(made.chosen.apply(file)) == wanted
      and made.undo.apply(made.chosen.apply(file)) == file
  }

  if picker.parts(context) returns made {
    if picker.whole.apply(file) succeeds { lines_lead_on(picker.whole, made, file) }
  }
}

// The remainder and the undo find the file at the path, and with the mode, that the chosen part
// leaves. The remainder ends where the whole patch does, and the undo where it started.
pub proof fn paths_and_modes_add_up(picker: Picker, context: Size?) {
  claim if picker.parts(context) returns made and picker.whole.file?.rename is some(whole) {
    add_up(whole, made.chosen.file?.rename, made.remainder.file?.rename, made.undo.file?.rename)
  }

  claim if picker.parts(context) returns made and picker.whole.file?.mode_change is some(whole) {
    add_up(
      whole,
      made.chosen.file?.mode_change,
      made.remainder.file?.mode_change,
      made.undo.file?.mode_change,
    )
  }
}

spec fn add_up(
  whole: Transition,
  chosen: Transition?,
  remainder: Transition?,
  undo: Transition?,
) -> Bool {
  middle = chosen?.after else whole.before
  leads(chosen, whole.before, middle)
    and leads(remainder, middle, whole.after)
    and leads(undo, middle, whole.before)
}

spec fn leads(step: Transition?, from: [u8], to: [u8]) -> Bool {
  if step is some(change) { change.before == from and change.after == to } else { from == to }
}

// What one part's `apply` writes is cut into the lines that the other two expect.
proof fn lines_lead_on(whole: Patch, parts: Parts, file: [u8]) {
  spec before = lines_of(file)
  spec after = whole.gives(before)
  spec middle = parts.chosen.gives(before)

  require parts.add_up_to(whole), whole.takes(before, after)

  claim parts.lead_from(before, after) and lines_of(bytes_of(middle)) == middle
  claim parts.remainder.gives(middle) == after and parts.undo.gives(middle) == before

  one_way_to_cut(middle)

  // The remainder and the undo each give only one result for those lines.
  one_outcome(parts.remainder, middle, after)
  one_outcome(parts.undo, middle, before)
}

proof fn one_outcome(patch: Patch, before: [List<u8>], after: [List<u8>]) {
  require patch.takes(before, after)
  claim patch.gives(before) == after

  if turns(patch.hunks, before, after) { one_result(patch.hunks, before, after) }
}
