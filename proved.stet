// The package's rules about several calls, stated on the bytes that a user has.

import ./src/contents { lines_of, one_way_to_cut }
import ./src/meaning { AnyFile, one_result, patched }
import ./src/picker { Picker }

// If the whole patch applies to a file, then so does the chosen part. The remainder applies after
// it and gives the same bytes as the whole patch, and the undo applies after it and gives the file.
pub proof fn parts_add_up(picker: Picker, context: Size?, file: [u8]) {
  spec parts = picker.parts(context)

  claim if picker.whole.apply(file) returns wanted {
    parts.remainder.apply(parts.chosen.apply(file)) == wanted
      and parts.undo.apply(parts.chosen.apply(file)) == file
  }

  before = AnyFile { lines: lines_of(file) }
  after = AnyFile { lines: patched(picker.whole.hunks, before.lines) }
  middle = patched(parts.chosen.hunks, before.lines)
  if picker.whole.takes(before.lines, after.lines) {
    prove parts.lead_from(before.lines, after.lines)
    one_way_to_cut(middle)
    one_result(parts.remainder.hunks, middle, after.lines)
    one_result(parts.undo.hunks, middle, before.lines)
  }
}
