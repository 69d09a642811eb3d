import patchpick { Patch, Picker }
import ./helpers { file, hunk, picking }

test "a line that's left for later is context in one part, or isn't in it" {
  parts = picking("a -b -c +X +Y d", [1, 3]).parts(context: 3)
  expect parts.chosen.hunks == [hunk(0, 0, "a -b +X c d")]
  expect parts.remainder.hunks == [hunk(1, 1, "X -c +Y d")]
  expect parts.undo.hunks == [hunk(0, 0, "a -X +b c d")]
}

test "later hunks move by what the chosen part adds" {
  var picker =
    Picker(Patch([hunk(0, 0, "+X +Y +Z a"), hunk(9, 12, "j -k l"), hunk(20, 22, "u -v w")]))
  picker.pick_line(0, 0)
  picker.pick_hunk(2)
  parts = picker.parts()
  expect parts.chosen.hunks == [hunk(0, 0, "+X a"), hunk(20, 21, "u -v w")]
  expect parts.remainder.hunks == [hunk(0, 0, "X +Y +Z a"), hunk(10, 12, "j -k l")]
  expect parts.undo.hunks == [hunk(0, 0, "-X a"), hunk(21, 20, "u +v w")]
}

test "picking nothing or everything leaves one part empty" {
  var picker = picking("a -b +X c", [])
  expect picker.parts().chosen.is_empty() and picker.parts().undo.is_empty()
  expect picker.parts().remainder == picker.whole
  picker.pick_hunk(0)
  expect picker.parts().chosen == picker.whole and picker.parts().remainder.is_empty()
}

fn middle(words: Str, lines: [Int]) -> List<u8> {
  picking(words, lines).parts().chosen.apply(file("a b c"))
}

test "picked additions take the place of picked removals" {
  expect middle("-a -b -c +A +B +C", [0, 3]) == file("A b c")
  expect middle("-a -b -c +A +B +C", [1, 4]) == file("a B c")
  expect middle("-a -b -c +A +B +C", [0, 2, 3, 5]) == file("A b C")
  expect middle("-a -b -c +C", [2, 3]) == file("a b C")
  expect middle("-a -b -c +X +A +Z +B", [0, 4, 5]) == file("A Z b c")
}

test "additions that replace nothing go after the lines that stay" {
  expect middle("-a -b +A +B c", [2]) == file("a b A c")
  expect middle("-a -b +A +B +X c", [0, 2, 4]) == file("A b X c")
}

test "changes that the patch already interleaves keep their order" {
  expect middle("-a +A -b +B c", [0, 3]) == file("b B c")
}

test "a pick can be taken back" {
  var picker = picking("a -b +X", [])
  picker.pick_hunk(0)
  picker.pick_line(0, 1, is_picked: false)
  expect [0, 1, 2].map(line => picker.is_picked(0, line)) == [false, false, true]
  picker.pick_hunk(0, is_picked: false)
  expect picker.parts().chosen.is_empty()
}

test "only a change that's there can be picked" {
  var picker = picking("a -b", [])
  expect picker.pick_line(0, 0) fails :not_a_change
  expect picker.pick_line(0, each(-1, 2)) fails :no_such_line
  missing = each(-1, 1)
  expect picker.pick_line(missing, 0) fails :no_such_hunk
  expect picker.pick_hunk(missing) fails :no_such_hunk
  expect picker.hunk(missing) fails :no_such_hunk
  expect picker.parts().chosen.is_empty()
}
