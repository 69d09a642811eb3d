import diff
import patchpick { Patch, Picker }
import ./helpers { file, hunk, picking }

test "context is cut back to the picked change, and positions follow" {
  parts = picking("a -b c d -e f g +H i", [4]).parts(context: 1)
  expect parts.chosen.hunks == [hunk(3, 3, "d -e f")]
  expect parts.remainder.hunks == [hunk(0, 0, "a -b c"), hunk(5, 4, "g +H i")]
  expect parts.undo.hunks == [hunk(3, 3, "d +e f")]
}

test "changes whose context would overlap or touch are in one hunk" {
  expect picking("-a b -c", [0, 2]).parts(context: 1).chosen.hunks == [hunk(0, 0, "-a b -c")]
  expect picking("-a b c -d", [0, 3]).parts(context: 1).chosen.hunks == [hunk(0, 0, "-a b c -d")]
  expect picking("-a b c d -e", [0, 4]).parts(context: 1).chosen.hunks
    == [hunk(0, 0, "-a b"), hunk(3, 2, "d -e")]
}

test "removing the lines between two changes joins them in the remainder" {
  parts = picking("+X a -b -c -d e +Y", [2, 3, 4]).parts(context: 1)
  expect parts.remainder.hunks == [hunk(0, 0, "+X a e +Y")]
}

test "the parts have as much context as the patch" {
  expect picking("a -b -c -d -e -f g", [3]).parts().chosen.hunks == [hunk(2, 2, "c -d e")]

  var picker = Picker(Patch([hunk(7, 7, "-a -b -c")]))
  picker.pick_line(0, 1)
  expect picker.parts().chosen.hunks == [hunk(8, 8, "-b")]
}

test "a patch that replaces a whole file gives parts with three lines of context" {
  expect picking("-a -b -c -d -e -f", [4]).parts().chosen.hunks == [hunk(1, 1, "b c d -e f")]
}

test "more context than the patch shows isn't made up" {
  var picker = Picker(Patch([hunk(0, 0, "-a b"), hunk(3, 2, "d -e")]))
  picker.pick_hunk(0)
  picker.pick_hunk(1)
  expect picker.parts(context: 1 << 56).chosen == picker.whole
}

fn numbers(changed: [Int]) -> List<u8> {
  file(List.filled_by(40, i => if changed.has(i + 1) { "X" } else { "{i + 1}" }).join(" "))
}

// GNU patch would take a hunk with nine lines before and three after to be at the end of the file.
test "extra context that could only go before a change is left out" {
  var picker = Picker(Patch.parse(diff.unified(numbers([]), numbers([10, 16]), 3)))
  expect picker.split(0) == 2
  picker.pick_hunk(1)
  parts = picker.parts(context: 10)
  expect parts.chosen.hunks == [hunk(12, 12, "13 14 15 -16 +X 17 18 19")]
  expect parts.undo.hunks == [hunk(12, 12, "13 14 15 -X +16 17 18 19")]
  expect parts.remainder.hunks == [hunk(6, 6, "7 8 9 -10 +X 11 12 13 14 15 X 17 18 19")]
}

test "at the end of the file, there's context before a change even with none after it" {
  expect picking("a b -c d -e", [4]).parts(context: 3).chosen.hunks == [hunk(1, 1, "b c d -e")]
  expect picking("a -b c -d e$", [3]).parts(context: 3).chosen.hunks == [hunk(0, 0, "a b c -d e$")]

  // Only the last hunk is at the end.
  var picker = Picker(Patch([hunk(0, 0, "a -b c -d e"), hunk(8, 6, "i -j")]))
  picker.pick_line(0, 3)
  picker.pick_hunk(1)
  expect picker.parts(context: 3).chosen.hunks == [hunk(2, 2, "c -d e"), hunk(8, 7, "i -j")]
}

// This is all of a short file, but it could as well be the top of a long one, with -U1.
test "a file isn't taken to end just because it may" {
  parts = picking("-c d d b b c +d c", []).parts(context: 2)
  expect parts.remainder.hunks == [hunk(0, 0, "-c d d"), hunk(5, 4, "c +d c")]
}

// git looks a line too early for a hunk that leaves no lines, and takes "}\n" there for "}".
test "the removal of a last line with no newline has a line of context, if none was asked for" {
  parts = picking("a } -}$ +b", [2]).parts(context: 0)
  expect parts.chosen.hunks == [hunk(1, 1, "} -}$")]
  expect parts.remainder.hunks == [hunk(2, 2, "+b")]
  expect parts.undo.hunks == [hunk(2, 2, "+}$")]
  expect picking("a } +}$", [2]).parts(context: 0).undo.hunks == [hunk(1, 1, "} -}$")]
}

test "that line of context joins the hunks that it would touch" {
  expect picking("+X a -b -c$", [0, 2, 3]).parts(context: 0).chosen.hunks
    == [hunk(0, 0, "+X a -b -c$")]
  expect picking("+X a b -c$", [0, 3]).parts(context: 0).chosen.hunks
    == [hunk(0, 0, "+X"), hunk(1, 2, "b -c$")]
}

test "no other hunk gets context that wasn't asked for" {
  expect picking("a -b", [1]).parts(context: 0).chosen.hunks == [hunk(1, 1, "-b")]
  expect picking("a -b c$", [1]).parts(context: 0).chosen.hunks == [hunk(1, 1, "-b")]
  expect picking("a -b$ +c", [1, 2]).parts(context: 0).chosen.hunks == [hunk(1, 1, "-b$ +c")]
}

test "a -U0 diff only has a line for that context if one of its removals is left" {
  var picker = Picker(Patch([hunk(4, 4, "-} -}$")]))
  picker.pick_line(0, 1)
  expect picker.parts(context: 0).chosen.hunks == [hunk(4, 4, "} -}$")]
  picker.pick_hunk(0)
  expect picker.parts(context: 0).chosen == picker.whole
}
