import patchpick { Patch, Picker }
import ./helpers { hunk, picking }
import ./samples { no_newline }

test "an edited line that's picked is in the chosen part, and the others know it" {
  var picker = picking("a +X +Y b", [1])
  picker.edit_line(0, 1, "Z")
  expect picker.whole.hunks == [hunk(0, 0, "a +Z +Y b")]
  expect picker.hunk(0) == hunk(0, 0, "a +Z +Y b")
  parts = picker.parts()
  expect parts.chosen.hunks == [hunk(0, 0, "a +Z b")]
  expect parts.remainder.hunks == [hunk(1, 1, "Z +Y b")]
  expect parts.undo.hunks == [hunk(0, 0, "a -Z b")]
}

test "an edited line that isn't picked waits in the remainder" {
  var picker = picking("a +X b", [])
  picker.edit_line(0, 1, "Z")
  expect picker.parts().chosen.is_empty()
  expect picker.parts().remainder.hunks == [hunk(0, 0, "a +Z b")]
}

test "an edit keeps the line's ending" {
  var picker = Picker(Patch.parse("@@ -0,0 +1,3 @@\n+a\r\n+b\n+c\n{no_newline}"))
  expect picker.hunk(0).lines.map(line => line.content().utf8_lossy()) == ["a", "b", "c"]
  for line, content in ["X", "", "Z"] { picker.edit_line(0, line, content) }
  expect picker.whole.apply("") == "X\r\n\nZ"
}

test "an edit that would spoil the patch is refused" {
  var picker = picking("a -b +X$", [])
  expect picker.edit_line(0, each(0, 1), "Z") fails :not_added
  expect picker.edit_line(0, 2, each("Y\nZ", "Z\n")) fails :line_break
  expect picker.edit_line(0, 2, "") fails :empty_last_line
  expect picker.edit_line(0, 3, "Z") fails :no_such_line
  expect picker.whole.hunks == [hunk(0, 0, "a -b +X$")]
}

test "an edit can't turn a line's LF into CR LF" {
  var picker = Picker(Patch.parse("@@ -0,0 +1,2 @@\n+a\n+b\r\n"))
  expect picker.edit_line(0, 0, "X\r") fails :line_break

  // Anywhere else, a CR is just content.
  picker.edit_line(0, 0, "X\rY")
  picker.edit_line(0, 1, "Z\r")
  expect picker.whole.apply("") == "X\rY\nZ\r\r\n"
}
