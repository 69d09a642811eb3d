import patchpick { ParseError, Patch, Picker, Transition }
import ./helpers { with_crlf }
import ./samples { a_to_b, git, mode, mode_back, names }

const lines = names + a_to_b
const both = "{git}{mode}index 7898192..6178079\n{lines}"

test "a new mode is shown, starts unpicked and can be taken back" {
  var picker = Picker(Patch.parse(both))
  expect picker.whole.file?.mode_change
    == Transition { before: "100644".bytes, after: "100755".bytes }
  expect not picker.is_change_picked(:mode)
  picker.pick_change(:mode)
  expect picker.is_change_picked(:mode) and not picker.is_picked(0, 0)
  picker.pick_change(:mode, is_picked: false)
  expect not picker.is_change_picked(:mode) and picker.parts().chosen.is_empty()
  expect picker.parts().remainder.format() == "{git}{mode}{lines}"
}

test "a new mode is picked without the lines" {
  var picker = Picker(Patch.parse(both))
  picker.pick_change(:mode)
  parts = picker.parts()
  expect parts.chosen.format() == "{git}{mode}"
  expect parts.remainder.format() == "{git}{lines}"
  expect parts.undo.format() == "{git}{mode_back}"
  expect parts.chosen.apply("a\n") == "a\n"
}

test "the lines are picked without the new mode" {
  var picker = Picker(Patch.parse(both))
  picker.pick_hunk(0)
  expect picker.parts().chosen.format() == "{git}{lines}"
  expect picker.parts().remainder.format() == "{git}{mode}"
}

test "a mode that doesn't change can't be picked" {
  var picker = Picker(Patch.parse(each("{git}{lines}", a_to_b)))
  expect picker.pick_change(:mode, each(true, false)) fails :no_such_change
  expect picker.is_change_picked(:mode) fails :no_such_change
  expect picker.parts().chosen.is_empty()
}

test "the names are told apart with only the first line to go by" {
  (a, b) = each(("a/", "b/"), ("", ""), ("before/", "b/"), ("a/", ""), ("my old/", "new/"))
  path = each("x", "x x", "x y z", "x y/x", "x b/x", "b/x b/x", "x ")
  file = Patch.parse("diff --git {a}{path} {b}{path}\n{mode}").file else panic("it has a header")
  expect file.old_name == "{a}{path}" and file.new_name == "{b}{path}"
}

test "a part with no hunks quotes the names that a tool would misread" {
  spaced = Patch.parse("diff --git a/x y b/x y\n{mode}").format()
  expect spaced == "diff --git \"a/x y\" \"b/x y\"\n{mode}"
  expect Patch.parse(spaced).format() == spaced
  expect Patch.parse(with_crlf("{git}{mode}")).format()
    == with_crlf("diff --git \"a/x\" \"b/x\"\n{mode}")

  escaped = `diff --git "a/\303\251 \"\t" "b/\303\251 \"\t"` + "\n{mode}"
  expect Patch.parse(escaped).format() == escaped
}

// With core.quotepath off, git leaves é as it is, even inside quotes.
test "names that already have their quotes aren't escaped again" {
  text = `diff --git "a/é\"x" "b/é\"x"` + "\n{mode}"
  var picker = Picker(Patch.parse(text))
  picker.pick_change(:mode)
  expect picker.parts().chosen.format() == text
}

test "half of a mode's header is refused" {
  text = "Subject: Mend\n{git}{each("old", "new")} mode 100755\n{each("", lines)}"
  expect Patch.parse(text) fails ParseError { line_number: 2, problem: :half_mode }
}

test "a mode's header that makes no sense is refused" {
  rest = each(
    "old mode 100644\nnew mode rwx\n",
    "old mode 100644\nnew mode 100644\n",
    "{mode}{mode_back}",
    "{mode}new file mode 100644\n",
    "{mode}--- /dev/null\n+++ b/x\n@@ -0,0 +1 @@\n+a\n",
    "{mode}{lines.replace("/x", "/y")}",
  )

  expect Patch.parse("{git}{rest}") fails ParseError { line_number: 1, problem: :bad_file_header }
}
