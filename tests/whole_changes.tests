import patchpick { DoesNotApply, ParseError, Patch, Picker }

const git = "diff --git a/x b/x\n"
const new_empty = "{git}new file mode 100755\nindex 0000000..e69de29\n"
const deleted_empty = "{git}deleted file mode 100755\nindex e69de29..0000000\n"

fn expect_to_go_whole(text: Str, undo: Str) {
  var picker = Picker(Patch.parse(text))
  expect picker.hunk_count() == 0
  expect picker.split(0) fails :no_such_hunk
  expect picker.pick_line(0, 0) fails :no_such_hunk
  expect picker.edit_line(0, 1, "v3") fails :no_such_hunk
  expect picker.pick_change(:rename) fails :no_such_change

  left = picker.parts()
  expect not picker.is_change_picked(:whole_change)
  expect left.chosen.format() == "" and left.remainder.format() == text and left.undo.format() == ""

  picker.pick_change(:whole_change)
  picked = picker.parts()
  expect picker.is_change_picked(:whole_change)
  expect picked.chosen.format() == text and picked.remainder.format() == ""
  expect picked.undo.format() == undo

  picker.pick_change(:whole_change, is_picked: false)
  expect picker.parts() == left
}

test "an empty file is created or deleted by one part" {
  hash = each("e69de29", "e69de29bb2d1d6434b8b29ae775ad8c2e48c5391", "473a0f4")
  (created, deleted) = (new_empty.replace("e69de29", hash), deleted_empty.replace("e69de29", hash))
  expect Patch.parse(created).file?.whole_change == :empty_file
  expect_to_go_whole(created, deleted)
  expect_to_go_whole(deleted, created)
}

test "an empty file's patch applies only to no bytes" {
  patch = Patch.parse(each(new_empty, deleted_empty))
  expect patch.apply("") == ""
  expect patch.apply("a\n") fails DoesNotApply { hunk: 0 }
}

test "a file whose hunks were cut off isn't taken for an empty one" {
  text = each(new_empty, deleted_empty).replace("e69de29", each("7898192", ""))
  expect Patch.parse(text) fails ParseError { line_number: 1, .. }
}

test "a file of lines has no whole change to pick" {
  var picker = Picker(Patch.parse("{git}--- a/x\n+++ b/x\n@@ -1 +1 @@\n-a\n+b\n"))
  expect picker.pick_change(:whole_change) fails :no_such_change
}
