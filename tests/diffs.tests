import patchpick { CannotApply, DiffPicker, Patch }

const no_newline = "\\ No newline at end of file\n"

const cur = "diff --git a/cur b/cur\nindex 28c218c..8494ac2 120000\n--- a/cur\n+++ b/cur\n"
  + "@@ -1 +1 @@\n-v1\n{no_newline}+v2\n{no_newline}"

const lib = "diff --git a/lib b/lib\nindex 1111111..2222222 160000\n--- a/lib\n+++ b/lib\n"
  + "@@ -1 +1 @@\n-Subproject commit {"1".repeat(40)}\n+Subproject commit {"2".repeat(40)}\n"

const picture = "diff --git a/p.png b/p.png\nindex daa8f618e0690a8d31f6b1f9d29a5dee879911c1.."
  + "304e028dcb4ef002a7af60c52cc832274365948b 100644\nGIT binary patch\n"
  + "literal 3\nKcmZQbN&)}@DFDR)\n\nliteral 2\nJcmZQb1ONbI0Ac_D\n\n"

const empty = "diff --git a/pkg/empty b/pkg/empty\nnew file mode 100644\nindex 0000000..e69de29\n"
const commit = cur + lib + picture + empty

test "a diff's files are listed in order, with nothing picked" {
  diff = DiffPicker.parse(commit)
  expect diff.files.filter_map(picker => picker.whole.file?.new_path().utf8_lossy())
    == ["cur", "lib", "p.png", "pkg/empty"]
  expect diff.parts().chosen == "" and diff.parts().remainder == commit and diff.parts().undo == ""
}

test "each part has just the files that it changes, in order" {
  var diff = DiffPicker.parse(commit)
  diff.files[2].pick_all()
  diff.files[0].pick_change(:whole_change)
  parts = diff.parts()
  expect parts.chosen == cur + picture
  expect parts.remainder == lib + empty
  expect Patch.parse_files(parts.undo) == [diff.files[0].parts().undo, diff.files[2].parts().undo]
}

test "a call that fails on one file changes nothing" {
  var diff = DiffPicker.parse(commit)
  expect diff.files[2].pick_change(:rename) fails :no_such_change
  expect diff.files[0].edit_line(0, 1, "v3") fails :no_such_hunk
  expect diff.files[0].pick_line(0, 1) fails :no_such_hunk
  expect diff.parts() == DiffPicker.parse(commit).parts()
}

test "with everything picked, the remainder is an empty text" {
  var diff = DiffPicker.parse(commit)
  for edit picker in diff.files { picker.pick_all() }
  expect diff.parts().chosen == commit and diff.parts().remainder == ""
  expect diff.files[0].parts().chosen.apply("v1") == "v2"
  expect diff.files[2].parts().chosen.apply([0, 'a']) fails CannotApply.binary
}

const mode = "old mode 100644\nnew mode 100755\n"
const lines = "--- a/f\n+++ b/g\n@@ -1,3 +1,3 @@\n-a\n+A\n b\n-c\n+C\n"

test "one call picks everything in a file, or takes it all back" {
  moved = "diff --git a/f b/g\n{mode}rename from f\nrename to g\n{lines}"
  var diff = DiffPicker.parse(moved + empty)
  if each(false, true) { diff.files[0].split_all() }
  diff.files[0].pick_all()
  expect diff.parts().chosen == moved and diff.parts().remainder == empty
  expect diff.files[0].is_picked(0, 1) and not diff.files[0].is_picked(0, 2)
  diff.files[0].pick_all(is_picked: false)
  expect diff.parts().chosen == "" and diff.parts().remainder == moved + empty
}

test "the whole diff's parts have the edits, and the context that was asked for" {
  var diff = DiffPicker.parse(lines)
  diff.files[0].pick_line(0, 4)
  diff.files[0].edit_line(0, 4, "D")
  expect diff.parts(context: 0).chosen == "--- a/f\n+++ b/g\n@@ -3,0 +4 @@\n+D\n"
  expect diff.parts().chosen == "--- a/f\n+++ b/g\n@@ -1,3 +1,4 @@\n a\n b\n c\n+D\n"
}

test "a plain diff doesn't run into a part that's only a header" {
  header = "diff --git a/x b/x\n{mode}"
  var diff = DiffPicker.parse("{header}--- a/x\n+++ b/x\n@@ -1 +1 @@\n-a\n+b\n{lines}")
  diff.files[0].pick_hunk(0)
  expect diff.parts().remainder == "{header}\n diff --git header ends here\n{lines}"
  expect Patch.parse_files(diff.parts().remainder) == diff.files.map(each => each.parts().remainder)
}

test "after a whole change that has contents, an empty line is enough" {
  first = each(cur, lib, picture)
  expect DiffPicker.parse(first + lines).parts().remainder == "{first}\n{lines}"
}

test "README.md's example takes the renames and one whole file" {
  readme = "diff --git a/README.md b/README.md\n{mode}"
  var diff = DiffPicker.parse("{readme}diff --git a/f b/g\nrename from f\nrename to g\n{lines}")
  for edit picker in diff.files {
    if picker.whole.has(:rename) { picker.pick_change(:rename) }
    if picker.whole.file?.new_path() == "README.md" { picker.pick_all() }
  }

  expect diff.parts().chosen == "{readme}diff --git a/f b/g\nrename from f\nrename to g\n"
  expect diff.parts().remainder == "diff --git a/g b/g\n{lines.replace("a/f", "a/g")}"
}
