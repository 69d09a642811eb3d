import patchpick { CannotApply, DiffPicker, Patch }
import ./helpers { with_crlf }
import ./samples {
  a_to_b, binary, changed, created_empty, git, git_line, link, mode, name_lines, names, ones,
  renamed, submodule, twos,
}

const cur = link("cur", "28c218c..8494ac2", "v1", "v2")
const lib = submodule("lib", ones, twos)
const picture = git_line("p.png") + binary
const empty = created_empty("pkg/empty")
const commit = cur + lib + picture + empty

test "a diff's files are listed in order, with nothing picked" {
  diff = DiffPicker.parse(commit)
  expect diff.files.filter_map(picker => picker.whole.file?.new_path().utf8_lossy())
    == ["cur", "lib", "p.png", "pkg/empty"]
  expect diff.parts().chosen == "" and diff.parts().remainder == commit and diff.parts().undo == ""
}

test "each part has just the files that it changes, in order" {
  var diff = DiffPicker.parse(commit)
  diff.files[2].pick_all()
  diff.files[0].pick_change(:whole_change)
  parts = diff.parts()
  expect parts.chosen == cur + picture
  expect parts.remainder == lib + empty
  expect Patch.parse_files(parts.undo) == [diff.files[0].parts().undo, diff.files[2].parts().undo]
}

test "a call that fails on one file changes nothing" {
  var diff = DiffPicker.parse(commit)
  expect diff.files[2].pick_change(:rename) fails :no_such_change
  expect diff.files[0].edit_line(0, 1, "v3") fails :no_such_hunk
  expect diff.files[0].pick_line(0, 1) fails :no_such_hunk
  expect diff.parts() == DiffPicker.parse(commit).parts()
}

test "with everything picked, the remainder is an empty text" {
  var diff = DiffPicker.parse(commit)
  for edit picker in diff.files { picker.pick_all() }
  expect diff.parts().chosen == commit and diff.parts().remainder == ""
  expect diff.files[0].parts().chosen.apply("v1") == "v2"
  expect diff.files[2].parts().chosen.apply([0, 'a']) fails CannotApply.binary
}

test "binary data and a submodule's commits keep their CR LF" {
  text = with_crlf(git_line("p") + binary + lib)
  var diff = DiffPicker.parse(text)
  for edit picker in diff.files { picker.pick_all() }
  expect diff.parts().chosen == text.replace("a/p b/p", `"a/p" "b/p"`).replace("@@\r\n", "@@\n")
}

const lines = "--- a/f\n+++ b/g\n@@ -1,3 +1,3 @@\n-a\n+A\n b\n-c\n+C\n"

test "one call picks everything in a file, or takes it all back" {
  moved = "diff --git a/f b/g\n{mode}rename from f\nrename to g\n{lines}"
  var diff = DiffPicker.parse(moved + empty)
  if each(false, true) { diff.files[0].split_all() }
  diff.files[0].pick_all()
  expect diff.parts().chosen == moved and diff.parts().remainder == empty
  expect diff.files[0].is_picked(0, 1) and not diff.files[0].is_picked(0, 2)
  diff.files[0].pick_all(is_picked: false)
  expect diff.parts().chosen == "" and diff.parts().remainder == moved + empty
}

test "the whole diff's parts have the edits, and the context that was asked for" {
  var diff = DiffPicker.parse(lines)
  diff.files[0].pick_line(0, 4)
  diff.files[0].edit_line(0, 4, "D")
  expect diff.parts(context: 0).chosen == "--- a/f\n+++ b/g\n@@ -3,0 +4 @@\n+D\n"
  expect diff.parts().chosen == "--- a/f\n+++ b/g\n@@ -1,3 +1,4 @@\n a\n b\n c\n+D\n"
}

test "a plain diff doesn't run into a part that's only a header" {
  header = git + mode
  var diff = DiffPicker.parse("{header}{names}{a_to_b}{lines}")
  diff.files[0].pick_hunk(0)
  expect diff.parts().remainder == "{header}\n diff --git header ends here\n{lines}"
  expect Patch.parse_files(diff.parts().remainder) == diff.files.map(each => each.parts().remainder)
}

test "an empty file's header is ended too, if the file after it is left out" {
  (e, g) = (created_empty("e"), name_lines("g") + a_to_b)
  var diff = DiffPicker.parse(e + changed("f") + g)
  diff.files[0].pick_all()
  diff.files[2].pick_all()
  expect diff.parts().chosen == "{e}\n diff --git header ends here\n{g}"
  expect diff.parts().remainder == git_line("f") + name_lines("f") + a_to_b
}

test "after a whole change that has contents, an empty line is enough" {
  first = each(cur, lib, picture)
  expect DiffPicker.parse(first + lines).parts().remainder == "{first}\n{lines}"
}

test "every rename and one whole file are picked together" {
  readme = git_line("README.md") + mode
  var diff = DiffPicker.parse("{readme}{renamed("f", "g")}{lines}")
  for edit picker in diff.files {
    if picker.whole.has(:rename) { picker.pick_change(:rename) }
    if picker.whole.file?.new_path() == "README.md" { picker.pick_all() }
  }

  expect diff.parts().chosen == "{readme}{renamed("f", "g")}"
  expect diff.parts().remainder == "diff --git a/g b/g\n{lines.replace("a/f", "a/g")}"
}
