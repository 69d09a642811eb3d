import patchpick { CannotApply, DoesNotApply, ParseError, Patch, Picker }
import ./helpers { with_crlf }
import ./samples {
  a_to_b, binary, created_empty, deleted_empty, empty_block, git, link, names, new_block, new_hash,
  no_newline, old_block, old_hash, ones, renamed, submodule, twos,
}

const new_empty = created_empty("x", "100755")
const old_empty = deleted_empty("x", "100755")

fn expect_to_go_whole(text: Str, undo: Str) {
  var picker = Picker(Patch.parse(text))
  expect picker.hunk_count() == 0
  expect picker.split(0) fails :no_such_hunk
  expect picker.pick_line(0, 0) fails :no_such_hunk
  expect picker.edit_line(0, 1, "v3") fails :no_such_hunk
  expect picker.pick_change(:rename) fails :no_such_change

  left = picker.parts()
  expect not picker.is_change_picked(:whole_change)
  expect left.chosen.format() == "" and left.remainder.format() == text and left.undo.format() == ""

  picker.pick_change(:whole_change)
  picked = picker.parts()
  expect picker.is_change_picked(:whole_change)
  expect picked.chosen.format() == text and picked.remainder.format() == ""
  expect picked.undo.format() == undo

  picker.pick_change(:whole_change, is_picked: false)
  expect picker.parts() == left
}

test "an empty file is created or deleted by one part" {
  hash = each("e69de29", "e69de29bb2d1d6434b8b29ae775ad8c2e48c5391", "473a0f4")
  (creation, deletion) = (new_empty.replace("e69de29", hash), old_empty.replace("e69de29", hash))
  expect Patch.parse(creation).file?.whole_change == :empty_file
  expect_to_go_whole(creation, deletion)
  expect_to_go_whole(deletion, creation)
}

test "an empty file's patch applies only to no bytes" {
  patch = Patch.parse(each(new_empty, old_empty))
  expect patch.apply("") == ""
  expect patch.apply("a\n") fails DoesNotApply { hunk: 0 }
}

test "a file whose hunks were cut off isn't taken for an empty one" {
  text = each(new_empty, old_empty).replace("e69de29", each("7898192", ""))
  expect Patch.parse(text) fails ParseError { line_number: 1, .. }
}

test "a file of lines has no whole change to pick" {
  var picker = Picker(Patch.parse(git + names + a_to_b))
  expect picker.pick_change(:whole_change) fails :no_such_change
}

test "a link's new target goes whole" {
  text = link("x", "28c218c..8494ac2", "v1", "v2")
  expect Patch.parse(text).file?.whole_change is some(:link(to))
    and to.before == "v1"
    and to.after == "v2"
  expect_to_go_whole(text, link("x", "8494ac2..28c218c", "v2", "v1"))
}

test "a link's contents are its target" {
  patch = Patch.parse(link("x", "28c218c..8494ac2", "v1", "v2"))
  expect patch.apply("v1") == "v2"
  expect patch.apply(each("", "v2", "v1\n")) fails DoesNotApply { hunk: 0 }
}

test "a target may have line breaks, if the diff shows all of it" {
  header = "{git}index 1234567..89abcde 120000\n{names}"
  patch = Patch.parse("{header}@@ -1,2 +1,2 @@\n-a\n+A\n b\n{no_newline}")
  expect patch.apply("a\nb") == "A\nb" and Patch.parse(patch.format()) == patch

  part = each("@@ -1,2 +1,2 @@\n-a\n+A\n b\n", "@@ -5 +5 @@\n-a\n{no_newline}+A\n{no_newline}")
  expect Patch.parse("{header}{part}") fails ParseError {
    line_number: 1,
    problem: :bad_link_or_submodule,
  }
}

test "a part that only moves a link still says that it's a link" {
  rename = renamed("w", "x")
  retarget = link("x", "28c218c..8494ac2", "v1", "v2")
  var picker = Picker(Patch.parse(retarget.replace(git, rename).replace("a/x", "a/w")))
  picker.pick_change(:rename)
  parts = picker.parts()
  expect parts.chosen.format() == "{rename}index 28c218c..28c218c 120000\n"
  expect Patch.parse(parts.chosen.format()) == parts.chosen and parts.chosen.apply("v1") == "v1"
  expect parts.remainder.format() == retarget
}

test "a submodule's new commit goes whole, and only git can apply it" {
  patch = Patch.parse(submodule("x", ones, twos))
  expect patch.file?.whole_change is some(:submodule(to)) and to.before == ones and to.after == twos
  expect_to_go_whole(submodule("x", ones, twos), submodule("x", twos, ones))
  expect patch.apply("Subproject commit {ones}\n") fails CannotApply.submodule
}

test "a submodule's own changes aren't part of its commit" {
  expect Patch.parse(submodule("x", ones, "{twos}-dirty"))
    == Patch.parse(submodule("x", ones, twos))
}

test "a submodule that has no commit is refused" {
  text = submodule("x", ones, twos).replace("+Subproject", "+Other")
  expect Patch.parse(text) fails ParseError { line_number: 1, problem: :bad_link_or_submodule }
}

test "a mode that git doesn't write is refused" {
  text = submodule("x", ones, twos).replace("160000", "040000")
  expect Patch.parse(text) fails ParseError { line_number: 1, problem: :bad_file_header }
}

const picture = git + binary

test "a binary file's change goes whole, and only git can apply it" {
  expect Patch.parse(picture).file?.whole_change is some(:binary(_))
  expect_to_go_whole(
    picture,
    "{git}index {new_hash}..{old_hash} 100644\nGIT binary patch\n{old_block}{new_block}",
  )
  expect Patch.parse(picture).apply([0, 'a']) fails CannotApply.binary
  expect Patch.parse(with_crlf(picture)).file?.whole_change
    == Patch.parse(picture).file?.whole_change
}

test "a binary file is created or deleted by one part" {
  zeros = "0".repeat(40)
  creation = "{git}new file mode 100644\nindex {zeros}..{new_hash}\n"
    + "GIT binary patch\n{new_block}{empty_block}"
  deletion = "{git}deleted file mode 100644\nindex {new_hash}..{zeros}\n"
    + "GIT binary patch\n{empty_block}{new_block}"
  expect_to_go_whole(creation, deletion)
  expect_to_go_whole(deletion, creation)
}

test "a binary file with no data is refused, and the error says what to do" {
  error = ParseError { line_number: 1, problem: :no_binary_data }
  header = "{git}index {old_hash}..{new_hash} 100644\n"
  expect Patch.parse("{header}Binary files a/x and b/x differ\n") fails error
  expect "{error}".contains("git diff --binary")
}

test "binary data that stops after any of its lines is refused" {
  line_number = each(3..9)
  text = picture.bytes.split_inclusive('\n')[..line_number].join("")
  expect Patch.parse(text) fails ParseError { line_number, problem: :bad_binary_data }
}

test "damaged binary data is refused at its line" {
  (right, wrong, line_number) = each(
    (old_block, "", 7),
    ("DR)\n\n", "DR)\n", 6),
    ("_D\n\n", "_D\n", 9),
    ("DR)", "DR", 5),
    ("DR)", "DR)00000", 5),
    ("Kcm", "Mcm", 5),
    ("Jcm", "0cm", 8),
    ("JcmZQb1ONbI0Ac_D\n", "", 8),
    ("literal 3", "literal", 4),
  )

  text = picture.replace(right, wrong) + new_empty.replace("/x", "/y")
  expect Patch.parse_files(text) fails ParseError { line_number, problem: :bad_binary_data }
}

test "a line of data may hold from 1 to 52 bytes" {
  (letter, size) = each(("A", 5), ("D", 5), ("E", 10), ("Z", 35), ("b", 35), ("c", 40), ("z", 65))
  text = picture.replace(new_block, "delta 9\n{letter}{"0".repeat(size)}\n\n")
  expect Patch.parse(text).format() == text
}
