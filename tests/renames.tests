import patchpick { ParseError, Parts, Patch, Picker, Transition }
import ./samples { binary, mode, mode_back, two }

const rename = "rename from old.sh\nrename to new.sh\n"
const first_line = "diff --git a/old.sh b/new.sh\n"
const both_names = "--- a/old.sh\n+++ b/new.sh\n"
const eighteen = "@@ -15,6 +15,6 @@\n 15\n 16\n 17\n-18\n+eighteen\n 19\n 20\n"

const commit = "{first_line}{mode}similarity index 77%\n{rename}index 0ff3bbb..9bebd18\n{both_names}{two}{eighteen}"

fn with_rename_picked(text: Str) -> Parts {
  var picker = Picker(Patch.parse(text))
  picker.pick_change(:rename)
  picker.parts()
}

test "a rename is shown, starts unpicked and can be taken back" {
  var picker = Picker(Patch.parse(commit))
  file = picker.whole.file else panic("it has a header")
  expect file.rename == Transition { before: "old.sh".bytes, after: "new.sh".bytes }
  expect file.old_path() == "old.sh" and file.new_path() == "new.sh"
  expect not picker.is_change_picked(:rename)
  picker.pick_change(:rename)
  expect picker.is_change_picked(:rename) and not picker.is_change_picked(:mode)
  picker.pick_change(:rename, is_picked: false)
  expect picker.parts().chosen.is_empty() and picker.parts().remainder == picker.whole
}

test "after a rename that's picked, the remainder changes the new path" {
  parts = with_rename_picked(commit)
  expect parts.chosen.format() == "{first_line}{rename}"
  expect parts.remainder.format()
    == "diff --git a/new.sh b/new.sh\n{mode}--- a/new.sh\n+++ b/new.sh\n{two}{eighteen}"
  expect parts.undo.format()
    == "diff --git a/new.sh b/old.sh\nrename from new.sh\nrename to old.sh\n"
  expect parts.chosen.apply("any\nbytes") == "any\nbytes"
}

test "before a rename that's left, the chosen patch and the undo change the old path" {
  var picker = Picker(Patch.parse(commit))
  picker.pick_change(:mode)
  picker.pick_hunk(0)
  parts = picker.parts()
  expect parts.chosen.format() == "{first_line}{mode}{both_names}{two}".replace("new.sh", "old.sh")
  expect parts.remainder.format() == "{first_line}{rename}{both_names}{eighteen}"
  expect parts.undo.format()
    == "diff --git a/old.sh b/old.sh\n{mode_back}--- a/old.sh\n+++ b/old.sh\n"
      + two.replace("-2\n+two", "-two\n+2")
}

test "each side of a part keeps its prefix" {
  (a, b) =
    each(("", ""), ("i/", "w/"), ("b/", "a/"), ("x/old/", "y/"), ("a/", ""), ("old_", "new_"))
  parts = with_rename_picked(commit.replace("a/old", "{a}old").replace("b/new", "{b}new"))
  expect parts.remainder.file?.old_name == "{a}new.sh"
    and parts.remainder.file?.new_name == "{b}new.sh"
  expect parts.undo.file?.old_name == "{a}new.sh" and parts.undo.file?.new_name == "{b}old.sh"
}

test "a rename that loses its hunks is written as git apply -p2 will read it" {
  parts = with_rename_picked(commit.replace("a/old", "x/a/old").replace("b/new", "y/b/new"))
  expect parts.chosen.format()
    == "diff --git x/a/old.sh y/b/new.sh\nrename from a/old.sh\nrename to b/new.sh\n"

  bare = "diff --git x/a/old.sh y/b/new.sh\n{rename}"
  expect with_rename_picked(bare).chosen.format() == bare
}

test "quotes go with the path that needs them" {
  (path, name) = (`"caf\303\251\""`, `"b/caf\303\251\""`)
  parts = with_rename_picked("diff --git a/f {name}\n{mode}rename from f\nrename to {path}\n")
  old_name = name.replace("b/", "a/")
  expect parts.remainder.format() == "diff --git {old_name} {name}\n{mode}"
  expect parts.undo.format() == "diff --git {old_name} b/f\nrename from {path}\nrename to f\n"
  expect parts.chosen.file?.rename?.after == "café\""
}

test "a rename that keeps its hunks spells its path as git does, or plainly" {
  (path, name) = (`"caf\303\251.sh"`, `"b/caf\303\251.sh"`)
  text = "diff --git a/old.sh {name}\nrename from old.sh\nrename to {path}\n"
    + "--- a/old.sh\n+++ {name}\n{two}"
  var picker = Picker(Patch.parse(text))
  picker.pick_all()
  parts = picker.parts()
  expect parts.chosen.format() == text
  expect parts.undo.format().contains("\nrename from {path}\n")
  expect parts.chosen.format(plain_names: true).contains("\nrename to café.sh\n")
  expect parts.undo.format(plain_names: true).contains("\nrename from café.sh\n")
}

// With core.quotepath off, git leaves é as it is.
test "with no hunks or rename to go by, the new name has quotes if the old one does" {
  (above, below) = each((mode, ""), ("", binary))
  parts = with_rename_picked("{first_line}{above}{rename}{below}".replace("new.sh", "café.sh"))
  first = `diff --git "a/caf\303\251.sh" "b/caf\303\251.sh"`
  expect parts.remainder.format() == "{first}\n{above}{below}"
}

test "a name that's made to end in a space gets quotes" {
  parts =
    with_rename_picked(commit.replace("+++ b/new.sh", "+++ b/new \t").replace("new.sh", "new "))
  expect parts.undo.file?.old_name == `"a/new "`
}

const awkward_paths: List<Text> = ["a", "a a", "my", "a b/a", "b/a", "a "]

test "a rename's names are told apart with only the first line to go by" {
  (a, b) = each(("a/", "b/"), ("", ""), ("before/", "b/"), ("my a/", "my b/"))
  (from, to) = (each(awkward_paths), each(awkward_paths))
  if from == to { return }

  patch = Patch.parse("diff --git {a}{from} {b}{to}\nrename from {from}\nrename to {to}\n")
  expect patch.file?.old_name == "{a}{from}" and patch.file?.new_name == "{b}{to}"
}

test "a copy is refused" {
  expect Patch.parse(commit.replace("rename", "copy")) fails ParseError {
    line_number: 1,
    problem: :copied_file,
  }
}

test "half of a rename's header is refused" {
  text = commit.replace(
    rename,
    each("rename from old.sh\n", "rename to new.sh\n", "", "rename from \nrename to new.sh\n"),
  )
  expect Patch.parse(text) fails ParseError { line_number: 1, problem: :half_rename }
}

test "rename lines that disagree with the patch's other names are refused" {
  (right, wrong) = each(
    ("from old.sh", "from other"),
    ("to new.sh", "to other"),
    ("from old.sh", "from ld.sh"),
    ("to new.sh", "to ew.sh"),
    ("git a/old.sh", "git a/other"),
    ("sh b/new.sh", "sh b/other"),
    ("--- a/old.sh", "--- a/new.sh"),
    ("+++ b/new.sh", "+++ b/old.sh"),
  )

  whole = each(commit, "{first_line}{rename}")
  if not whole.contains(right) { return }

  text = whole.replace(right, wrong)
  given = each(text, text.replace("a/", "").replace("b/", ""))
  expect Patch.parse(given) fails ParseError { line_number: 1, problem: :rename_disagrees }
}
