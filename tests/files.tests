import patchpick { DoesNotApply, ParseError, Parts, Patch, Picker, Problem }
import time
import ./samples { a_to_b, created, deleted, git, names }

const today = "2027-01-06 09:00:00.123456789 -0500"
const never_made = "1970-01-01 00:00:00 +0000"

fn parts_of(text: Str, lines: [Int]) -> Parts {
  var picker = Picker(Patch.parse(text))
  for line in lines { picker.pick_line(0, line) }
  picker.parts()
}

test "each part has the header, unless it's empty" {
  parts = parts_of("{git}index 1234567..89abcde 100644\n{names}{a_to_b}", [0, 1])
  expect parts.chosen.format() == "{git}{names}{a_to_b}"
  expect parts.undo.format() == "{git}{names}@@ -1 +1 @@\n-b\n+a\n"
  expect parts.remainder.format() == ""
}

test "several files are read from a mail" {
  plain = "--- my old\t2027-01-06 09:00:00\n+++ new\t2027-01-06 09:00:01\n"
  text = "Subject: Mend\n\n- one\n---\n x | 2 +-\n\n{git}{names}{a_to_b}{plain}{a_to_b}-- \n2.39\n"
  expect Patch.parse_files(text).map(patch => patch.format().utf8_lossy())
    == ["{git}{names}{a_to_b}", "--- my old\t\n+++ new\n{a_to_b}"]
  expect Patch.parse(text) fails ParseError { line_number: 13, problem: :several_files }
  expect Patch.parse_files("").is_empty()
  expect Patch.parse_files(a_to_b) == [Patch.parse(a_to_b)]
}

test "lines that look like a header are read as part of their hunk" {
  text = "{names}@@ -1 +1 @@\n--- a/y\n+++ b/y\n"
  expect Patch.parse(text).apply("-- a/y\n") == "++ b/y\n"
}

test "the first part that has any of a new file creates it" {
  text = created("x", "100755", "@@ -0,0 +1,2 @@\n+a\n+b\n")
  parts = parts_of(text, [1])
  expect parts.chosen.format() == created("x", "100755", "@@ -0,0 +1 @@\n+b\n")
  expect parts.remainder.format() == "{git}{names}@@ -1 +1,2 @@\n+a\n b\n"
  expect parts.undo.format() == deleted("x", "100755", "@@ -1 +0,0 @@\n-b\n")
  expect parts_of(text, []).remainder.format() == text
  expect parts.chosen.apply("already here\n") fails DoesNotApply { hunk: 0 }
}

test "the part that removes a file's last line deletes it" {
  text = deleted("x", "100755", "@@ -1,2 +0,0 @@\n-a\n-b\n")
  parts = parts_of(text, [0])
  expect parts.chosen.format() == "{git}{names}@@ -1,2 +1 @@\n-a\n b\n"
  expect parts.remainder.format() == deleted("x", "100755", "@@ -1 +0,0 @@\n-b\n")
  expect parts_of(text, [0, 1]).chosen.format() == text
  expect parts_of(text, [0, 1]).undo.format() == created("x", "100755", "@@ -0,0 +1,2 @@\n+a\n+b\n")
  expect parts.remainder.apply("b\nmore\n") fails DoesNotApply { hunk: 0 }
}

test "diff -N's way of saying that there's no file is understood" {
  epoch = each("1970-01-01 00:00:00.000000000 +0000", "1969-12-31 19:00:00.000000000 -0500")
  text = "--- a/x\t2027-01-06 09:00:00\n+++ b/x\t{epoch}\n"
  expect Patch.parse("{text}@@ -1 +0,0 @@\n-a\n").file?.action == :delete
  expect Patch.parse("{text}{a_to_b}").file?.action == :modify
}

test "diff -N's way of saying that a file is new is understood" {
  text = "--- a/x\t1970-01-01 00:00:00.000000000 +0000\n+++ b/x\t2027-01-06 09:00:00\n"
  expect Patch.parse("{text}@@ -0,0 +1 @@\n+a\n").file?.action == :create
  expect Patch.parse("{text}{a_to_b}").file?.action == :modify
}

// Every file in a Nix store has this time.
test "a file from the first day of 1970 isn't taken to be missing" {
  stamp = "1970-01-01 00:00:01.000000000 +0000"
  text = "--- a/x\t{stamp}\n+++ b/x\t{stamp}\n"
  expect Patch.parse("{text}@@ -1 +0,0 @@\n-a\n").format() == "{names}@@ -1 +0,0 @@\n-a\n"
  expect Patch.parse("{text}@@ -0,0 +1 @@\n+a\n").apply("b\n") == "a\nb\n"
}

test "only the epoch itself says that a file is missing, in any time zone" {
  seconds = each(0, 1, -1, 60, 3600, -3600, 86_400)
  zone = 15 * each(-48..=56)  // In minutes.
  local = time.format(Moment.from_seconds(seconds + 60 * zone))[..19].replace("T", " ")
  sign = if zone < 0 { "-" } else { "+" }
  offset = "{sign}{(zone.abs() / 60).zero_pad(2)}{each("", ":")}{(zone.abs() % 60).zero_pad(2)}"
  expect says_missing("{local} {offset}") == (seconds == 0)
  expect says_missing("{local}.000000000 {offset}") == (seconds == 0)
  expect not says_missing("{local}.500000000 {offset}")

  // If the zone is left out, an hour could be the zone's, but a minute couldn't.
  if seconds.abs() <= 60 { expect says_missing(local) == (seconds == 0) }
}

fn says_missing(stamp: Str) -> Bool {
  Patch.parse("--- a/x\t{stamp}\n+++ b/x\t{today}\n@@ -0,0 +1 @@\n+a\n").file?.action == :create
}

test "a new file that has no git header goes by its one name" {
  parts = parts_of("--- /dev/null\n+++ x\n@@ -0,0 +1,2 @@\n+a\n+b\n", [0])
  expect parts.chosen.format() == "--- /dev/null\n+++ x\n@@ -0,0 +1 @@\n+a\n"
  expect parts.remainder.format() == "--- x\n+++ x\n@@ -1 +1,2 @@\n a\n+b\n"
}

test "a part that creates or deletes a file keeps both of diff -N's names" {
  parts = parts_of("--- d.orig/x\t{today}\n+++ d/x\t{never_made}\n@@ -1 +0,0 @@\n-a\n", [0])
  expect parts.chosen.format() == "--- d.orig/x\n+++ d/x\t{never_made}\n@@ -1 +0,0 @@\n-a\n"
  expect parts.undo.format() == "--- d.orig/x\t{never_made}\n+++ d/x\n@@ -0,0 +1 @@\n+a\n"
}

test "a time isn't part of a name, even if spaces have replaced the tab before it" {
  stamp = each(today, "2027-01-06 09:00:00")
  expect Patch.parse("--- a/x   {stamp}\n+++ b/x {stamp}\n{a_to_b}").format() == "{names}{a_to_b}"
}

test "a header keeps its CR LF" {
  text = "--- a/x\r\n+++ b/x\r\n@@ -1 +1 @@\r\n-a\r\n+b\r\n"
  expect parts_of(text, [1]).chosen.format().starts_with("--- a/x\r\n+++ b/x\r\n")
}

test "a name that ends in a space gets quotes, if the diff only used one that has them" {
  (plain, other) = ("a/end ", `"\303\251/end "`)
  creation = "diff --git {plain} {other}\nnew file mode 100644\n"
    + "--- /dev/null\n+++ {other}\t\n@@ -0,0 +1 @@\n+a\n"
  expect parts_of(creation, [0]).chosen.format() == creation
  expect parts_of(creation, [0]).undo.format().contains("\n--- \"{plain}\"\t\n+++ /dev/null\n")

  deletion = "diff --git {other} {plain}\ndeleted file mode 100644\n"
    + "--- {other}\t\n+++ /dev/null\n@@ -1 +0,0 @@\n-a\n"
  expect parts_of(deletion, [0]).chosen.format() == deletion
  expect parts_of(deletion, [0]).undo.format().contains("\n--- /dev/null\n+++ \"{plain}\"\t\n")

  expect parts_of(creation.replace(other, "b/end "), [0]).undo.file?.old_name == plain
}

test "a new file whose names disagree is refused" {
  expect Patch.parse("{git}--- /dev/null\n+++ b/y\n@@ -0,0 +1 @@\n+a\n") fails ParseError {
    line_number: 1,
    problem: :bad_file_header,
  }
}

test "a change that can't be divided is refused, and not dropped" {
  (other, line_number, problem) = each(
    ("{git}index 1234567..89abcde\nGIT binary patch\nliteral 0\n", 9, Problem.bad_binary_data),
    ("Binary files a/x and b/x differ\n", 6, Problem.no_binary_data),
  )

  expect Patch.parse_files("{names}{a_to_b}{other}") fails ParseError { line_number, problem }
}

test "a diff that's all lines isn't refused for what's said about it" {
  text = each(
    "Subject: Mend\n\nBinary files are now skipped.\n\n{git}{names}{a_to_b}",
    "{git}dissimilarity index 100%\nindex 1234567..89abcde 100644\n{names}{a_to_b}",
  )

  expect Patch.parse(text).format() == "{git}{names}{a_to_b}"
}

test "diff -r's lines about a file that's only on one side are read past" {
  text = "Only in a: w\n{names}{a_to_b}Only in b: y\n"
  expect Patch.parse_files(text) == [Patch.parse("{names}{a_to_b}")]
}

test "a diff from git diff --no-index is accepted, and keeps both names" {
  text = "diff --git a/x b/y\n--- a/x\n+++ b/y\n{a_to_b}"
  expect parts_of(text, [0, 1]).chosen.format() == text
}

// These are all the modes that git writes. The last two are a link's and a submodule's.
test "only a plain file's change is divided, but anything can be created or deleted" {
  (file_mode, is_plain) =
    each(("100644", true), ("100755", true), ("100664", true), ("120000", false), ("160000", false))
  lines = "@@ -1 +1 @@\n-Subproject commit a\n+Subproject commit b\n"
  text = "{git}index 1234567..89abcde {file_mode}\n{names}{lines}"
  patch = Patch.parse(text)
  expect patch.hunks.is_empty() != is_plain and patch.has(:whole_change) != is_plain
  expect patch.format() == if is_plain { "{git}{names}{lines}" } else { text }

  (creation, deletion) = (created("x", file_mode), deleted("x", file_mode))
  expect parts_of(creation, [0]).undo.format() == deletion
  expect parts_of(deletion, [0]).undo.format() == creation
}

test "a damaged file is refused" {
  expect Patch.parse_files("1c1\n< a\n---\n> b\n") fails ParseError { problem: :no_patch, .. }
  expect Patch.parse("hello\n") fails ParseError { problem: :no_patch, .. }
  expect Patch.parse(names) fails ParseError { problem: :bad_file_header, .. }
  expect Patch.parse(created("x", "100755", a_to_b)) fails ParseError {
    problem: :not_whole_file,
    ..,
  }

  expect Patch.parse("{names}{a_to_b}\n+c\n") fails ParseError { problem: :wrong_counts, .. }
  expect Patch.parse("{names}{a_to_b}oops\n@@ -5 +5 @@\n-a\n+b\n") fails ParseError {
    line_number: 7,
    problem: :unexpected_line,
  }
}
