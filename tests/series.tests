import patchpick { ParseError, Patch }
import ./samples { changed, mail, no_newline, renamed }

const four = "@@ -1,7 +1,7 @@\n 1\n 2\n 3\n-4\n+four\n 5\n 6\n 7\n"
const six = "@@ -3,7 +3,7 @@\n 3\n four\n 5\n-6\n+six\n 7\n 8\n 9\n"

// Each of these has 25 lines, and its "diff --git" is on line 10.
const f_four = mail(changed("f", four))
const f_six = mail(changed("f", six))
const g_four = mail(changed("g", four))

test "two commits to one file are refused, but each is accepted by itself" {
  expect Patch.parse_files(f_four).size == 1
  expect Patch.parse_files(f_six).size == 1
  expect Patch.parse_files("{f_four}\n{f_six}") fails ParseError {
    line_number: 36,
    problem: :repeated_file,
  }
}

test "Patch.parse doesn't take a file's second patch for another file" {
  expect Patch.parse("{f_four}\n{f_six}") fails ParseError {
    line_number: 36,
    problem: :repeated_file,
  }

  other = mail(changed("g", each(six, "@@ damaged\n")))
  expect Patch.parse("{f_four}\n{other}") fails ParseError {
    line_number: 36,
    problem: :several_files,
  }
}

test "the error says what to do" {
  expect "{ParseError { line_number: 36, problem: :repeated_file }}"
    == "line 36: this file already has a patch, so each commit has to be divided by itself"
}

test "a series is accepted until it comes back to a file" {
  two = "{f_four}\n{g_four}"
  expect Patch.parse_files(two) == [Patch.parse(f_four), Patch.parse(g_four)]
  expect Patch.parse_files("{two}\n{f_six}") fails ParseError {
    line_number: 62,
    problem: :repeated_file,
  }
}

test "a file that turns into a symbolic link is refused" {
  text = "diff --git a/f b/f\ndeleted file mode 100644\nindex 7898192..0000000\n"
    + "--- a/f\n+++ /dev/null\n@@ -1 +0,0 @@\n-a\n"
    + "diff --git a/f b/f\nnew file mode 120000\nindex 0000000..7937c68\n"
    + "--- /dev/null\n+++ b/f\n@@ -0,0 +1 @@\n+g\n{no_newline}"
  expect Patch.parse_files(text) fails ParseError { line_number: 8, problem: :repeated_file }
}

// This has 16 lines.
fn renaming_mail(from: Str, to: Str) -> Text {
  mail(renamed(from, to).replace("rename from", "similarity index 100%\nrename from"))
}

test "two renames that share a path are refused, but each is accepted by itself" {
  (from, to) = each(("g", "h"), ("e", "f"), ("g", "f"), ("f", "h"), ("e", "g"))
  (first, second) = (renaming_mail("f", "g"), renaming_mail(from, to))
  expect Patch.parse_files(first).size == 1 and Patch.parse_files(second).size == 1
  expect Patch.parse_files(first + second) fails ParseError {
    line_number: 26,
    problem: :repeated_file,
  }

  expect Patch.parse(first + second) fails ParseError { line_number: 26, problem: :repeated_file }
}

test "a rename is refused beside a change to either of its paths" {
  (rename, edits) = (renaming_mail("f", "g"), each(f_four, g_four))
  text = each(rename + edits, edits + rename)
  expect Patch.parse_files(text) fails ParseError { problem: :repeated_file, .. }
}

test "renames of different files are accepted" {
  text = renaming_mail("f", "g") + renaming_mail("h", "f/g") + mail(changed("i", four))
  expect Patch.parse_files(text).size == 3
}

// There are few of these, so that they often repeat. All but the last may be one path.
table Name | text: Str {
  plain    | "f"
  dotted   | "./f"
  quoted   | "\"f\""
  capital  | "F"
  other    | "g"
}

type Form = changed | dated | unchanged | created | deleted
data Diff { before: Name, after: Name, form: Form, is_git: Bool, is_crlf: Bool }

fn Diff.text(self) -> Text {
  (a, b) = (@before.text, @after.text)
  rest: Text = match @form {
    :changed => "--- {a}\n+++ {b}\n{four}"
    :dated => "--- {a}\t2027-01-06 09:00:00\n+++ {b}\t2027-01-06 09:00:01\n{six}"
    :unchanged => "--- {a}\n+++ {b}\n@@ -1 +1 @@\n a\n"
    :created => "--- /dev/null\n+++ {b}\n@@ -0,0 +1 @@\n+a\n"
    :deleted => "--- {a}\n+++ /dev/null\n@@ -1 +0,0 @@\n-a\n"
  }

  text = if @is_git { "diff --git {a} {b}\n{rest}" } else { rest }
  if @is_crlf { text.replace("\n", "\r\n") } else { text }
}

test "diffs are read together as they are alone, until an old name or a new name repeats" (
  diffs: List<Diff>,
) {
  var text = "", patches = List<Patch>()
  for diff in diffs {
    start = text.count("\n") + 1
    text.add(diff.text())
    patch = Patch.parse(diff.text())
    is_repeat = patches.any(earlier => earlier.file?.old_name == patch.file?.old_name)
      or patches.any(earlier => earlier.file?.new_name == patch.file?.new_name)
    if is_repeat {
      expect Patch.parse_files(text) fails ParseError {
        line_number: start,
        problem: :repeated_file,
      }

      return
    }

    patches.push(patch)
    expect Patch.parse_files(text) == patches
  }
}
