import patchpick { ParseError, Patch }
import ./samples { no_newline }

const four = "@@ -1,7 +1,7 @@\n 1\n 2\n 3\n-4\n+four\n 5\n 6\n 7\n"
const six = "@@ -3,7 +3,7 @@\n 3\n four\n 5\n-6\n+six\n 7\n 8\n 9\n"

// One commit, as `git format-patch` writes it. Its "diff --git" is on line 10 of 25.
fn mail(name: Str, hunk: Str) -> Text {
  "From e467e9b1ffeb3103a88f92453137b893520a66d4 Mon Sep 17 00:00:00 2001\n"
    + "From: A <a@example.org>\nDate: Wed, 6 Jan 2027 15:37:31 +0000\nSubject: [PATCH] Mend\n\n"
    + "---\n {name} | 2 +-\n 1 file changed, 1 insertion(+), 1 deletion(-)\n\n"
    + "diff --git a/{name} b/{name}\nindex 0719398..e0376f4 100644\n--- a/{name}\n+++ b/{name}\n"
    + "{hunk}-- \n2.39.5\n\n"
}

test "two commits to one file are refused, but each is accepted by itself" {
  (first, second) = (mail("f", four), mail("f", six))
  expect Patch.parse_files(first).size == 1
  expect Patch.parse_files(second).size == 1
  expect Patch.parse_files("{first}\n{second}") fails ParseError {
    line_number: 36,
    problem: :repeated_file,
  }
}

test "Patch.parse doesn't take a file's second patch for another file" {
  first = mail("f", four)
  expect Patch.parse("{first}\n{mail("f", six)}") fails ParseError {
    line_number: 36,
    problem: :repeated_file,
  }

  other = mail("g", each(six, "@@ damaged\n"))
  expect Patch.parse("{first}\n{other}") fails ParseError {
    line_number: 36,
    problem: :several_files,
  }
}

test "the error says what to do" {
  expect "{ParseError { line_number: 36, problem: :repeated_file }}"
    == "line 36: this file already has a patch, so each commit has to be divided by itself"
}

test "a series is accepted until it comes back to a file" {
  two = "{mail("f", four)}\n{mail("g", four)}"
  expect Patch.parse_files(two) == [Patch.parse(mail("f", four)), Patch.parse(mail("g", four))]
  expect Patch.parse_files("{two}\n{mail("f", six)}") fails ParseError {
    line_number: 62,
    problem: :repeated_file,
  }
}

test "a file that turns into a symbolic link is refused" {
  text = "diff --git a/f b/f\ndeleted file mode 100644\nindex 7898192..0000000\n"
    + "--- a/f\n+++ /dev/null\n@@ -1 +0,0 @@\n-a\n"
    + "diff --git a/f b/f\nnew file mode 120000\nindex 0000000..7937c68\n"
    + "--- /dev/null\n+++ b/f\n@@ -0,0 +1 @@\n+g\n{no_newline}"
  expect Patch.parse_files(text) fails ParseError { line_number: 8, problem: :repeated_file }
}

// Its "diff --git" is on line 4 of 10.
fn renaming_mail(from: Str, to: Str) -> Text {
  "Subject: [PATCH] Move\n\n---\ndiff --git a/{from} b/{to}\nsimilarity index 100%\n"
    + "rename from {from}\nrename to {to}\n-- \n2.39.5\n\n"
}

test "two renames that share a path are refused, but each is accepted by itself" {
  (from, to) = each(("g", "h"), ("e", "f"), ("g", "f"), ("f", "h"), ("e", "g"))
  (first, second) = (renaming_mail("f", "g"), renaming_mail(from, to))
  expect Patch.parse_files(first).size == 1 and Patch.parse_files(second).size == 1
  expect Patch.parse_files(first + second) fails ParseError {
    line_number: 14,
    problem: :repeated_file,
  }

  expect Patch.parse(first + second) fails ParseError { line_number: 14, problem: :repeated_file }
}

test "a rename is refused beside a change to either of its paths" {
  (rename, change) = (renaming_mail("f", "g"), mail(each("f", "g"), four))
  text = each(rename + change, change + rename)
  expect Patch.parse_files(text) fails ParseError { problem: :repeated_file, .. }
}

test "renames of different files are accepted" {
  text = renaming_mail("f", "g") + renaming_mail("h", "f/g") + mail("i", four)
  expect Patch.parse_files(text).size == 3
}

// There are few of these, so that they often repeat. All but the last may be one path.
table Name | text: Str {
  plain    | "f"
  dotted   | "./f"
  quoted   | "\"f\""
  capital  | "F"
  other    | "g"
}

type Form = changed | dated | unchanged | created | deleted
data Diff { before: Name, after: Name, form: Form, is_git: Bool, is_crlf: Bool }

fn Diff.text(self) -> Text {
  (a, b) = (@before.text, @after.text)
  rest: Text = match @form {
    :changed => "--- {a}\n+++ {b}\n{four}"
    :dated => "--- {a}\t2027-01-06 09:00:00\n+++ {b}\t2027-01-06 09:00:01\n{six}"
    :unchanged => "--- {a}\n+++ {b}\n@@ -1 +1 @@\n a\n"
    :created => "--- /dev/null\n+++ {b}\n@@ -0,0 +1 @@\n+a\n"
    :deleted => "--- {a}\n+++ /dev/null\n@@ -1 +0,0 @@\n-a\n"
  }

  text = if @is_git { "diff --git {a} {b}\n{rest}" } else { rest }
  if @is_crlf { text.replace("\n", "\r\n") } else { text }
}

test "diffs are read together as they are alone, until an old name or a new name repeats" (
  diffs: List<Diff>,
) {
  var text = "", patches = List<Patch>()
  for diff in diffs {
    start = text.count("\n") + 1
    text.add(diff.text())
    patch = Patch.parse(diff.text())
    is_repeat = patches.any(earlier => earlier.file?.old_name == patch.file?.old_name)
      or patches.any(earlier => earlier.file?.new_name == patch.file?.new_name)
    if is_repeat {
      expect Patch.parse_files(text) fails ParseError {
        line_number: start,
        problem: :repeated_file,
      }

      return
    }

    patches.push(patch)
    expect Patch.parse_files(text) == patches
  }
}
