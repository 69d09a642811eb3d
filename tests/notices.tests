// A notice is a line that diff or git writes in place of a change.

import patchpick { ParseError, Patch, Problem }
import ./samples { changed, envelope, git, mail, mode, signature }

const notices: List<Text> = [
  "Submodule sub a20c9b5..b693f0c:",
  "Submodule sub fe01da4..23ceb54 (rewind):",
  "Submodule sub 0000000...23ceb54 (new submodule)",
  "Submodule sub fe01da4...0000000 (submodule deleted)",
  "Submodule my (old) sub fe01da4...23ceb54:",
  "Submodule sub fe01da4...fe01da4 (commits not present)",
  "File a/d is a directory while file b/d is a regular empty file",
  "File a/p is a fifo while file b/p is a regular file",
  "Symbolic links a/l and b/l differ",
  "Binary files a and b differ",
]

test "a change that a diff only mentions is refused" {
  (notice, newline) = (each(notices), each("\n", "\r\n"))
  (text, line_number) = each(("{changed("f")}{notice}\n", 8), ("{notice}\n{changed("f")}", 1))
  expect Patch.parse_files(text.replace("\n", newline)) fails ParseError { line_number, .. }
  expect Patch.parse(text.replace("\n", newline)) fails ParseError { line_number, .. }
}

test "the error says how to get a diff that has the change" {
  (notice, problem, advice) = each(
    ("Submodule sub a20c9b5..b693f0c:", Problem.no_submodule_patch, "git diff --submodule=short"),
    ("Symbolic links a/l and b/l differ", Problem.not_regular_files, "--no-index"),
    ("File a/d is a socket while file b/d is a socket", Problem.not_regular_files, "--no-index"),
  )

  error = ParseError { line_number: 4, problem }
  expect Patch.parse_files("{git}{mode}{notice}\n") fails error
  expect "{error}".contains(advice)
}

test "other lines about files are read past" {
  line = each(
    "Only in b: g",
    "Submodule sub contains modified content",
    "Submodule sub contains untracked content",
    "Submodule support is next:",
    "Submodule sub is old... (see below)",
    "File names are a mess while file modes aren't",
    "Symbolic links are now followed",
    "Binärdateien a/p und b/p sind verschieden.",
  )

  text = each("{changed("f")}{line}\n", "{line}\n{changed("f")}")
  expect Patch.parse_files(text) == Patch.parse_files(changed("f"))
}

test "a commit message may quote a notice" {
  message = "Submodule sub a20c9b5..b693f0c:\nBinary files a and b differ\n"
  shown = "commit e467e9b\n\n    Mend\n\n    {message.replace(":\n", ":\n    ")}\n{changed("f")}"
  text = each(mail(changed("f"), message), shown)
  expect Patch.parse_files(text) == Patch.parse_files(changed("f"))
  expect Patch.parse_files(mail(changed("g")) + text)
    == Patch.parse_files(changed("g") + changed("f"))
}

test "a message goes on to its --- line, whatever else it has" {
  other = each("", "From now on:\n", "Subject: Another\n", "--\n", "----\n")
  text = mail(changed("f"), "{other}{each(notices)}\n{other}")
  expect Patch.parse_files(text.replace("\n", each("\n", "\r\n"))).size == 1
}

test "a mail may start at its subject" {
  text = mail(changed("f"), "{each(notices)}\n").replace(envelope, "")
  expect Patch.parse_files(text) == Patch.parse_files(changed("f"))
}

test "a notice counts unless it's between a mail's start and that mail's --- line" {
  later = mail(changed("g"))
  (above, below) = each(
    ("", "---\n{changed("f")}"),
    ("From now on:\n", "---\n{changed("f")}"),
    ("{envelope}Subject: Mend\n\n---\n", "---\n{changed("f")}"),
    ("{envelope}Subject: Mend\n\n---\n{changed("f")}", signature + later),
    ("{envelope}Subject: Mend\n\n", later),
    ("{envelope}Subject: Mend\n\n", signature + later.replace(envelope, "")),
    ("Subject: Mend\n\n", later.replace(envelope, "")),
    ("{envelope}Subject: Mend\n\n", changed("f").replace("\n-a\n", "\n---\n")),
  )

  line_number = above.count("\n") + 1
  expect Patch.parse_files("{above}{each(notices)}\n{below}") fails ParseError { line_number, .. }
}

test "a mail that leaves out a binary file's data is refused" {
  diff = "diff --git a/p b/p\nindex daa8f61..304e028 100644\nBinary files a/p and b/p differ\n"
  expect Patch.parse_files(mail(diff)) fails ParseError {
    line_number: 10,
    problem: :no_binary_data,
  }
}
