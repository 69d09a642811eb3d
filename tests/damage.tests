import patchpick { Action, FileChange, Line, LineKind, ParseError, Patch }
import ./helpers { with_crlf }
import ./samples { a_to_b, created_empty, empty_block, mode, mode_back, no_newline, old_block }

const header = "--- a/f\n+++ b/f\n"
const first = "{header}@@ -1 +1 @@\n-a\n+A\n"

test "damage after a hunk isn't taken for a message" {
  rest = each(
    "@ -9 +9 @@\n-c\n+d\n",  // The last hunk has lost an @.
    "diff --g",  // The text is cut off.
    "-- \n-c\n",  // The count is too low, and the next removed line looks like a signature.
    "-- \n{no_newline}+c\n",  // The same, where that's the file's last line.
    "\n{no_newline}+c\n",  // An empty line has parted this mark from its hunk.
  )

  text = "{first}{rest}".replace("\n", each("\n", "\r\n"))
  expect Patch.parse_files(text) fails ParseError { .. }
}

test "a binary file isn't lost from a diff with CR LF" {
  text = with_crlf("{first}Binary files a/p and b/p differ\n")
  expect Patch.parse_files(text) fails ParseError { line_number: 6, problem: :no_binary_data }
}

test "a change after an empty line isn't lost from a diff with CR LF" {
  text = with_crlf("{first}\n+B\n")
  expect Patch.parse_files(text) fails ParseError { line_number: 3, problem: :wrong_counts }
}

test "a mail with CR LF may have an empty line of context, and a signature" {
  text = with_crlf("{header}@@ -1,2 +1,2 @@\n-a\n+A\n\n-- \n2.39.5\n")
  patches = Patch.parse_files(text)
  expect patches.size == 1 and patches[0].hunks.size == 1
  expect patches[0].hunks[0].lines == [
    Line { kind: :removed, text: "a\r\n".bytes },
    Line { kind: :added, text: "A\r\n".bytes },
    Line { kind: :context, text: "\r\n".bytes },
  ]
}

test "a removed line isn't taken for a signature if an addition follows it" {
  text = "{first}-- \n+B\n".replace("\n", each("\n", "\r\n"))
  expect Patch.parse_files(text) fails ParseError { line_number: 3, problem: :wrong_counts }
}

test "a removed line isn't taken for a signature if context and then a change follow it" {
  text = "{first}-- \n c\n+B\n"
  expect Patch.parse_files(text) fails ParseError { line_number: 3, problem: :wrong_counts }
}

const hunk_lines: List<Text> = ["", "\n", " c\n", "+B\n", "-b\n", "-- \n", "\\ No newline\n"]

test "counts that leave out a change are refused, whatever lines are around it" {
  rest = "{each(hunk_lines)}{each(hunk_lines)}{each(hunk_lines)}{each(hunk_lines)}"
  other = first.replace("/f", "/g")
  after = each("", "-- \n2.39.5\n", other, "diff --git a/g b/g\n{other}")
  changes = rest.lines().filter(line => line.starts_with("+") or line.starts_with("-"))

  // The second of these can't be told from a mail with an indented signature.
  if changes.is_empty() or (changes == ["-- "] and after.is_empty()) { return }

  text = "{first}{rest}{after}".replace("\n", each("\n", "\r\n"))
  expect Patch.parse_files(text) fails ParseError { line_number: 3, problem: :wrong_counts }
}

test "a signature that only looks a little like a hunk is accepted" {
  signature = each(" Ann\n", "\nAnn\n", " Ann\n\nFrom: Bo\n\n---\n", "Ann\n+1 555 0100\n", "\\o/\n")
  text = "{first}-- \n{signature}".replace("\n", each("\n", "\r\n"))
  expect outline(Patch.parse_files(text)) == outline(Patch.parse_files(first))
}

// This mail is short, since the tests below damage each of its bytes.
const three_files = [
  "Subject: Mend\n\n---\n x | 5 ++---\n\n",
  "diff --git a/x b/x\nindex 1234567..89abcde 100644\n--- a/x\n+++ b/x\n",
  "@@ -1,2 +1,2 @@\n-a\n+A\n b\n",
  "@@ -8,2 +8 @@ heading\n h\n-- \n",
  "diff --git a/y b/y\ndeleted file mode 100644\n--- a/y\n+++ /dev/null\n",
  "@@ -1 +0,0 @@\n-a\n{no_newline}",
  "diff --git a/z b/z\n--- a/z\n+++ b/z\n",
  a_to_b,
  "@@ -5,3 +5 @@\n e\n-- \n-f\n",
  "-- \n2.39.5\n",
].join("")

// Damage to a name, a position or a line's text can't be seen, so this leaves those out.
fn outline(patches: [Patch]) -> List<(Action?, List<FileChange>, List<LineKind>)> {
  patches.map(
    patch => (
      patch.file?.action,
      FileChange.all.filter(change => patch.has(change)),
      patch.hunks.flat_map(hunk => hunk.lines.map(line => line.kind)),
    )
  )
}

test "if any one byte is damaged, the patch is refused or still has every change" {
  whole = three_files.replace("\n", each("\n", "\r\n"))
  at = each(0..whole.size)
  byte = each("", "x", "1", " ", "@", "-")
  text = "{whole[..at]}{byte}{whole[at + each(0, 1)..]}"
  expected = outline(Patch.parse_files(whole))
  patches = Patch.parse_files(text) catch _ { return }
  expect outline(patches) == expected
}

const without_hunks: List<Text> = [
  "diff --git a/m b/m\n{mode}",
  "diff --git a/r b/s\nsimilarity index 100%\nrename from r\nrename to s\n",
  "diff --git a/t b/u\n{mode}similarity index 100%\n" + "rename from t\nrename to u\n",
  "diff --git a/v b/w\n{mode}rename from v\nrename to w\n",
  created_empty("e"),
  "diff --git a/p b/p\n{mode}index daa8f61..304e028\n"
    + "GIT binary patch\n{empty_block}{old_block}",
]

test "if any one byte is damaged, a change that has no hunks isn't taken for a message" {
  head = each("", "Subject: Mend\n\n", first, "diff --git a/n b/n\n{mode_back}")
  whole = "{head}{each(without_hunks)}"
  at = each(max(head.size - 1, 0)..whole.size)
  text = "{whole[..at]}{each("", "x", " ")}{whole[at + each(0, 1)..]}"
  patches = Patch.parse_files(text.replace("\n", each("\n", "\r\n"))) catch _ { return }
  expect outline(patches) == outline(Patch.parse_files(whole))
}

test "a header whose contents were cut off is refused" {
  text = each(
    "diff --git a/r b/s\nsimilarity index 90%\nrename from r\nrename to s\n",
    "diff --git a/m b/m\n{mode}index 7898192..6178079\n",
    "diff --git a/m b/m\n{mode}--- a/m\n",
    "diff --git a/e b/e\nnew file mode 100644\n",
    "diff --git a/e b/e\n",
  )

  expect Patch.parse_files("{first}{text}") fails ParseError {
    line_number: 6,
    problem: :bad_file_header,
  }
}

test "a message may quote a header" {
  quote = each(mode, "rename from r\nrename to s\n", "GIT binary patch\n")
  text = "Subject: Mend\n\n{each("", "The diff had:\n")}{quote}\n{first}"
  expect Patch.parse_files(text) == Patch.parse_files(first)
}

test "a patch that stops in the middle of any line is refused" {
  whole = three_files.replace("\n", each("\n", "\r\n"))
  text = whole[..each(1..whole.size)]
  if not text.ends_with("\n") { expect Patch.parse_files(text) fails ParseError { .. } }
}

test "a name or a subject may have @@ in it" {
  heading = each("", "diff -u a/y@@1 b/y@@2\n", "1234567 Read @@ lines\ndiff --git a/y@@1 b/y@@2\n")
  text = "{first}{heading}--- a/y@@1\n+++ b/y@@2\n{a_to_b}"
  expect Patch.parse_files(text).size == 2
}

// What a diff, a mail or the rest of a hunk may have after a hunk's counts run out.
const later_lines: List<Text> = [
  "",
  "\n",
  " c\n",
  "+B\n",
  "-b\n",
  "-- \n",
  "2.39.5\n",
  no_newline,
  "@ -9 +9 @@\n",
  "@@ -9 +9 @@\n",
  "Binary files a/p and b/p differ\n",
  "diff --git a/g b/g\n",
  mode,
  "--- a/g\n+++ b/g\n@@ -1,2 +1 @@\n\n-a\n",
]

test "whatever follows a hunk, CR LF changes nothing about what's read or refused" {
  text = "{first}{each(later_lines)}{each(later_lines)}{each(later_lines)}"
  patches = Patch.parse_files(text) catch e {
    expect Patch.parse_files(with_crlf(text)) fails ParseError {
      line_number: e.line_number,
      problem: e.problem,
    }

    return
  }

  expect outline(Patch.parse_files(with_crlf(text))) == outline(patches)
}
