import patchpick { Action, LineKind, ParseError, Patch }

const first = "--- a/x\n+++ b/x\n@@ -1 +1 @@\n-a\n+b\n"

test "damage after a hunk isn't taken for a message" {
  rest = each(
    "@ -9 +9 @@\n-c\n+d\n",  // The last hunk has lost an @.
    "diff --g",  // The text is cut off.
    "-- \n-c\n",  // The count is too low, and the next removed line looks like a signature.
  )

  expect Patch.parse_files("{first}{rest}") fails ParseError { .. }
}

const mail = [
  "Subject: Mend\n\n---\n x | 5 ++---\n\n",
  "diff --git a/x b/x\nindex 1234567..89abcde 100644\n--- a/x\n+++ b/x\n",
  "@@ -1,2 +1,2 @@\n-a\n+A\n b\n",
  "@@ -8,2 +8 @@ heading\n h\n-- \n",
  "diff --git a/y b/y\ndeleted file mode 100644\n--- a/y\n+++ /dev/null\n",
  "@@ -1 +0,0 @@\n-a\n\\ No newline at end of file\n",
  "diff --git a/z b/z\n--- a/z\n+++ b/z\n",
  "@@ -1 +1 @@\n-a\n+b\n",
  "@@ -5,3 +5 @@\n e\n-- \n-f\n",
  "-- \n2.39.5\n",
].join("")

// Damage to a name, a position or a line's text can't be seen, so this leaves those out.
fn outline(patches: [Patch]) -> List<(Action?, List<LineKind>)> {
  patches.map(
    patch => (patch.file?.action, patch.hunks.flat_map(hunk => hunk.lines.map(line => line.kind)))
  )
}

test "if any one byte is damaged, the patch is refused or still has every change" {
  at = each(0..mail.size)
  byte = each("", "x", "1", " ", "@", "-")
  text = "{mail[..at]}{byte}{mail[at + each(0, 1)..]}"
  expected = outline(Patch.parse_files(mail))
  patches = Patch.parse_files(text) catch _ { return }
  expect outline(patches) == expected
}

test "a patch that stops in the middle of any line is refused" {
  text = mail[..each(1..mail.size)]
  if not text.ends_with("\n") { expect Patch.parse_files(text) fails ParseError { .. } }
}

test "a name or a subject may have @@ in it" {
  heading = each("", "diff -u a/y@@1 b/y@@2\n", "1234567 Read @@ lines\ndiff --git a/y@@1 b/y@@2\n")
  text = "{first}{heading}--- a/y@@1\n+++ b/y@@2\n@@ -1 +1 @@\n-a\n+b\n"
  expect Patch.parse_files(text).size == 2
}
