import diff
import patchpick { DoesNotApply, InvalidHunk, ParseError, Patch }
import ./helpers { Context, Sample, hunk }
import ./samples { a_to_b, git_line, name_lines, no_newline }

test "hunks are read and written" {
  text = "@@ -0,0 +1 @@\n+x\n@@ -2,2 +3 @@\n b\n-c\n@@ -7 +6,0 @@\n-g\n"
  patch = Patch.parse(text)
  expect patch.hunks == [hunk(0, 0, "+x"), hunk(1, 2, "b -c"), hunk(6, 6, "-g")]
  expect patch.format() == text
  expect patch.hunks[1].format() == "@@ -2,2 +3 @@\n b\n-c\n"
}

test "a missing newline is read and written" {
  text = "@@ -1 +1 @@\n-a\n{no_newline}+b\n{no_newline}"
  expect Patch.parse(text).hunks == [hunk(0, 0, "-a$ +b$")]
  expect Patch.parse(text).format() == text
}

test "headings, stripped context and blank lines at the end are accepted" {
  patch = Patch.parse("@@ -1,2 +1,1 @@ fn main() \{\n\n-a\n\n")
  expect patch.format() == "@@ -1,2 +1 @@\n \n-a\n"
  expect Patch.parse("").is_empty()
}

test "carriage returns and bytes that aren't UTF-8 are kept" {
  odd: List<u8> = [0xff, 0, '\r', '\n']
  text = concat(["@@ -1 +1 @@\n-a\r\n+", odd])
  expect Patch.parse(text).apply("a\r\n") == odd
  expect Patch.parse(text).format() == text
}

test "a header that can't be read is refused" {
  header = each(
    "@@",
    "@@ -1 @@",
    "@@ -1 +x @@",
    "@@ -1,-1 +1 @@",
    "@@@ -1 -1 +1 @@@",
    "@@ -99999999999999999999 +1 @@",
  )
  expect Patch.parse("{header}\n-a\n+b\n") fails ParseError {
    line_number: 1,
    problem: :bad_hunk_header,
  }
}

test "counts that don't match the lines are refused" {
  body = each("-a\n", "-a\n-b\n+c\n", "-a\n+b\n+c\n", "-a\n+b\n c\n", "-a\n@@ -5 +5 @@\n-b\n+c\n")
  expect Patch.parse("@@ -1 +1 @@\n{body}") fails ParseError {
    line_number: 1,
    problem: :wrong_counts,
  }

  expect Patch.parse("@@ -1,9223372036854775807 +1 @@\n-a\n") fails ParseError {
    line_number: 1,
    problem: :wrong_counts,
  }
}

test "other damage is refused, with its line" {
  expect Patch.parse("@@ -1 +1 @@\n-a\n+b") fails ParseError { line_number: 3, problem: :cut_short }
  expect Patch.parse("@@ -1 +0,0 @@\n-a\noops\n@@ -5 +3,0 @@\n-b\n") fails ParseError {
    line_number: 3,
    problem: :unexpected_line,
  }

  expect Patch.parse("@@ -0,1 +0,0 @@\n-a\n") fails ParseError {
    line_number: 1,
    problem: :invalid_hunk(:bad_position),
  }

  expect Patch.parse("@@ -5 +4,0 @@\n-a\n@@ -1 +0,0 @@\n-b\n") fails ParseError {
    line_number: 3,
    problem: :invalid_hunk(:overlap),
  }
}

test "it agrees with the diff library" (before: Sample, after: Sample, context: Context) {
  text = diff.unified(before.bytes(), after.bytes(), context)
  patch = Patch.parse(text)
  expect patch.apply(before.bytes()) == after.bytes()
  expect patch.format() == text
}

test "damaged text is refused, or is a valid patch" (
  before: Sample,
  after: Sample,
  damage: List<(u8, u8)>,
) {
  var text = diff.unified(before.bytes(), after.bytes(), 1)
  if text.is_empty() { return }
  replacements = "0129 +-@,\\\na".bytes
  for (at, byte) in damage.first_items(3) {
    text[Int(at) % text.size] = replacements[Int(byte) % replacements.size]
  }

  patch = Patch.parse(text) catch _ { return }
  expect Patch.parse(patch.format()) == patch
  _ = patch.apply(before.bytes()) catch _ { return }
}

test "a hunk that's cut off anywhere is refused" {
  text = "--- a/x\n+++ b/x\n@@ -1,4 +1,4 @@\n a\n-b\n+B\n c\n-d\n+D\n"
  expect Patch.parse(text).hunks.size == 1
  expect Patch.parse(text[..each(1..text.size)]) fails ParseError { .. }
}

test "a message counts from 1" {
  expect "{InvalidHunk { hunk: 0, flaw: :bad_position }}"
    == "hunk 1 is invalid: its position is out of range"
  expect "{DoesNotApply { hunk: 1 }}" == "hunk 2 doesn't match the file"
  expect "{ParseError { line_number: 3, problem: :cut_short }}"
    == "line 3: the patch stops in the middle of a line"
}

fn refusal_of(text: Str) -> Text {
  _ = Patch.parse(text) catch e { return "{e}" }
  "none"
}

test "half of a copy's header is refused as a copy" {
  expect refusal_of("diff --git a/f b/g\ncopy to g\n")
    == "line 1: a copy can't be divided, so make the diff without -C"
}

test "a refusal says what's wrong, and where" {
  expect refusal_of("hello\n") == "line 1: this isn't a unified diff"
  expect refusal_of("{git_line("f")}old mode 100644\n")
    == `line 1: this file has only one of "old mode" and "new mode"`
  expect refusal_of(name_lines("g") + a_to_b + name_lines("f") + a_to_b)
    == "line 6: another file starts here, so use Patch.parse_files"
}
