import diff
import patchpick { LineKind, Patch, Picker }
import ./helpers { Context, Sample, file, hunk, picking, picking_by, with_crlf }
import ./samples { no_newline }

test "a last line that stays gains a newline if something is added after it" {
  parts = picking("a -b$ +X", [2]).parts()
  expect parts.chosen.hunks == [hunk(0, 0, "a -b$ +b +X")]
  expect parts.remainder.hunks == [hunk(0, 0, "a -b X")]
  expect parts.undo.hunks == [hunk(0, 0, "a -b -X +b$")]
}

test "a new last line keeps a newline until it's last" {
  parts = picking("z -a -b +A$", [1, 3]).parts(context: 3)
  expect parts.chosen.hunks == [hunk(0, 0, "z -a +A b")]
  expect parts.remainder.hunks == [hunk(0, 0, "z -A -b +A$")]
}

test "an appended line brings along the change that adds the newline before it" {
  parts = picking("a -b$ +b +X +Y", [4]).parts()
  expect parts.chosen.hunks == [hunk(0, 0, "a -b$ +b +Y")]
  expect parts.remainder.hunks == [hunk(1, 1, "b +X Y")]
}

test "the line that gains a newline doesn't move above a line that stays" {
  parts = picking("-a -b -c$ +c +X", [0, 4]).parts()
  expect parts.chosen.hunks == [hunk(0, 0, "-a b -c$ +c +X")]
  expect parts.remainder.hunks == [hunk(0, 0, "-b c X")]
}

test "a line that's still last gains no newline" {
  parts = picking("-a +A b -c$ +c +X", [0, 1]).parts(context: 3)
  expect parts.chosen.hunks == [hunk(0, 0, "-a +A b c$")]
  expect parts.remainder.hunks == [hunk(0, 0, "A b -c$ +c +X")]
}

test "a picked line stays on its side of a line that only gains or loses its newline" {
  (words, picks, before, middle) = each(
    ("a -c$ +W +c", [2].list(), "a c$", "a W c$"),
    ("a -c +W +c$", [2].list(), "a c", "a W c"),
    ("a -b -c$ +B +c +X", [1, 5].list(), "a b c$", "a c X"),
    ("-a -b -c$ +c", [0, 2, 3].list(), "a b c$", "b c"),
  )

  expect picking(words, picks).parts().chosen.apply(file(before)) == file(middle)
}

test "the newline comes along even if other additions are listed before it" {
  parts = picking("a -b -c$ +B +c +X", [5]).parts()
  expect parts.chosen.hunks == [hunk(1, 1, "b -c$ +c +X")]
  expect parts.remainder.hunks == [hunk(0, 0, "a -b +B c")]
}

// A line in the words of `hunk`, and whether it's picked.
type Choice = (Text, Bool)

fn choices(prefix: Str, flags: [Bool]) -> List<Choice> {
  List.filled_by(flags.size, i => ("{prefix}{i}", flags[i]))
}

// Returns the lines that the chosen part leaves, without their endings.
fn lines_left(all: [Choice]) -> List<Text> {
  given = hunk(0, 0, all.map(choice => choice.0).join(" "))
  var picker = Picker(Patch([given]))
  for at, (_, is_picked) in all {
    if is_picked { picker.pick_line(0, at) }
  }

  before = given.lines.filter(line => line.kind != :added).flat_map(line => line.text)
  picker.parts().chosen.apply(before).words().map(word => word.utf8_lossy())
}

test "picks land as they would if the line that gains or loses its newline were context" (
  removed: List<Bool>,
  added: List<Bool>,
  below: List<Bool>,
  is_gained: Bool,
  is_picked: Bool,
) {
  (gone, fresh) = (choices("-r", removed), choices("+a", added))
  rest = choices(if is_gained { "+z" } else { "-z" }, below)
  listed = if is_gained {
    gone + [("-c$", is_picked)] + fresh + [("+c", is_picked)] + rest
  } else {
    gone + [("-c", is_picked)] + rest + fresh + [("+c$", is_picked)]
  }

  expect lines_left(listed) == lines_left(gone + fresh + [("c", false)] + rest)
}

test "in a CR LF file, the last line gains CR LF" {
  text = "@@ -1,2 +1,3 @@\n a\r\n-b\n{no_newline}+{each("b", "B")}\r\n+X\r\n"
  var picker = Picker(Patch.parse(text))
  picker.pick_line(0, 3)
  expect picker.parts().chosen.apply("a\r\nb") == "a\r\nb\r\nX\r\n"
}

test "the same picks do the same to a CR LF file as to an LF one" (
  before: Sample,
  after: Sample,
  context: Context,
  picks: List<Bool>,
) {
  lf = Patch.parse(diff.unified(before.bytes(), after.bytes(), context))
  crlf = Patch.parse(diff.unified(with_crlf(before.bytes()), with_crlf(after.bytes()), context))
  if crlf == lf { return }  // The patch shows no ending to go by.

  expect picking_by(crlf, picks).parts().chosen.apply(with_crlf(before.bytes()))
    == with_crlf(picking_by(lf, picks).parts().chosen.apply(before.bytes()))
}

test "a line gains the last newline that the patch shows" {
  text = "--- a/f\n+++ b/f\n@@ -1,2 +1,2 @@\n-a\n+A\n b\n"
    + "@@ -5,2 +5,2 @@\n e\n-f\n{no_newline}+g\r\n"
  var picker = Picker(Patch.parse(text))
  picker.pick_line(1, 2)
  expect picker.parts().chosen.apply("a\nb\nc\nd\ne\nf") == "a\nb\nc\nd\ne\nf\r\ng\r\n"
}

test "a line gains the last newline however the endings are mixed, even from an earlier hunk" {
  (a, b, e) = (each("\n", "\r\n"), each("\n", "\r\n"), each("\n", "\r\n"))
  g = each("\n", "\r\n", "")
  shows_e = each(true, false)

  var text = "@@ -1,2 +1 @@\n-a{a} b{b}"
  text.add(if shows_e { "@@ -5,2 +4,2 @@\n e{e}" } else { "@@ -6 +5 @@\n" })
  text.add("-f\n{no_newline}+g{if g.is_empty() { "\n{no_newline}" } else { g }}")

  before = "a{a}b{b}c\nd\ne{e}f"
  gained = if not g.is_empty() { g } else if shows_e { e } else { b }
  chosen = picking_by(Patch.parse(text), [false, false, true]).parts().chosen
  expect chosen.apply(before) == "{before}{gained}g{g}"
}
