import patchpick { Action, DiffParts, DiffPicker, FileChange, Hunk, Patch, Transition, WholeChange }
import ./helpers { with_crlf }
import ./samples { a_to_b, binary, mode, mode_back, two }

// Spells the names in a text as git does, given that they have quotes.
fn escaped(text: Str) -> Text {
  text.bytes
    .map(byte => if byte < 128 { "{Char(byte)}" } else { "\\{Int(byte).to_radix(8, 3)}" })
    .join("")
}

// Returns the whole diff's parts, which have to be the files' own parts joined.
fn plain_parts(diff: DiffPicker, context: Size? = none) -> DiffParts {
  parts = diff.parts(context, plain_names: true)
  own = diff.files.map(picker => picker.parts(context))
  expect parts.chosen == own.flat_map(made => made.chosen.format(plain_names: true))
  expect parts.remainder == own.flat_map(made => made.remainder.format(plain_names: true))
  expect parts.undo == own.flat_map(made => made.undo.format(plain_names: true))
  parts
}

fn with_all_picked(text: [u8], context: Size? = none) -> DiffParts {
  var diff = DiffPicker.parse(text)
  for edit picker in diff.files { picker.pick_all() }
  plain_parts(diff, context)
}

// The header of a file whose lines change, with `quote` around each name.
fn header(path: Str, quote: Str = "") -> Text {
  (a, b) = ("{quote}a/{path}{quote}", "{quote}b/{path}{quote}")
  tab = if path.has(' ') { "\t" } else { "" }
  "diff --git {a} {b}\n--- {a}{tab}\n+++ {b}{tab}\n"
}

fn as_git_writes(path: Str) -> Text {
  escaped(header(path, "\"")).replace("\n--- ", "\nindex de98044..7be73ce 100644\n--- ")
}

test "all three parts have plain names, if they're asked for" {
  var diff = DiffPicker.parse(as_git_writes("café.txt") + "@@ -1,3 +1,3 @@\n-a\n+A\n b\n-c\n+C\n")
  _ = diff.files[0].split(0)
  diff.files[0].pick_hunk(0)
  (plain, usual, own) = (plain_parts(diff), diff.parts(), diff.files[0].parts())
  for text in [plain.chosen, plain.remainder, plain.undo] {
    expect text.starts_with("diff --git a/café.txt b/café.txt\n--- a/café.txt\n+++ b/café.txt\n")
  }

  for text in [usual.chosen, usual.remainder, usual.undo, own.chosen.format()] {
    expect text.starts_with(`diff --git "a/caf\303\251.txt" "b/caf\303\251.txt"`)
  }
}

const rename = "rename from résumé.md\nrename to 履歴.md\n"

const translation = `diff --git "a/résumé.md" "b/履歴.md"`
  + "\nsimilarity index 90%\n"
  + "rename from \"résumé.md\"\nrename to \"履歴.md\"\nindex 0ff3bbb..9bebd18 100644\n"
  + "--- \"a/résumé.md\"\n+++ \"b/履歴.md\"\n{two}"

test "a rename's names are plain, however the diff spelled them" {
  var diff =
    DiffPicker.parse(each(escaped(translation), translation, translation.replace("\"", "")))
  diff.files[0].pick_change(:rename)
  parts = plain_parts(diff)
  expect parts.chosen == "diff --git a/résumé.md b/履歴.md\n{rename}"
  expect parts.remainder == header("履歴.md") + two
  expect parts.undo
    == "diff --git a/履歴.md b/résumé.md\nrename from 履歴.md\nrename to résumé.md\n"
}

test "names with no prefix are plain" {
  var diff = DiffPicker.parse(escaped(translation).replace("a/", "").replace("b/", ""))
  diff.files[0].pick_hunk(0)
  parts = plain_parts(diff)
  expect parts.chosen == "diff --git résumé.md résumé.md\n--- résumé.md\n+++ résumé.md\n{two}"
  expect parts.remainder == "diff --git résumé.md 履歴.md\n{rename}"
}

test "a plain name with a space has a tab after it" {
  expect with_all_picked(as_git_writes("my café") + a_to_b).chosen
    == "diff --git a/my café b/my café\n--- a/my café\t\n+++ b/my café\t\n{a_to_b}"
}

test "a mode, a binary file and a new file have plain names" {
  var diff = DiffPicker.parse(
    escaped(
      "diff --git \"a/ñ.sh\" \"b/ñ.sh\"\n{mode}diff --git \"a/ö.png\" \"b/ö.png\"\n{binary}"
        + "diff --git \"a/ü.txt\" \"b/ü.txt\"\nnew file mode 100644\nindex 0000000..b77b4eb\n"
        + "--- /dev/null\n+++ \"b/ü.txt\"\n@@ -0,0 +1,2 @@\n+x\n+y\n"
    )
  )
  diff.files[0].pick_change(:mode)
  diff.files[2].pick_line(0, 0)
  parts = plain_parts(diff)
  (script, text) = ("diff --git a/ñ.sh b/ñ.sh\n", "diff --git a/ü.txt b/ü.txt\n")
  expect parts.chosen
    == "{script}{mode}{text}new file mode 100644\n--- /dev/null\n+++ b/ü.txt\n@@ -0,0 +1 @@\n+x\n"
  expect parts.remainder
    == "diff --git a/ö.png b/ö.png\n{binary}{header("ü.txt")}@@ -1 +1,2 @@\n x\n+y\n"
  expect parts.undo
    == "{script}{mode_back}"
      + "{text}deleted file mode 100644\n--- a/ü.txt\n+++ /dev/null\n@@ -1 +0,0 @@\n-x\n"
}

test "plain names go with another amount of context" {
  five = "@@ -2,7 +2,7 @@\n 2\n 3\n 4\n-5\n+five\n 6\n 7\n 8\n"
  parts = with_all_picked(as_git_writes("é.txt") + five + as_git_writes("ü.txt") + five, 1)
  short = "@@ -4,3 +4,3 @@\n 4\n-5\n+five\n 6\n"
  wanted = header("é.txt") + short + header("ü.txt") + short
  expect parts.chosen == wanted and parts.undo == wanted.replace("-5\n+five", "-five\n+5")
}

test "a name needn't be UTF-8, and text in a hunk is never a name" {
  hunk = "@@ -1 +1 @@\n-a\n+++ \"b/caf\\351\"\n"
  parts = with_all_picked("--- \"old/caf\\351\"\n+++ \"new/caf\\351\"\n{hunk}")
  e9: List<u8> = [0xe9]
  expect parts.chosen == concat(["--- old/caf", e9, "\n+++ new/caf", e9, "\n", hunk])
}

fn plain(text: [u8]) -> List<u8> { Patch.parse(text).format(plain_names: true) }

test "quotes, backslashes and control characters inside a name are plain too" {
  (given, path) = each((`say \"x\"`, `say "x"`), (`x\\t`, `x\t`), (`x\033`, "x\u{1b}"))
  expect plain(header(given, "\"") + a_to_b) == header(path) + a_to_b
}

test "a missing file keeps its plain name and its time" {
  text = "--- \"a/é\"\t1970-01-01 00:00:00 +0000\n+++ \"b/é\"\n@@ -0,0 +1 @@\n+a\n"
  expect plain(escaped(text)) == text.replace("\"", "")
}

test "a name that a --- line can't hold keeps its quotes, and its letters are written out" {
  path = each(`é\nx`, `é\rx`, `é\tx`, `é\000x`, `é\fx`, `é `)
  expect plain(as_git_writes(path) + a_to_b) == header(path, "\"") + a_to_b
}

test "a name that would be taken for another keeps its quotes" {
  name = each(`"\"é\""`, `""`, `"/dev/null"`, "\" é\"\t")
  text = "--- {name}\n+++ {name}\n{a_to_b}"
  expect plain(escaped(text)) == text
}

test "a badly quoted name gets no more quotes" {
  text = "--- \"f\n+++ \"f\n{a_to_b}"
  expect plain(text) == text
}

test "a new name keeps its quotes if git would otherwise patch the old one" {
  expect plain("--- \"a/é\"\n+++ \"b/é.new\"\n{a_to_b}") == "--- a/é\n+++ \"b/é.new\"\n{a_to_b}"
  expect plain("--- \"é.orig\"\n+++ \"é\"\n{a_to_b}") == "--- é.orig\n+++ é\n{a_to_b}"
}

fn new_file_named(name: Str) -> Text {
  "diff --git {name} {name}\nnew file mode 100644\n--- /dev/null\n+++ {name}\t\n@@ -0,0 +1 @@\n+a\n"
}

test "a new file keeps its quotes if a tool would find a second name inside the first" {
  expect plain(new_file_named(`"x \"x\""`)) == new_file_named(`"x \"x\""`)
  expect plain(new_file_named(`"x \""`)) == new_file_named(`"x \""`)
  expect plain(new_file_named(`"x \"y\""`)) == new_file_named(`x "y"`)
}

test "with no hunks, a name keeps the quotes that a tool needs to find its end" {
  path = each("my é", `é\tx`, `é\"x`)
  text = "diff --git \"a/{path}\" \"b/{path}\"\n{mode}"
  expect plain(escaped(text)) == text
}

test "with no hunks, only the name of a rename that needs quotes has them" {
  (path, line) = each(("my é", "my é"), (`é\tx`, "é\tx"), (`é\nx`, `"é\nx"`))
  given = "diff --git \"a/{path}\" \"b/ü\"\nrename from \"{path}\"\nrename to \"ü\"\n"
  expect plain(escaped(given)) == "diff --git \"a/{path}\" b/ü\nrename from {line}\nrename to ü\n"
}

test "CR LF needs quotes before it only if git has no other line to go by" {
  text = with_crlf("diff --git \"a/é\" \"b/é\"\n{mode}")
  expect plain(text) == text

  moved = with_crlf("diff --git \"a/é\" \"b/ü\"\nrename from \"é\"\nrename to \"ü\"\n")
  expect plain(moved) == moved.replace("\"", "")
}

test "a space needs no quotes if GNU patch refuses the given patch anyway" {
  rest = each(mode, binary, "new file mode 100644\nindex 0000000..e69de29\n")
  text = "diff --git a/my é b/my é\n{rest}"
  expect with_all_picked(text).chosen == text
  expect with_all_picked(escaped("diff --git \"a/my é\" \"b/my é\"\n{binary}")).chosen
    == "diff --git a/my é b/my é\n{binary}"
}

test "a rename with a space has quotes just if it loses hunks that GNU patch went by" {
  (first, lines) = ("diff --git a/my f b/g\n", "rename from my f\nrename to g\n")
  (rest, wanted) = each(
    ("", first),
    (binary, first),
    ("--- a/my f\t\n+++ b/g\n{a_to_b}", "diff --git \"a/my f\" b/g\n"),
  )

  var diff = DiffPicker.parse(first + mode + lines + rest)
  diff.files[0].pick_change(:rename)
  expect plain_parts(diff).chosen == wanted + lines
  expect Patch.parse(diff.parts().remainder) == diff.files[0].parts().remainder
}

test "a space at the end keeps its quotes if GNU patch could go by the other name" {
  rest = "deleted file mode 100644\nindex e69de29..0000000\n"
  expect plain(escaped("diff --git a/end  \"é/end \"\n{rest}"))
    == "diff --git \"a/end \" \"é/end \"\n{rest}"
}

test "git still gets the quotes that it needs, unless it refuses the given patch too" {
  path = each(`é /f`, `é\t/f`, `a \"é\"`)
  text = "diff --git \"a/{path}\" \"b/{path}\"\n{binary}"
  expect plain(escaped(text)) == text

  bare = with_crlf("diff --git a/é b/é\n{mode}")
  expect with_all_picked(bare).chosen == bare
}

// Names are made of these, which are spelled as they'd be inside quotes.
table Piece  | text: Str {
  letter     | "a"
  accent     | `\351`
  space      | " "
  slash      | "/"
  quote      | `\"`
  backslash  | `\\`
  tab        | `\t`
  line_feed  | `\n`
  return_key | `\r`
  date       | " 1970-01-01 00:00:00"
}

type Shape = lines | mode_and_lines | new_file | new_binary | rename | not_git

fn patch_of(shape: Shape, old_name: Str, new_name: Str, from: Str, to: Str) -> Text {
  first = "diff --git {old_name} {new_name}\n"
  lines = "--- {old_name}\t\n+++ {new_name}\t\n{a_to_b}"
  match shape {
    :lines => first + lines
    :mode_and_lines => first + mode + lines
    :new_file =>
      "{first}new file mode 100644\n--- /dev/null\n+++ {new_name}\t\n@@ -0,0 +1,2 @@\n+a\n+b\n"
    :new_binary => "{first}new file mode 100644\n{binary}"
    :rename => "{first}{mode}rename from \"{from}\"\nrename to \"{to}\"\n{lines}"
    :not_git => lines
  }
}

// Everything that a part's text says, apart from how it spells its names.
type Meaning {
  paths: Transition,
  action: Action,
  changes: (Transition?, Transition?, WholeChange?),
  hunks: List<Hunk>,
}

fn meaning(text: [u8]) -> List<Meaning> {
  Patch.parse_files(text).map(patch => {
    file = patch.file else panic("it has a header")
    Meaning {
      paths: Transition { before: file.old_path(), after: file.new_path() },
      action: file.action,
      changes: (file.rename, file.mode_change, file.whole_change),
      hunks: patch.hunks,
    }
  })
}

test "a plain part is read back as the same changes to the same paths" (
  shape: Shape,
  old_path: List<Piece>,
  new_path: List<Piece>,
  picks: [Bool; 4],
) {
  from = old_path.map(piece => piece.text).join("")
  to = if shape == :rename { new_path.map(piece => piece.text).join("") } else { from }
  if shape == :rename and (from.is_empty() or to.is_empty() or from == to) { return }

  (a, b) = each(("a/", "b/"), ("", ""), ("x/old/", `my \351/new/`))
  text = patch_of(shape, "\"{a}{from}\"", "\"{b}{to}\"", from, to)
  var diff = DiffPicker.parse(each(text, text.replace("\n", "\r\n")))
  edit picker = diff.files[0]
  if picker.hunk_count() > 0 { picker.pick_line(0, 1, picks[3]) }
  for i, other in FileChange.all {
    if picker.whole.has(other) { picker.pick_change(other, picks[i]) }
  }

  (got, usual) = (plain_parts(diff), diff.parts())
  expect meaning(got.chosen) == meaning(usual.chosen)
  expect meaning(got.remainder) == meaning(usual.remainder)
  expect meaning(got.undo) == meaning(usual.undo)
}
