// Checks the rules in NOTES.md over whole sessions, against a model that shares no code with them.

import diff
import patchpick { Hunk, Line, LineKind, Patch, Picker }
import ./helpers { Context, Sample, Word, file, hunk, shown_hunks }

// The model is the patch's changed lines, in order, and whether each is picked.
type Change { line: Line, is_picked: Bool = false }

// A step's numbers are wrapped around to name a hunk and a line that exist.
type Step =
  | split(u8)
  | split_all
  | pick_hunk(u8, Bool)
  | pick_line(u8, u8, Bool)
  | rewrite(u8, u8, Word)

fn changed_lines(hunks: [Hunk]) -> List<Line> {
  hunks.flat_map(each => each.lines.filter(line => line.kind != :context))
}

// Returns how many changed lines the user sees above this one.
fn rank(shown: [Hunk], at: Size, line: Size) -> Size {
  changed_lines(shown[..at]).size + shown[at].lines[..line].count(each => each.kind != :context)
}

fn take_step(edit picker: Picker, edit model: List<Change>, step: Step) {
  shown = shown_hunks(picker)
  match step {
    :split(n) => _ = picker.split(Int(n) % shown.size)
    :split_all => picker.split_all()
    :pick_hunk(n, is_picked) => {
      at = Int(n) % shown.size
      picker.pick_hunk(at, is_picked)
      for i in rank(shown, at, 0)..rank(shown, at, shown[at].lines.size) {
        model[i].is_picked = is_picked
      }
    }
    :pick_line(n, m, is_picked) => {
      at = Int(n) % shown.size
      line = Int(m) % shown[at].lines.size
      if shown[at].lines[line].kind == :context { return }
      picker.pick_line(at, line, is_picked)
      model[rank(shown, at, line)].is_picked = is_picked
    }
    :rewrite(n, m, word) => {
      at = Int(n) % shown.size
      line = Int(m) % shown[at].lines.size
      if shown[at].lines[line].kind != :added { return }
      picker.edit_line(at, line, word.name)
      edit text = model[rank(shown, at, line)].line.text
      text = concat([word.name, if text.ends_with("\n") { "\n" } else { "" }])
    }
  }
}

// Returns what the original patch would give if its changed lines were the model's.
fn goal(original: Patch, model: [Change], before: [u8]) -> List<u8> {
  var lines = before.split_inclusive('\n').map(text => copy text), next = 0
  for each in original.hunks {
    var at = each.new_offset
    for line in each.lines {
      if line.kind == :removed { _ = lines.remove(at) }
      if line.kind == :added { lines.insert(at, model[next].line.text) }
      if line.kind != :removed { at += 1 }
      if line.kind != :context { next += 1 }
    }
  }

  lines.flat_map(text => text)
}

fn texts(lines: [Line], kind: LineKind) -> List<List<u8>> {
  lines.filter(line => line.kind == kind).map(line => line.text)
}

fn expect_valid(patch: Patch, before: [u8], after: [u8]) {
  expect patch.apply(before) == after
  expect Patch.parse(patch.format()) == patch

  var end = -1
  for each in patch.hunks {
    expect each.old_offset > end
    end = each.old_offset + each.old_count()
    expect before.split_inclusive('\n')[each.old_offset..end].join("")
      == each.lines.filter(line => line.kind != :added).flat_map(line => line.text)
    expect after.split_inclusive('\n')[each.new_offset..][..each.new_count()].join("")
      == each.lines.filter(line => line.kind != :removed).flat_map(line => line.text)
  }
}

fn sorted_words(parts: [List<u8>]) -> List<Text> {
  parts.flat_map(part => part.words().map(word => word.utf8_lossy())).sorted()
}

fn expect_rules(picker: Picker, model: [Change], before: [u8], after: [u8], context: Size?) {
  parts = picker.parts(context)
  middle = parts.chosen.apply(before)
  expect_valid(picker.whole, before, after)
  expect_valid(parts.chosen, before, middle)
  expect_valid(parts.remainder, middle, after)
  expect_valid(parts.undo, middle, before)

  // Newlines aside, the middle is the original with just the picked lines removed and added.
  picked = model.filter(change => change.is_picked).map(change => change.line)
  expect sorted_words([copy middle] + texts(picked, :removed))
    == sorted_words([copy before] + texts(picked, :added))

  if model.all(change => change.line.text.ends_with("\n")) {
    left = model.filter(change => not change.is_picked).map(change => change.line)
    for kind in [LineKind.removed, LineKind.added] {
      expect texts(changed_lines(parts.chosen.hunks), kind) == texts(picked, kind)
      expect texts(changed_lines(parts.remainder.hunks), kind) == texts(left, kind)
    }
  }
}

test "the rules hold after every step" (
  before: Sample,
  after: Sample,
  given_context: Context,
  wanted_context: Context?,
  steps: List<Step>,
) {
  original = Patch.parse(diff.unified(before.bytes(), after.bytes(), given_context))
  if original.is_empty() { return }

  var picker = Picker(original), model = changed_lines(original.hunks).map(line => Change { line })
  for step in steps {
    take_step(edit picker, edit model, step)
    expect Patch(shown_hunks(picker)) == picker.whole
    wanted = goal(original, model, before.bytes())
    expect_rules(picker, model, before.bytes(), wanted, wanted_context.map(size => Size(size)))
  }
}

test "the rules hold for every way to pick from some awkward hunks" {
  words = each(
    "a -b -c +X +Y d +Z e -f",
    "+X -a +Y -b -c +a +a",
    "-a -b$ +X +Y$",
    "a -b$ +b +X +Y$",
    "-a -b$ +X +b +Y",
    "-a +A$ -b -c",
    "+X -a$ +Y",
    "-a +X b$",
  )

  patch = Patch([hunk(0, 0, words)])
  lines = patch.hunks[0].lines
  before = lines.filter(line => line.kind != :added).flat_map(line => line.text)
  after = lines.filter(line => line.kind != :removed).flat_map(line => line.text)
  context = each(0, 1, 3)
  for bits in 0..1 << changed_lines(patch.hunks).size {
    var picker = Picker(patch), model = List<Change>()
    for at, line in lines {
      if line.kind == :context { continue }
      is_picked = ((bits >> model.size) & 1) == 1
      picker.pick_line(0, at, is_picked)
      model.push(Change { line, is_picked })
    }

    expect_rules(picker, model, before, after, context)
  }
}
