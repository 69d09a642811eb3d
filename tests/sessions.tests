// Checks the rules in NOTES.md over whole sessions, against a model that shares no code with them.
// The model is the patch's changed lines, in order, and whether each is picked.

import diff
import patchpick { Hunk, Line, LineKind, Patch, Picker }
import ./helpers { Context, Sample, Word, file, hunk, picking_by, shown_hunks }
import ./middle { Marked, middle_of }

// A step's numbers are wrapped around to name a hunk and a line that exist.
type Step =
  | split(u8)
  | split_all
  | pick_hunk(u8, Bool)
  | pick_line(u8, u8, Bool)
  | rewrite(u8, u8, Word)

fn changed_lines(hunks: [Hunk]) -> List<Line> {
  hunks.flat_map(each => each.lines.filter(line => line.kind != :context))
}

// Returns how many changed lines the user sees above this one.
fn rank(shown: [Hunk], at: Size, line: Size) -> Size {
  changed_lines(shown[..at]).size + shown[at].lines[..line].count(each => each.kind != :context)
}

fn take_step(edit picker: Picker, edit model: List<Marked>, step: Step) {
  shown = shown_hunks(picker)
  match step {
    :split(n) => _ = picker.split(Int(n) % shown.size)
    :split_all => picker.split_all()
    :pick_hunk(n, is_picked) => {
      at = Int(n) % shown.size
      picker.pick_hunk(at, is_picked)
      for i in rank(shown, at, 0)..rank(shown, at, shown[at].lines.size) {
        model[i].is_picked = is_picked
      }
    }
    :pick_line(n, m, is_picked) => {
      at = Int(n) % shown.size
      line = Int(m) % shown[at].lines.size
      if shown[at].lines[line].kind == :context { return }
      picker.pick_line(at, line, is_picked)
      model[rank(shown, at, line)].is_picked = is_picked
    }
    :rewrite(n, m, word) => {
      at = Int(n) % shown.size
      line = Int(m) % shown[at].lines.size
      if shown[at].lines[line].kind != :added { return }
      picker.edit_line(at, line, word.name)
      edit text = model[rank(shown, at, line)].line.text
      text = concat([word.name, if text.ends_with("\n") { "\n" } else { "" }])
    }
  }
}

// Returns what the original patch would give if its changed lines were the model's.
fn goal(original: Patch, model: [Marked], before: [u8]) -> List<u8> {
  var lines = before.split_inclusive('\n').map(text => copy text), next = 0
  for each in original.hunks {
    var at = each.new_offset
    for line in each.lines {
      if line.kind == :removed { _ = lines.remove(at) }
      if line.kind == :added { lines.insert(at, model[next].line.text) }
      if line.kind != :removed { at += 1 }
      if line.kind != :context { next += 1 }
    }
  }

  lines.flat_map(text => text)
}

// Returns all of the file's lines, with the model's in the places where the patch has changes.
fn marked_file(hunks: [Hunk], model: [Marked], before: [u8]) -> List<Marked> {
  kept = before.split_inclusive('\n').map(text => Marked { line: Line { kind: :context, text } })
  var marked = List<Marked>(), done = 0, next = 0
  for each in hunks {
    marked.extend(kept[done..each.old_offset])
    for line in each.lines {
      marked.push(if line.kind == :context { Marked { line } } else { model[next] })
      if line.kind != :context { next += 1 }
    }

    done = each.old_offset + each.old_count()
  }

  marked.extend(kept[done..])
  marked
}

fn texts(lines: [Line], kind: LineKind) -> List<List<u8>> {
  lines.filter(line => line.kind == kind).map(line => line.text)
}

fn expect_valid(patch: Patch, before: [u8], after: [u8]) {
  expect patch.apply(before) == after
  expect Patch.parse(patch.format()) == patch

  var end = -1
  for each in patch.hunks {
    expect each.old_offset > end
    end = each.old_offset + each.old_count()
    expect before.split_inclusive('\n')[each.old_offset..end].join("")
      == each.lines.filter(line => line.kind != :added).flat_map(line => line.text)
    expect after.split_inclusive('\n')[each.new_offset..][..each.new_count()].join("")
      == each.lines.filter(line => line.kind != :removed).flat_map(line => line.text)
  }
}

// Returns how many lines of context a hunk has before its changes, and after them.
fn edges(each: Hunk) -> (Int, Int) {
  runs = each.lines.split_where(line => line.kind != :context)
  (runs[0].size, runs[runs.size - 1].size)
}

// `given` is the context that the diff was made with, and `wanted` is what the caller asked for.
fn expect_context(patch: Patch, whole: Patch, before: [u8], given: Size, wanted: Size) {
  // A hunk that runs from the top of a file to its end may show less than it was made with.
  shown = whole.hunks.map(each => max(edges(each).0, edges(each).1)).max() else 0
  line_count = before.split_inclusive('\n').size
  for each in patch.hunks {
    (above, below) = edges(each)
    is_at_end = each.old_offset + each.old_count() == line_count
    expect below <= wanted
    expect above >= min(shown, wanted) or each.old_offset == 0
    expect below >= min(given, wanted) or is_at_end
    expect above <= below or is_at_end  // GNU patch would refuse it otherwise.

    // One line may stand above removals that end with no newline, whatever was asked for.
    runs = each.lines.split_where(line => line.kind != :context)
    last = each.lines.find_last_where(line => line.kind == :context) else -1
    tail = each.lines[last + 1..]
    is_bare = tail.all(line => line.kind == :removed) and tail.any(line => line.text.last() != '\n')
    spare = if wanted == 0 and is_bare and last >= 0 { 1 } else { 0 }
    expect above <= wanted + if last == 0 { spare } else { 0 }
    expect runs.sum(run => max(run.size - 2 * wanted, 0)) == spare
  }
}

fn sorted_words(parts: [List<u8>]) -> List<Text> {
  parts.flat_map(part => part.words().map(word => word.utf8_lossy())).sorted()
}

fn expect_rules(picker: Picker, model: [Marked], before: [u8], after: [u8], context: Size?) {
  parts = picker.parts(context)
  middle = parts.chosen.apply(before)
  expect middle == middle_of(marked_file(picker.whole.hunks, model, before))
  expect_valid(picker.whole, before, after)
  expect_valid(parts.chosen, before, middle)
  expect_valid(parts.remainder, middle, after)
  expect_valid(parts.undo, middle, before)

  // Newlines aside, the middle is the original with just the picked lines removed and added.
  picked = model.filter(change => change.is_picked).map(change => change.line)
  expect sorted_words([copy middle] + texts(picked, :removed))
    == sorted_words([copy before] + texts(picked, :added))

  if model.all(change => change.line.text.ends_with("\n")) {
    left = model.filter(change => not change.is_picked).map(change => change.line)
    for kind in [LineKind.removed, LineKind.added] {
      expect texts(changed_lines(parts.chosen.hunks), kind) == texts(picked, kind)
      expect texts(changed_lines(parts.remainder.hunks), kind) == texts(left, kind)
    }
  }
}

test "the rules hold after every step" (
  before: Sample,
  after: Sample,
  given_context: Context,
  wanted_context: Context?,
  steps: List<Step>,
) {
  original = Patch.parse(diff.unified(before.bytes(), after.bytes(), given_context))
  if original.is_empty() { return }

  var picker = Picker(original), model = changed_lines(original.hunks).map(line => Marked { line })
  for step in steps {
    take_step(edit picker, edit model, step)
    expect Patch(shown_hunks(picker)) == picker.whole
    wanted = goal(original, model, before.bytes())
    expect_rules(picker, model, before.bytes(), wanted, wanted_context.map(size => Size(size)))
  }
}

test "the parts have the context that was asked for, as far as it can be had" (
  before: Sample,
  after: Sample,
  given: Context,
  wanted: Context,
  picks: List<Bool>,
) {
  picker = picking_by(Patch.parse(diff.unified(before.bytes(), after.bytes(), given)), picks)

  // README.md has the caller ask for no context if a -U0 diff could be taken for a whole file.
  is_ambiguous = given == 0 and picker.whole.hunks is [only] and only.old_offset == 0
  context: Size = if is_ambiguous { 0 } else { wanted }
  parts = picker.parts(context)
  middle = parts.chosen.apply(before.bytes())
  expect_context(parts.chosen, picker.whole, before.bytes(), given, context)
  expect_context(parts.remainder, picker.whole, middle, given, context)
  expect_context(parts.undo, picker.whole, middle, given, context)
}

fn expect_rules_for_every_pick(lines: [Line], context: Size) {
  patch = Patch([Hunk { old_offset: 0, new_offset: 0, lines }])
  before = lines.filter(line => line.kind != :added).flat_map(line => line.text)
  after = lines.filter(line => line.kind != :removed).flat_map(line => line.text)
  for bits in 0..1 << changed_lines(patch.hunks).size {
    var picker = Picker(patch), model = List<Marked>()
    for at, line in lines {
      if line.kind == :context { continue }
      is_picked = ((bits >> model.size) & 1) == 1
      picker.pick_line(0, at, is_picked)
      model.push(Marked { line, is_picked })
    }

    expect_rules(picker, model, before, after, context)
  }
}

test "the rules hold for every way to pick from some awkward hunks" {
  words = each(
    "a -b -c +X +Y d +Z e -f",
    "+X -a +Y -b -c +a +a",
    "-a -b$ +X +Y$",
    "a -b$ +b +X +Y$",
    "-a -b$ +X +b +Y",
    "-a +A$ -b -c",
    "+X -a$ +Y",
    "-a +X b$",
    "-a -b -c -d +W +X +Y +Z",
    "-a -b -c$ +c +X +Y",
  )

  expect_rules_for_every_pick(hunk(0, 0, words).lines, each(0, 1, 3))
}

// Takes the newline off the last line that isn't of this kind, if a diff could show that.
fn strip_last(edit lines: List<Line>, other: LineKind) {
  at = lines.find_last_where(line => line.kind != other) else return
  if lines[at].kind != :context or at == lines.size - 1 { lines[at].text.truncate(1) }
}

test "the rules hold for every way to pick from every hunk of four lines" {
  var lines = List<Line>()
  for word in ["a", "b", "c", "d"] {
    lines.push(Line { kind: each(LineKind.all), text: file(word) })
  }

  if each(false, true) { strip_last(edit lines, :added) }
  if each(false, true) { strip_last(edit lines, :removed) }
  expect_rules_for_every_pick(lines, 1)
}
