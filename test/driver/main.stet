// Edits and divides given.patch for the scripts in test/, and writes the three parts beside it.
//
//   driver CONTEXT NAMES                      picks as picks.txt says, with a line for each file
//   driver CONTEXT NAMES SEED GIVEN_CONTEXT   splits and picks at random
//
// CONTEXT is a number or "same", and NAMES is "plain" or "usual".

import io
import patchpick { DiffParts, DiffPicker, Patch, Picker }
import random

fn number_in(word: Str) -> Int { word.to_int() else panic("the script wrote a number") }

// The scripts put this word only in new lines, so they know what the edits should give.
fn edit_drafts(edit picker: Picker) {
  for hunk in 0..picker.hunk_count() {
    for at, line in picker.hunk(hunk).lines {
      if line.content().contains("draft") {
        picker.edit_line(hunk, at, line.content().replace("draft", "a"))
      }
    }
  }
}

fn pick(edit picker: Picker, word: Str) {
  match word {
    "all" => picker.pick_all()
    "rename" => picker.pick_change(:rename)
    "mode" => picker.pick_change(:mode)
    "contents" | "some" if picker.hunk_count() == 0 => picker.pick_change(:whole_change)
    "contents" => for hunk in 0..picker.hunk_count() { picker.pick_hunk(hunk) }
    "some" => {
      first = picker.hunk(0).lines.find_where(line => line.kind != :context)
      picker.pick_line(0, first else panic("a hunk has a change"))
    }
    else => {
      // Any other word is a hunk's number, or that and a line's, as in 0.2.
      (hunk, line) = word.cut('.')
      if line is some(at) {
        picker.pick_line(number_in(hunk), number_in(at))
      } else {
        picker.pick_hunk(number_in(hunk))
      }
    }
  }
}

fn divide_as_listed(text: [u8], picks: Str, context: Size?, plain_names: Bool) -> DiffParts {
  var diff = DiffPicker.parse(text)
  for at, line in picks.lines() {
    for word in line.words() { pick(edit diff.files[at], word) }
    edit_drafts(edit diff.files[at])
  }

  diff.parts(context, plain_names)
}

fn pick_at_random(edit picker: Picker, edit rng: random.Rng) {
  picker.split_all()
  for hunk in 0..picker.hunk_count() {
    match rng.below(4) {
      0 => {}
      1 => picker.pick_hunk(hunk)
      else => for at, line in picker.hunk(hunk).lines {
        if line.kind != :context and rng.chance(0.5) { picker.pick_line(hunk, at) }
      }
    }
  }
}

// This divides each file by itself, so that each can have its own amount of context.
fn divide_at_random(
  text: [u8],
  seed: Int,
  given_context: Int,
  context: Size?,
  plain_names: Bool,
) -> DiffParts {
  var rng = random.new(seed), texts = DiffParts { chosen: [], remainder: [], undo: [] }
  for patch in take Patch.parse_files(text) {
    // README.md has a caller ask for no context if a -U0 diff could be taken for a whole file.
    is_ambiguous = given_context == 0 and patch.hunks is [only] and only.old_offset == 0

    var picker = Picker(patch)
    pick_at_random(edit picker, edit rng)
    edit_drafts(edit picker)
    parts = picker.parts(if is_ambiguous { 0 } else { context })
    texts.chosen.append(parts.chosen.format(plain_names))
    texts.remainder.append(parts.remainder.format(plain_names))
    texts.undo.append(parts.undo.format(plain_names))
  }

  texts
}

fn main() {
  args = Env.args()
  [wanted_context, names, ..] = args else panic("give an amount of context, and plain or usual")
  context = wanted_context.to_int().map(number => Size(number))  // This is none for "same".
  (text, plain_names) = (io.read("given.patch"), names == "plain")
  parts = if args is [_, _, seed, given_context] {
    divide_at_random(text, number_in(seed), number_in(given_context), context, plain_names)
  } else {
    divide_as_listed(text, io.read("picks.txt").utf8_lossy(), context, plain_names)
  }

  io.save("chosen.patch", parts.chosen, durable: false)
  io.save("remainder.patch", parts.remainder, durable: false)
  io.save("undo.patch", parts.undo, durable: false)
}
