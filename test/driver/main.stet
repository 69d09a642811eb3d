// Edits given.patch and divides it at random, for the script in test/. It writes the three parts
// beside it.

import io
import patchpick { Patch, Picker }
import random

fn pick_at_random(edit picker: Picker, edit rng: random.Rng) {
  picker.split_all()
  for hunk in 0..picker.hunk_count() {
    match rng.below(4) {
      0 => {}
      1 => picker.pick_hunk(hunk)
      else => for at, line in picker.hunk(hunk).lines {
        if line.kind != :context and rng.chance(0.5) { picker.pick_line(hunk, at) }
      }
    }
  }
}

// The script puts this word only in new lines, so it knows what the edits should give.
fn edit_drafts(edit picker: Picker) {
  for hunk in 0..picker.hunk_count() {
    for at, line in picker.hunk(hunk).lines {
      if line.content().contains("draft") {
        picker.edit_line(hunk, at, line.content().replace("draft", "a"))
      }
    }
  }
}

fn main() {
  args = Env.args()
  [seed, given_context, wanted_context, names] =
    args else panic("give a seed, two amounts of context, and plain or usual")
  plain_names = names == "plain"
  wanted = wanted_context.to_int().map(number => Size(number))  // This is none for "same".
  var rng = random.new(seed.to_int() else panic("the seed is a number"))
  var chosen = List<u8>(), remainder = List<u8>(), undo = List<u8>()
  for patch in take Patch.parse_files(io.read("given.patch")) {
    // README.md has a caller ask for no context if a -U0 diff could be taken for a whole file.
    is_ambiguous = given_context == "0" and patch.hunks is [only] and only.old_offset == 0
    context: Size? = if is_ambiguous { 0 } else { wanted }

    var picker = Picker(patch)
    pick_at_random(edit picker, edit rng)
    edit_drafts(edit picker)
    parts = picker.parts(context)
    chosen.append(parts.chosen.format(plain_names))
    remainder.append(parts.remainder.format(plain_names))
    undo.append(parts.undo.format(plain_names))
  }

  io.save("chosen.patch", chosen, durable: false)
  io.save("remainder.patch", remainder, durable: false)
  io.save("undo.patch", undo, durable: false)
}
