// Divides given.patch as picks.txt says, for the scripts in test/, and writes the three parts
// beside it. picks.txt has a line of words for each file.

import io
import patchpick { DiffPicker, Picker }

fn pick(edit picker: Picker, word: Str) {
  match word {
    "all" => picker.pick_all()
    "rename" => picker.pick_change(:rename)
    "mode" => picker.pick_change(:mode)
    "contents" | "some" if picker.hunk_count() == 0 => picker.pick_change(:whole_change)
    "contents" => for hunk in 0..picker.hunk_count() { picker.pick_hunk(hunk) }
    "some" => {
      first = picker.hunk(0).lines.find_where(line => line.kind != :context)
      picker.pick_line(0, first else panic("a hunk has a change"))
    }
    else => {
      // Any other word is a hunk's number, or that and a line's, as in 0.2.
      (hunk, line) = word.cut('.')
      if line is some(at) {
        picker.pick_line(number_in(hunk), number_in(at))
      } else {
        picker.pick_hunk(number_in(hunk))
      }
    }
  }
}

fn number_in(word: Str) -> Int { word.to_int() else panic("the script wrote a number") }

// The script puts this word only in new lines, so it knows what the edits should give.
fn edit_drafts(edit picker: Picker) {
  for hunk in 0..picker.hunk_count() {
    for at, line in picker.hunk(hunk).lines {
      if line.content() == "draft" { picker.edit_line(hunk, at, "final") }
    }
  }
}

fn main() {
  [wanted_context, names] = Env.args() else panic("give an amount of context, and plain or usual")
  var diff = DiffPicker.parse(io.read("given.patch"))
  picks = io.read("picks.txt").utf8_lossy()
  for at, line in picks.lines() {
    for word in line.words() { pick(edit diff.files[at], word) }
    edit_drafts(edit diff.files[at])
  }

  context = wanted_context.to_int().map(number => Size(number))  // This is none for "same".
  parts = diff.parts(context, plain_names: names == "plain")
  io.save("chosen.patch", parts.chosen, durable: false)
  io.save("remainder.patch", parts.remainder, durable: false)
  io.save("undo.patch", parts.undo, durable: false)
}
