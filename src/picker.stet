// Keeps a user's choices while they go through a patch.

import ./context { context_of }
import ./hunks { Hunk }
import ./meaning { is_division }
import ./parts { Parts, divide }
import ./patches { Patch }
import ./views { View }

// A call that fails with one of these has changed nothing.
pub table PickError | description: Str {
  no_such_hunk      | "there's no such hunk"
  no_such_line      | "the hunk has no such line"
  not_a_change      | "a line of context can't be picked"
  not_added         | "only an added line can be edited"
  line_break        | "the new text has a line break in it"
  empty_last_line   | "a last line that has no newline can't be empty"
}

PickError is Shown {
  fn text(self) -> Text { @description }
}

// `picks` has a flag for each line of each of the whole patch's hunks.
pub type Picker { pub readonly whole: Patch, picks: List<List<Bool>>, views: List<View> }

// Starts with nothing picked.
pub fn Picker.new(take whole: Patch) -> Picker {
  picks = whole.hunks.map(hunk => List.filled(hunk.lines.size, false))
  views = List.filled_by(whole.hunks.size, i => View.of_hunk(i, whole.hunks[i]))
  Picker { whole, picks, views }
}

pub fn Picker.hunk_count(self) -> Size { @views.size }

// Returns a hunk to show to the user, with its positions in the whole patch. The other calls name a
// line by its index in this hunk's `lines`, which counts context too.
pub fn Picker.hunk(self, hunk: Int) -> Hunk fails PickError { @view(hunk).hunk(@whole.hunks) }

// Splits a hunk wherever there's context between its changes, and returns how many hunks it has
// become, which is 1 if it can't be split. The hunks after it are renumbered, and picks are kept.
pub fn Picker.split(edit self, hunk: Int) -> Size fails PickError {
  pieces = @view(hunk).split(@whole.hunks)
  if pieces.size > 1 {
    later = @views.split_off(hunk + 1)
    @views.truncate(hunk)
    @views.extend(pieces)
    @views.append(later)
  }

  pieces.size
}

// Splits every hunk. On a large patch, this is much quicker than splitting them one by one.
pub fn Picker.split_all(edit self) { @views = @views.flat_map(view => view.split(@whole.hunks)) }

// Picks all of a hunk's changes, or with `is_picked: false`, leaves them all for later.
pub fn Picker.pick_hunk(edit self, hunk: Int, is_picked: Bool = true) fails PickError {
  view = @view(hunk)
  for at in view.start..view.end {
    if @whole.hunks[view.source].lines[at].kind != :context { @picks[view.source][at] = is_picked }
  }
}

// Picks one removed or added line, or with `is_picked: false`, leaves it for later.
pub fn Picker.pick_line(edit self, hunk: Int, line: Int, is_picked: Bool = true) fails PickError {
  (source, at) = @locate(hunk, line)
  if @whole.hunks[source].lines[at].kind == :context { fail :not_a_change }
  @picks[source][at] = is_picked
}

pub fn Picker.is_picked(self, hunk: Int, line: Int) -> Bool fails PickError {
  (source, at) = @locate(hunk, line)
  @picks[source][at]
}

// Replaces an added line's content, and keeps its ending. The edit becomes part of the whole patch,
// and goes wherever the line does. It doesn't pick the line.
pub fn Picker.edit_line(edit self, hunk: Int, line: Int, content: [u8]) fails PickError {
  (source, at) = @locate(hunk, line)
  original = @whole.hunks[source].lines[at]
  if original.kind != :added { fail :not_added }
  if content.has('\n') { fail :line_break }

  text = concat([content, original.text[original.content().size..]])
  if text.is_empty() { fail :empty_last_line }
  @whole.replace_added_line(source, at, text)
}

fn Picker.view(self, hunk: Int) -> View fails PickError { @views.get(hunk) else fail :no_such_hunk }

// Returns the indexes that a line has in the whole patch.
fn Picker.locate(self, hunk: Int, line: Int) -> (Size, Size) fails PickError {
  view = @view(hunk)
  if not 0 <= line < view.end - view.start { fail :no_such_line }
  (view.source, view.start + line)
}

// Returns the three patches for what's picked so far. They have as much context as the whole patch
// has, unless you ask for another amount. Context can only come from lines that the patch shows.
//
// For a diff that was made with -U0, pass 0, just as `git apply` needs --unidiff-zero. Its one hunk
// at the top of a file would otherwise be taken for the whole file.
pub fn Picker.parts(self, context: Size? = none) -> Parts {
  claim is_division(@whole.hunks, result.chosen.hunks, result.remainder.hunks, result.undo.hunks)

  divide(@whole, @picks, context else context_of(@whole.hunks))
}
