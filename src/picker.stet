// Keeps a user's choices while they go through a patch.

import ./context { context_of }
import ./hunks { Hunk }
import ./parts { Parts, divide }
import ./patches { Patch }

// A call that fails with one of these has changed nothing.
pub table PickError | description: Str {
  no_such_hunk      | "there's no such hunk"
  no_such_line      | "the hunk has no such line"
  not_a_change      | "a line of context can't be picked"
}

PickError is Shown {
  fn text(self) -> Text { @description }
}

// `picks` has a flag for each line of each of the whole patch's hunks.
pub type Picker { pub readonly whole: Patch, picks: List<List<Bool>> }

// Starts with nothing picked.
pub fn Picker.new(take whole: Patch) -> Picker {
  picks = whole.hunks.map(hunk => List.filled(hunk.lines.size, false))
  Picker { whole, picks }
}

pub fn Picker.hunk_count(self) -> Size { @whole.hunks.size }

// Returns a hunk to show to the user. The other calls name a line by its index in this hunk's
// `lines`, which counts context too.
pub fn Picker.hunk(self, hunk: Int) -> Hunk fails PickError {
  @whole.hunks.get(hunk) else fail :no_such_hunk
}

// Picks all of a hunk's changes, or with `is_picked: false`, leaves them all for later.
pub fn Picker.pick_hunk(edit self, hunk: Int, is_picked: Bool = true) fails PickError {
  lines = @whole.hunks.get(hunk)?.lines else fail :no_such_hunk
  for i, line in lines { @picks[hunk][i] = is_picked and line.kind != :context }
}

// Picks one removed or added line, or with `is_picked: false`, leaves it for later.
pub fn Picker.pick_line(edit self, hunk: Int, line: Int, is_picked: Bool = true) fails PickError {
  @check_line(hunk, line)
  if @whole.hunks[hunk].lines[line].kind == :context { fail :not_a_change }
  @picks[hunk][line] = is_picked
}

pub fn Picker.is_picked(self, hunk: Int, line: Int) -> Bool fails PickError {
  @check_line(hunk, line)
  @picks[hunk][line]
}

fn Picker.check_line(self, hunk: Int, line: Int) fails PickError {
  lines = @whole.hunks.get(hunk)?.lines else fail :no_such_hunk
  if not 0 <= line < lines.size { fail :no_such_line }
}

// Returns the three patches for what's picked so far. They have as much context as the whole patch
// has, unless you ask for another amount. Context can only come from lines that the patch shows.
pub fn Picker.parts(self, context: Size? = none) -> Parts {
  divide(@whole, @picks, context else context_of(@whole.hunks))
}
