// Keeps a user's choices while they go through a patch.

import ./changes { follow_picks }
import ./context { context_of }
import ./files { FileChange }
import ./hunks { Hunk, Line }
import ./meaning { ending_of, has_same_shape, is_division }
import ./parts { Parts, divide }
import ./patches { Patch }
import ./views { View, show_each_change_once, times_shown }

// A call that fails with one of these has changed nothing.
pub table PickError | description: Str {
  no_such_hunk      | "there's no such hunk"
  no_such_line      | "the hunk has no such line"
  no_such_change    | "the file has no such change"
  not_a_change      | "a line of context can't be picked"
  not_added         | "only an added line can be edited"
  line_break        | "the new text has a line break in it"
  empty_last_line   | "a last line that has no newline can't be empty"
}

PickError is Shown {
  fn text(self) -> Text { @description }
}

// `picks` has a flag for each line of each of the whole patch's hunks.
pub type Picker {
  pub readonly whole: Patch,
  picks: List<List<Bool>>,
  picked_changes: Set<FileChange> = Set(),
  views: List<View>,
}
  claim @picks.size == @whole.hunks.size
  claim every i in 0..@picks.size { @picks[i].size == @whole.hunks[i].lines.size }
  claim every view in @views { view.is_within(@whole.hunks) }

  // However the hunks are split, the user sees each changed line in just one of them.
  claim show_each_change_once(@views, @whole.hunks)

  // Only an edit changes the whole patch, and only picking changes what's picked.
  claim every pub method except [edit_line] { @whole == old @whole }
  claim every pub method except [pick_all, pick_hunk, pick_line] { @picks == old @picks }
  claim every pub method except [pick_all, pick_change] { @picked_changes == old @picked_changes }

// Starts with nothing picked.
pub fn Picker.new(take whole: Patch) -> Picker {
  claim result.whole == old whole
  claim every flags in result.picks { not flags.has(true) }
  claim result.picked_changes.is_empty()

  picks = whole.hunks.map(hunk => List.filled(hunk.lines.size, false))
  views = List.filled_by(whole.hunks.size, i => View.of_hunk(i, whole.hunks[i]))
  Picker { whole, picks, views }
}

pub fn Picker.hunk_count(self) -> Size { @views.size }

// Returns a hunk to show to the user, with its positions in the whole patch. The other calls name a
// line by its index in this hunk's `lines`, which counts context too.
pub fn Picker.hunk(self, hunk: Int) -> Hunk fails PickError {
  claim succeeds == (0 <= hunk < @views.size)
  claim if succeeds { result.lines == @views[hunk].lines_in(@whole.hunks) }

  @view(hunk).hunk(@whole.hunks)
}

// Splits a hunk wherever there's context between its changes, and returns how many hunks it has
// become, which is 1 if it can't be split. The hunks after it are renumbered, and picks are kept.
pub fn Picker.split(edit self, hunk: Int) -> Size fails PickError {
  claim succeeds == (0 <= hunk < old @views.size)
  claim if fails { self == old self }

  pieces = @view(hunk).split(@whole.hunks)
  if pieces.size > 1 {
    later = @views.split_off(hunk + 1)
    @views.truncate(hunk)
    @views.extend(pieces)
    @views.append(later)
  }

  pieces.size
}

// Splits every hunk. On a large patch, this is much quicker than splitting them one by one.
pub fn Picker.split_all(edit self) {
  var pieces = List<View>()
  for i, view in @views {
    invariant every piece in pieces { piece.is_within(@whole.hunks) }
    invariant every source, hunk in @whole.hunks {
      every at, line in hunk.lines {
        line.kind == :context
          or times_shown(pieces, source, at) == times_shown(@views[..i], source, at)
      }
    }

    pieces.append(view.split(@whole.hunks))
  }

  @views = pieces
}

// Picks everything in the file, or with `is_picked: false`, leaves it all for later.
pub fn Picker.pick_all(edit self, is_picked: Bool = true) {
  claim @views == old @views
  claim every source, flags in @picks {
    every at, flag in flags {
      flag == (is_picked and @whole.hunks[source].lines[at].kind != :context)
    }
  }

  claim every change: FileChange {
    @picked_changes.has(change) == (is_picked and @whole.has(change))
  }

  @picks = @whole.hunks.map(hunk => hunk.lines.map(line => is_picked and line.kind != :context))
  @picked_changes = Set.of(FileChange.all.filter(change => is_picked and @whole.has(change)))
}

// Picks all of a hunk's changes, or with `is_picked: false`, leaves them all for later.
pub fn Picker.pick_hunk(edit self, hunk: Int, is_picked: Bool = true) fails PickError {
  claim succeeds == (0 <= hunk < @views.size) and @views == old @views
  claim every source, flags in @picks {
    every at, flag in flags {
      flag
        == if succeeds
            and @views[hunk].shows(source, at)
            and @whole.hunks[source].lines[at].kind != :context {
              is_picked
            } else {
              (old @picks)[source][at]
            }
    }
  }

  view = @view(hunk)
  for at in view.start..view.end {
    invariant every source, flags in @picks {
      flags.size == (old @picks)[source].size and every i, flag in flags {
        flag
          == if view.shows(source, i)
              and i < at
              and @whole.hunks[source].lines[i].kind != :context {
                is_picked
              } else {
                (old @picks)[source][i]
              }
      }
    }

    if @whole.hunks[view.source].lines[at].kind != :context { @picks[view.source][at] = is_picked }
  }
}

// Picks one removed or added line, or with `is_picked: false`, leaves it for later.
pub fn Picker.pick_line(edit self, hunk: Int, line: Int, is_picked: Bool = true) fails PickError {
  claim succeeds == (@shown_line(hunk, line) is some(shown) and shown.kind != :context)
  claim @views == old @views
  claim every source, flags in @picks {
    every at, flag in flags {
      flag
        == if succeeds and @is_place_of(hunk, line, source, at) {
          is_picked
        } else {
          (old @picks)[source][at]
        }
    }
  }

  (source, at) = @locate(hunk, line)
  if @whole.hunks[source].lines[at].kind == :context { fail :not_a_change }
  @picks[source][at] = is_picked
}

pub fn Picker.is_picked(self, hunk: Int, line: Int) -> Bool fails PickError {
  claim succeeds == (@shown_line(hunk, line) is not none)
  claim if succeeds {
    result == @picks[@views[hunk].source][@views[hunk].start + line]
  }

  (source, at) = @locate(hunk, line)
  @picks[source][at]
}

// Picks a change that isn't lines, or with `is_picked: false`, leaves it for later.
pub fn Picker.pick_change(edit self, change: FileChange, is_picked: Bool = true) fails PickError {
  claim succeeds == @whole.has(change) and @views == old @views
  claim every other: FileChange {
    @picked_changes.has(other)
      == if succeeds and other == change { is_picked } else { (old @picked_changes).has(other) }
  }

  if not @whole.has(change) { fail :no_such_change }
  if is_picked { @picked_changes.add(change) } else { @picked_changes.swap_remove(change) }
}

pub fn Picker.is_change_picked(self, change: FileChange) -> Bool fails PickError {
  claim succeeds == @whole.has(change)
  claim if succeeds { result == @picked_changes.has(change) }

  if not @whole.has(change) { fail :no_such_change }
  @picked_changes.has(change)
}

// Replaces an added line's content, and keeps its ending. The edit becomes part of the whole patch,
// and goes wherever the line does. It doesn't pick the line.
pub fn Picker.edit_line(edit self, hunk: Int, line: Int, content: [u8]) fails PickError {
  claim succeeds
    == ((old self).shown_line(hunk, line) is some(shown)
      and shown.kind == :added
      and not content.has('\n')
      and not (content.last() == '\r' and ending_of(shown.text) == ['\n'])
      and content.size + ending_of(shown.text).size > 0)
  claim if fails { self == old self }
  claim @views == old @views and @whole.file == old @whole.file

  // No other line changes, and nor does any kind or position.
  claim has_same_shape(@whole.hunks, old @whole.hunks)
  claim every source, was in old @whole.hunks {
    every at, each in was.lines {
      @whole.hunks[source].lines[at].text
        == if succeeds and @is_place_of(hunk, line, source, at) {
          content + ending_of(each.text)
        } else {
          each.text
        }
    }
  }

  // Whatever the content is, the line is still read as having the ending that it had.
  claim if (old self).shown_line(hunk, line) is some(was) {
    @shown_line(hunk, line) is some(now) and ending_of(now.text) == ending_of(was.text)
  }

  (source, at) = @locate(hunk, line)
  original = @whole.hunks[source].lines[at]
  if original.kind != :added { fail :not_added }

  // A CR just before an LF would become part of the ending.
  ending = original.ending()
  if content.has('\n') or (content.last() == '\r' and ending == "\n") { fail :line_break }

  text = concat([content, ending])
  if text.is_empty() { fail :empty_last_line }
  @whole.replace_added_line(source, at, text)
}

fn Picker.view(self, hunk: Int) -> View fails PickError { @views.get(hunk) else fail :no_such_hunk }

// Returns the indexes that a line has in the whole patch.
fn Picker.locate(self, hunk: Int, line: Int) -> (Size, Size) fails PickError {
  view = @view(hunk)
  if not 0 <= line < view.end - view.start { fail :no_such_line }
  (view.source, view.start + line)
}

// Returns the three patches for what's picked so far. They have as much context as the whole patch
// has, unless you ask for another amount. Context can only come from lines that the patch shows.
// Even with none, git needs a line of it above the bare removal of a last line with no newline.
//
// For a diff that was made with -U0, pass 0, just as `git apply` needs --unidiff-zero. Its one hunk
// at the top of a file would otherwise be taken for the whole file.
pub fn Picker.parts(self, context: Size? = none) -> Parts {
  claim is_division(@whole.hunks, result.chosen.hunks, result.remainder.hunks, result.undo.hunks)
  claim result.add_up_to(@whole)
  claim result.share_out(@whole, @picked_changes)
  claim follow_picks(@whole.hunks, @picks, result.chosen.hunks, result.remainder.hunks)

  divide(@whole, @picks, @picked_changes, context else context_of(@whole.hunks))
}

// The line that the user sees at these indexes.
spec fn Picker.shown_line(self, hunk: Int, line: Int) -> Line? {
  (try @views.get(hunk)).lines_in(@whole.hunks).get(line)
}

// Whether that line is line `at` of the whole patch's hunk number `source`.
spec fn Picker.is_place_of(self, hunk: Int, line: Int, source: Int, at: Int) -> Bool {
  @views.get(hunk) is some(view) and source == view.source and at == view.start + line
}
