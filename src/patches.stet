// A patch, which is a list of hunks that have been checked, and how it applies to a file.

import ./applying { patch_lines }
import ./changes { context_changes_nothing, have_same_lines_changed, joining_keeps_changes }
import ./contents {
  is_file, are_lines, bytes_of, cut_into_lines, is_ended, is_line, lines_join, lines_of,
}
import ./files { File, FileChange }
import ./hunks { Hunk, Line, has_newline }
import ./meaning {
  are_sound, has_change, is_orderly, is_sound, new_end_of, new_side, sides_join, old_end_of,
  old_side, one_result, patched, turns,
}
import ./parse_errors { ParseError }
import ./reading
import ./writing

// No file has this many lines, and stopping here keeps every sum of positions from overflowing.
const max_offset = 1 << 56

// The hunks are in order, each changes something, and there's at least one line between them.
// A patch has a `file` if it was read with a header.
pub type Patch { pub readonly hunks: List<Hunk>, pub readonly file: File? = none }
  claim is_orderly(@hunks)
  claim are_sound(@hunks)
  claim every hunk in @hunks { has_change(hunk) }
  claim @file?.whole_change is none or @hunks.is_empty()

Patch is Equal

pub table Flaw     | description: Str {
  bad_position     | "its position is out of range"
  not_one_line     | "one of its lines is empty or has a line break inside it"
  past_end_of_file | "it goes on after a line that has no newline"
  overlap          | "it's out of order, or shares more than context with the hunk before it"
}

// In both failures, `hunk` is an index, and the message counts from 1.
pub data InvalidHunk { hunk: Size, flaw: Flaw }
pub data DoesNotApply { hunk: Size }

InvalidHunk is Shown {
  fn text(self) -> Text { "hunk {@hunk + 1} is invalid: {@flaw.description}" }
}

DoesNotApply is Shown {
  fn text(self) -> Text { "hunk {@hunk + 1} doesn't match the file" }
}

// These changes can be divided and written, but only git can apply them.
pub table CannotApply | description: Str {
  binary              | "a binary file's data isn't decoded, so use git apply"
  submodule           | "a submodule has no contents to patch, so use git apply"
}

CannotApply is Shown {
  fn text(self) -> Text { @description }
}

// Checks some hunks, joins those that touch or share context, and drops those that change nothing.
// The new offsets follow from the old ones, so they're worked out and not read.
pub fn Patch.new(hunks: [Hunk]) -> Patch fails InvalidHunk {
  claim if succeeds { have_same_lines_changed(result.hunks, hunks) }

  var joiner = Joiner {}
  for index, hunk in hunks {
    invariant have_same_lines_changed(joiner.hunks, hunks[..index])

    if hunk.lines.all(line => line.kind == :context) {
      proof context_changes_nothing(hunk.lines, hunk.old_offset)
      continue
    }

    joiner.add(hunk) catch flaw { fail InvalidHunk { hunk: index, flaw } }
  }

  Patch { hunks: joiner.hunks }
}

// Keeps track of where the hunks so far end in each file, and whether the file ends there too.
type Joiner {
  hunks: List<Hunk> = [],
  old_end: Int = 0,
  new_end: Int = 0,
  has_old_ended: Bool = false,
  has_new_ended: Bool = false,
}
  claim is_orderly(@hunks)
  claim are_sound(@hunks)
  claim if @hunks.last() is some(last) {
    @old_end == old_end_of(last)
      and @new_end == new_end_of(last)
      and are_lines(old_side(last.lines), @has_old_ended)
      and are_lines(new_side(last.lines), @has_new_ended)
  } else {
    @old_end == 0 and @new_end == 0
  }

fn Joiner.add(edit self, hunk: Hunk) fails Flaw {
  proved require has_change(hunk), every each in @hunks { has_change(each) }
  claim if succeeds {
    every each in @hunks { has_change(each) }
  }

  claim if succeeds { have_same_lines_changed(@hunks, old @hunks + [hunk]) }

  if not 0 <= hunk.old_offset <= max_offset { fail :bad_position }

  gap = hunk.old_offset - @old_end
  if gap > 0 and (@has_old_ended or @has_new_ended) { fail :past_end_of_file }
  if gap > 0 or @hunks.is_empty() {
    @old_end += gap
    @new_end += gap
    @hunks.push(Hunk { old_offset: @old_end, new_offset: @new_end, lines: [] })
  }

  shared = max(-gap, 0)
  if not shares_context(@hunks[@hunks.size - 1].lines, hunk.lines, shared) { fail :overlap }
  spec started = @hunks
  for i, line in hunk.lines[shared..] {
    invariant @hunks.size == started.size
      and @hunks[..@hunks.size - 1] == started[..started.size - 1]
    invariant @hunks[@hunks.size - 1].old_offset == started[started.size - 1].old_offset
    invariant @hunks[@hunks.size - 1].lines
      == started[started.size - 1].lines + hunk.lines[shared..shared + i]

    @add_line(line)
  }

  prove have_same_lines_changed(started, old @hunks)
  proof joining_keeps_changes(started, hunk, shared, @hunks)
}

fn Joiner.add_line(edit self, line: Line) fails Flaw {
  proved require @hunks.size > 0
  claim @hunks.size == old @hunks.size
  claim @hunks[..@hunks.size - 1] == (old @hunks)[..@hunks.size - 1]
  claim if succeeds {
    @hunks[@hunks.size - 1].lines == (old @hunks)[@hunks.size - 1].lines + [line]
  }

  if line.text.is_empty() or line.text[..line.text.size - 1].has('\n') { fail :not_one_line }
  if (line.kind.is_in_old and @has_old_ended) or (line.kind.is_in_new and @has_new_ended) {
    fail :past_end_of_file
  }

  if line.kind.is_in_old {
    @has_old_ended = not has_newline(line.text)
    @old_end += 1
  }

  if line.kind.is_in_new {
    @has_new_ended = not has_newline(line.text)
    @new_end += 1
  }

  @hunks[@hunks.size - 1].lines.push(line)
}

// Whether `first` ends with the same `count` lines of context that `second` starts with.
fn shares_context(first: [Line], second: [Line], count: Size) -> Bool {
  count <= min(first.size, second.size)
    and first[first.size - count..] == second[..count]
    and second[..count].all(line => line.kind == :context)
}

// For hunks that were made from another Patch's, and so need no checking.
internal fn Patch.of_checked(take hunks: List<Hunk>) -> Patch {
  proved require is_orderly(hunks), are_sound(hunks), every hunk in hunks { has_change(hunk) }

  Patch { hunks }
}

internal fn Patch.of_file(take file: File) -> Patch { Patch { hunks: [], file } }

internal fn Patch.with_file(take self, take file: File) -> Patch {
  proved require file.whole_change is none or @hunks.is_empty()

  Patch { hunks: @hunks, file }
}

internal fn Patch.replace_added_line(edit self, hunk: Size, line: Size, take text: List<u8>) {
  require @hunks[hunk].lines[line].kind == :added
  proved require is_line(text), is_ended(text) == is_ended(@hunks[hunk].lines[line].text)

  spec was = @hunks[hunk].lines
  @hunks[hunk].lines[line].text = text
  proof edit_is_sound(was, @hunks[hunk].lines, line, hunk == @hunks.size - 1)
}

proof fn edit_is_sound(was: [Line], now: [Line], at: Int, may_end: Bool) {
  require 0 <= at < was.size == now.size,
    now == was.with_item_at(at, now[at]),
    is_sound(was, may_end)
  require was[at].kind == :added, now[at].kind == :added
  require is_line(now[at].text), is_ended(now[at].text) == is_ended(was[at].text)
  claim is_sound(now, may_end)
  claim old_side(now) == old_side(was) and new_side(now).size == new_side(was).size

  (head, tail) = (was[..at], was[at + 1..])
  prove was == head + [was[at]] + tail and now == head + [now[at]] + tail
  prove old_side(was) == old_side(head) + old_side(tail) == old_side(now)
  prove new_side(was) == new_side(head) + [was[at].text] + new_side(tail)
  prove new_side(now) == new_side(head) + [now[at].text] + new_side(tail)
}

// Reads a unified diff of one file, with or without its header.
pub fn Patch.parse(text: [u8]) -> Patch fails ParseError { reading.read_patch(text) }

// Reads a unified diff of any number of files, such as `git diff` writes, as a patch for each.
pub fn Patch.parse_files(text: [u8]) -> List<Patch> fails ParseError {
  claim if succeeds { are_for_different_files(result) }

  reading.read_patches(text)
}

// Whether no two of the patches have the same old name, no two have the same new name, and no
// rename starts where another ends.
internal spec fn are_for_different_files(patches: [Patch]) -> Bool {
  every j in 0..patches.size {
    every i in 0..j {
      if patches[i].file is some(earlier) and patches[j].file is some(later) {
        earlier.old_name != later.old_name
          and earlier.new_name != later.new_name
          and if earlier.rename is some(first) and later.rename is some(second) {
            first.after != second.before and second.after != first.before
          }
      }
    }
  }
}

// Writes the patch as a unified diff, which is empty if the patch is. With `plain_names`, each name
// is its own bytes, with no quotes or escapes, unless it would then be misread.
pub fn Patch.format(self, plain_names: Bool = false) -> List<u8> {
  var out = List<u8>()
  if @file is some(file) and not @is_empty() {
    writing.write_file(edit out, file, not @hunks.is_empty(), plain_names)
  }

  for hunk in @hunks { writing.write_hunk(edit out, hunk) }
  out
}

// Whether the patch changes nothing at all.
pub fn Patch.is_empty(self) -> Bool {
  @hunks.is_empty() and not FileChange.all.any(change => @has(change))
}

pub fn Patch.has(self, change: FileChange) -> Bool {
  claim if change == :rename { result == (@file?.rename is not none) }
  claim if change == :mode { result == (@file?.mode_change is not none) }
  claim if change == :whole_change { result == (@file?.whole_change is not none) }

  @file is some(file) and file.has(change)
}

// Returns the patched file. Each hunk has to match exactly, at exactly its position. A link's
// contents are its target, and a rename or a new mode leaves the bytes alone.
pub fn Patch.apply(self, file: [u8]) -> List<u8> fails DoesNotApply | CannotApply {
  spec before = lines_of(file)
  spec after = @gives(before)

  claim succeeds == @takes(before, after)
  claim if succeeds { result == bytes_of(after) }

  lines = match @file?.whole_change {
    none | some(:empty_file) => patch_lines(@hunks, cut_into_lines(file))
    some(:link(targets)) if file == targets.before => cut_into_lines(targets.after)
    some(:link(_)) => fail DoesNotApply { hunk: 0 }
    some(:binary(_)) => fail CannotApply.binary
    some(:submodule(_)) => fail CannotApply.submodule
  }

  if @file?.action == :create and not file.is_empty() { fail DoesNotApply { hunk: 0 } }
  if @file?.action == :delete and not lines.is_empty() { fail DoesNotApply { hunk: 0 } }
  lines.flat_map(text => text)
}

// What the patch makes of a file that it takes.
pub spec fn Patch.gives(self, before: [List<u8>]) -> [List<u8>] {
  if @file?.whole_change is some(:link(targets)) {
    lines_of(targets.after)
  } else {
    patched(@hunks, before)
  }
}

// Whether the patch takes one file to the other. Its hunks have to match, and can't run two lines
// together. A file that's created mustn't be there already, and one that's deleted can't have more.
pub spec fn Patch.takes(self, before: [List<u8>], after: [List<u8>]) -> Bool {
  is_match = match @file?.whole_change {
    none | some(:empty_file) => turns(@hunks, before, after)
    some(:link(targets)) => before == lines_of(targets.before) and after == lines_of(targets.after)
    some(:binary(_) | :submodule(_)) => false
  }

  is_match
    and is_file(after)
    and (@file?.action != :create or before.size == 0)
    and (@file?.action != :delete or after.size == 0)
}
