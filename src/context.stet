// Cuts hunks down to their changes and the context around them.

import ./changes { changes, have_same_changes, marks_of, numbered, numbered_joins, offset_of }
import ./contents { lines_join }
import ./hunks { Hunk, Line, LineKind, has_newline }
import ./meaning {
  AnyFile, are_apart, are_sound, has_change, is_sound, does_the_same, ends_before, is_orderly,
  new_end_of, new_side, old_end_of, old_side, replaced, sides_join, turns, turns_part,
}

// This is what diff and git write unless they're told otherwise.
const usual_context = 3

// Returns how many lines of context these hunks were made with.
internal fn context_of(hunks: [Hunk]) -> Size {
  // A hunk that replaces a whole file has no context to go by, and `git apply` needs some.
  if looks_like_whole_file(hunks) { return usual_context }
  hunks.map(hunk => max(context_before(hunk), context_after(hunk))).max() else 0
}

// Whether the last hunk shows that the file ends where it does.
internal fn reaches_end_of_file(hunks: [Hunk]) -> Bool {
  last = hunks.last() else return false
  context_after(last) < context_before(last)
    or last.lines.any(line => not has_newline(line.text))
    or looks_like_whole_file(hunks)
}

fn looks_like_whole_file(hunks: [Hunk]) -> Bool {
  hunks is [only] and only.old_offset == 0 and context_before(only) + context_after(only) == 0
}

fn context_before(hunk: Hunk) -> Size { next_change(hunk.lines, 0) }

fn context_after(hunk: Hunk) -> Size {
  hunk.lines.size - 1 - (hunk.lines.find_last_where(line => line.kind != :context) else -1)
}

// Leaves at most `context` lines around each change. Changes stay in one hunk if their context
// would overlap or touch, and a hunk with no changes disappears. `ends_file` says whether the file
// ends where the last hunk does.
internal fn trimmed(hunks: [Hunk], context: Size, ends_file: Bool) -> List<Hunk> {
  claim if is_orderly(hunks) { is_orderly(result) }
  claim if are_sound(hunks) { are_sound(result) }
  claim have_same_changes(result, hunks)
  claim every piece in result { has_change(piece) }
  claim every before: AnyFile {
    every after: AnyFile {
      if turns(hunks, before.lines, after.lines) { turns(result, before.lines, after.lines) }
    }
  }

  var out = List<Hunk>()
  spec var groups = List<List<Hunk>>()
  for i, hunk in hunks {
    invariant groups.size == i and out == groups.flat_map(group => group)

    // Each hunk so far has been replaced by a group of pieces with the same effect.
    invariant every k in 0..i { does_the_same(groups[k], hunks[k]) }
    invariant if is_orderly(hunks) { is_orderly(out) and stays_within(out, hunks[..i]) }
    invariant if are_sound(hunks) { are_sound_pieces(out, i == hunks.size) }

    pieces = pieces_of(hunk, context, ends_file and i == hunks.size - 1)
    spec groups = groups + [pieces]
    out.append(pieces)
  }

  prove every before: AnyFile {
    every after: AnyFile {
      if turns(hunks, before.lines, after.lines) { turns(out, before.lines, after.lines) }
    }
  } by {
    replaced(hunks, groups, before.lines, after.lines)
  }

  out
}

fn pieces_of(hunk: Hunk, context: Size, ends_file: Bool) -> List<Hunk> {
  claim does_the_same(result, hunk) and have_same_changes(result, [hunk])
  claim are_inside(result, hunk, old_end_of(hunk), new_end_of(hunk))
  claim every may_end: Bool {
    if is_sound(hunk.lines, may_end) { are_sound_pieces(result, may_end) }
  }

  claim every piece in result { has_change(piece) }

  var pieces = List<Hunk>(), done = 0, old_end = hunk.old_offset, new_end = hunk.new_offset
  loop {
    // The pieces so far do all that the lines so far do.
    invariant covers(pieces, hunk, done)

    // They also have those lines' changes, at the same positions.
    invariant has_changes_up_to(pieces, hunk, done, :removed)
      and has_changes_up_to(pieces, hunk, done, :added)

    invariant old_end == hunk.old_offset + old_side(hunk.lines[..done]).size
    invariant new_end == hunk.new_offset + new_side(hunk.lines[..done]).size
    invariant are_inside(pieces, hunk, old_end, new_end)
    invariant pieces.size == 0 or is_clear(hunk.lines, done, context)
    invariant every may_end: Bool {
      if is_sound(hunk.lines, may_end) {
        are_sound_pieces(pieces, may_end and done == hunk.lines.size)
      }
    }

    first = next_change(hunk.lines, done)
    if first == hunk.lines.size {
      proof skip_context(pieces, hunk, done, first)
      proof context_has_no_changes(pieces, hunk, done, first, :removed)
      proof context_has_no_changes(pieces, hunk, done, first, :added)
      return pieces
    }

    // GNU patch only applies a hunk with less context after it than before it at the end of a file.
    changes_end = end_of_changes(hunk.lines, first, context)
    end = min(changes_end + context, hunk.lines.size)
    start = max(first - if ends_file { context } else { end - changes_end }, done)
    piece = Hunk {
      old_offset: old_end + (start - done),
      new_offset: new_end + (start - done),
      lines: hunk.lines[start..end],
    }

    proof skip_context(pieces, hunk, done, start)
    proof add_piece(pieces, hunk, start, end, piece)
    proof add_changes(pieces, hunk, start, end, piece, :removed)
    proof add_changes(pieces, hunk, start, end, piece, :added)
    proof slice_is_sound(hunk.lines, start, end, true)
    (done, old_end, new_end) = (end, piece.old_end(), piece.new_end())
    pieces.push(piece)
  }
}

// Returns the index after the last change of the piece whose first change is at `first`.
fn end_of_changes(lines: [Line], first: Size, context: Size) -> Size {
  proved require first < lines.size
  claim first < result <= lines.size and is_clear(lines, result, 2 * context)

  var end = first + 1
  loop {
    next = next_change(lines, end)
    if next == lines.size or next - end > 2 * context { return end }
    end = next + 1
  }
}

// Returns the index of the first change from `start` on, or the number of lines if there's none.
internal fn next_change(lines: [Line], start: Size) -> Size {
  require start <= lines.size
  claim start <= result <= lines.size
  claim every i in start..result { lines[i].kind == :context }
  claim result == lines.size or lines[result].kind != :context

  var at = start
  while at < lines.size and lines[at].kind == :context { at += 1 }
  at
}

// Whether the pieces do what the hunk's first `done` lines do.
spec fn covers(pieces: [Hunk], hunk: Hunk, done: Int) -> Bool {
  0 <= done <= hunk.lines.size
    and turns_part(
      pieces,
      old_side(hunk.lines[..done]),
      new_side(hunk.lines[..done]),
      hunk.old_offset,
      hunk.new_offset,
    )
}

proof fn skip_context(pieces: [Hunk], hunk: Hunk, done: Int, end: Int) {
  require covers(pieces, hunk, done), done <= end <= hunk.lines.size
  require every i in done..end { hunk.lines[i].kind == :context }
  claim covers(pieces, hunk, end)
  claim old_side(hunk.lines[..end]).size == old_side(hunk.lines[..done]).size + end - done
  claim new_side(hunk.lines[..end]).size == new_side(hunk.lines[..done]).size + end - done

  (head, gap) = (hunk.lines[..done], hunk.lines[done..end])
  sides_join(head, gap)
}

proof fn add_piece(pieces: [Hunk], hunk: Hunk, start: Int, end: Int, piece: Hunk) {
  require covers(pieces, hunk, start), start <= end <= hunk.lines.size
  require piece.lines == hunk.lines[start..end]
  require piece.old_offset == hunk.old_offset + old_side(hunk.lines[..start]).size
  require piece.new_offset == hunk.new_offset + new_side(hunk.lines[..start]).size
  claim covers(pieces + [piece], hunk, end)
  claim old_side(hunk.lines[..end]) == old_side(hunk.lines[..start]) + old_side(piece.lines)
  claim new_side(hunk.lines[..end]) == new_side(hunk.lines[..start]) + new_side(piece.lines)

  head = hunk.lines[..start]
  prove hunk.lines[..end] == head + piece.lines
}

// Whether a piece can end at `end` without touching the context of the next change.
spec fn is_clear(lines: [Line], end: Int, context: Int) -> Bool {
  0 <= end and every i in end..min(end + context + 1, lines.size) { lines[i].kind == :context }
}

// Whether the pieces are apart, and lie between the start of the hunk and these offsets.
spec fn are_inside(pieces: [Hunk], hunk: Hunk, old_end: Int, new_end: Int) -> Bool {
  last = pieces.last() else return 0 <= old_end - hunk.old_offset == new_end - hunk.new_offset
  are_apart(pieces)
    and ends_before(last, old_end, new_end, 0)
    and 0 <= pieces[0].old_offset - hunk.old_offset == pieces[0].new_offset - hunk.new_offset
}

// Whether the pieces end no later than the hunks do.
spec fn stays_within(pieces: [Hunk], hunks: [Hunk]) -> Bool {
  hunk = hunks.last() else return pieces.size == 0
  last = pieces.last() else return 0 <= old_end_of(hunk) == new_end_of(hunk)
  ends_before(last, old_end_of(hunk), new_end_of(hunk), 0)
}

spec fn are_sound_pieces(pieces: [Hunk], may_end: Bool) -> Bool {
  every i, piece in pieces { is_sound(piece.lines, may_end and i == pieces.size - 1) }
}

// A piece that's followed by context can't have the file's last line.
proof fn slice_is_sound(lines: [Line], start: Int, end: Int, may_end: Bool) {
  require 0 <= start <= end <= lines.size, end == lines.size or lines[end].kind == :context
  claim if is_sound(lines, may_end) { is_sound(lines[start..end], may_end and end == lines.size) }

  (head, piece, tail) = (lines[..start], lines[start..end], lines[end..])
  sides_join(head, piece + tail)
  sides_join(piece, tail)
}

// Whether the pieces have the changes of this kind that the hunk's first `done` lines have.
spec fn has_changes_up_to(pieces: [Hunk], hunk: Hunk, done: Int, kind: LineKind) -> Bool {
  0 <= done <= hunk.lines.size
    and changes(pieces, kind) == numbered(marks_of(hunk.lines[..done], kind), offset_of(hunk, kind))
}

proof fn context_has_no_changes(pieces: [Hunk], hunk: Hunk, done: Int, end: Int, kind: LineKind) {
  require has_changes_up_to(pieces, hunk, done, kind), done <= end <= hunk.lines.size
  require every i in done..end { hunk.lines[i].kind == :context }
  claim has_changes_up_to(pieces, hunk, end, kind)
  decreases end - done

  if done < end { context_has_no_changes(pieces, hunk, done, end - 1, kind) }
}

proof fn add_changes(
  pieces: [Hunk],
  hunk: Hunk,
  start: Int,
  end: Int,
  piece: Hunk,
  kind: LineKind,
) {
  require has_changes_up_to(pieces, hunk, start, kind), start <= end <= hunk.lines.size
  require piece.lines == hunk.lines[start..end], kind != :context
  require piece.old_offset == hunk.old_offset + old_side(hunk.lines[..start]).size
  require piece.new_offset == hunk.new_offset + new_side(hunk.lines[..start]).size
  claim has_changes_up_to(pieces + [piece], hunk, end, kind)

  head = hunk.lines[..start]
  prove marks_of(head + piece.lines, kind) == marks_of(head, kind) + marks_of(piece.lines, kind)

  numbered_joins(marks_of(head, kind), marks_of(piece.lines, kind), offset_of(hunk, kind))
}
