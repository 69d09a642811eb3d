// Cuts hunks down to their changes and the context around them.

part lemmas/context

import ./changes { changes, have_same_changes, marks_of, numbered, numbered_joins, offset_of }
import ./contents { lines_join }
import ./hunks { Hunk, Line, LineKind, has_newline }
import ./meaning {
  AnyFile, are_apart, are_sound, has_change, is_sound, does_the_same, ends_before, is_orderly,
  new_end_of, new_side, old_end_of, old_side, replaced, sides_join, turns, turns_part,
}

// This is what diff and git write unless they're told otherwise.
const usual_context = 3

// Returns how many lines of context these hunks were made with.
internal fn context_of(hunks: [Hunk]) -> Size {
  // A hunk that replaces a whole file has no context to go by, and `git apply` needs some.
  if looks_like_whole_file(hunks) { return usual_context }
  hunks.map(hunk => max(context_before(hunk), context_after(hunk))).max() else 0
}

// Whether the last hunk shows that the file ends where it does.
internal fn reaches_end_of_file(hunks: [Hunk]) -> Bool {
  last = hunks.last() else return false
  context_after(last) < context_before(last)
    or last.lines.any(line => not has_newline(line.text))
    or looks_like_whole_file(hunks)
}

fn looks_like_whole_file(hunks: [Hunk]) -> Bool {
  hunks is [only] and only.old_offset == 0 and context_before(only) + context_after(only) == 0
}

fn context_before(hunk: Hunk) -> Size { next_change(hunk.lines, 0) }

fn context_after(hunk: Hunk) -> Size {
  last = hunk.lines.find_last_where(line => line.kind != :context)
    else panic("each of a patch's hunks has a change")
  hunk.lines.size - 1 - last
}

// A bare ending is a run of removed lines that ends a hunk, and whose last line has no newline.
// This says whether the lines from `start` on are one.
fn is_bare_ending(lines: [Line], start: Size) -> Bool {
  start < lines.size
    and not has_newline(lines[lines.size - 1].text)
    and lines[start..].all(line => line.kind == :removed)
}

// Given just a bare ending, git looks for it a line too early, where it takes "x\n" for "x" and
// removes the wrong line. So a piece whose changes are one gets a line of context above them.
fn least_context_above(lines: [Line], first_change: Size) -> Size {
  if is_bare_ending(lines, first_change) { 1 } else { 0 }
}

// GNU patch only applies a hunk with less context below it than above it at the end of a file. So
// anywhere else, a piece gets just as much above as it has below.
fn even_context_above(context: Size, below: Size, ends_file: Bool) -> Size {
  if ends_file { context } else { below }
}

// Leaves at most `context` lines around each change. Changes stay in one hunk if their context
// would overlap or touch, and a hunk with no changes disappears. `ends_file` says whether the file
// ends where the last hunk does. A bare ending gets its line even if `context` is 0.
internal fn trimmed(hunks: [Hunk], context: Size, ends_file: Bool) -> List<Hunk> {
  claim if is_orderly(hunks) { is_orderly(result) }
  claim if are_sound(hunks) { are_sound(result) }
  claim have_same_changes(result, hunks)
  claim every piece in result { has_change(piece) }
  claim every before: AnyFile {
    every after: AnyFile {
      if turns(hunks, before.lines, after.lines) { turns(result, before.lines, after.lines) }
    }
  }

  var out = List<Hunk>()
  spec var groups = List<List<Hunk>>()
  for i, hunk in hunks {
    invariant groups.size == i and out == groups.flat_map(group => group)

    // Each hunk so far has been replaced by a group of pieces with the same effect.
    invariant every k in 0..i { does_the_same(groups[k], hunks[k]) }
    invariant if is_orderly(hunks) { is_orderly(out) and stays_within(out, hunks[..i]) }
    invariant if are_sound(hunks) { are_sound_pieces(out, i == hunks.size) }

    pieces = pieces_of(hunk, context, ends_file and i == hunks.size - 1)
    spec groups = groups + [pieces]
    out.append(pieces)
  }

  prove every before: AnyFile {
    every after: AnyFile {
      if turns(hunks, before.lines, after.lines) { turns(out, before.lines, after.lines) }
    }
  } by {
    replaced(hunks, groups, before.lines, after.lines)
  }

  out
}

fn pieces_of(hunk: Hunk, context: Size, ends_file: Bool) -> List<Hunk> {
  claim does_the_same(result, hunk) and have_same_changes(result, [hunk])
  claim are_inside(result, hunk, old_end_of(hunk), new_end_of(hunk))
  claim every may_end: Bool {
    if is_sound(hunk.lines, may_end) { are_sound_pieces(result, may_end) }
  }

  claim every piece in result { has_change(piece) }

  var pieces = List<Hunk>(), done = 0, old_end = hunk.old_offset, new_end = hunk.new_offset
  loop {
    // The pieces so far do all that the lines so far do.
    invariant covers(pieces, hunk, done)

    // They also have those lines' changes, at the same positions.
    invariant has_changes_up_to(pieces, hunk, done, :removed)
      and has_changes_up_to(pieces, hunk, done, :added)

    invariant old_end == hunk.old_offset + old_side(hunk.lines[..done]).size
    invariant new_end == hunk.new_offset + new_side(hunk.lines[..done]).size
    invariant are_inside(pieces, hunk, old_end, new_end)
    invariant pieces.size == 0 or is_clear(hunk.lines, done, context)
    invariant pieces.size == 0 or not is_bare_ending(hunk.lines, done + 1)
    invariant every may_end: Bool {
      if is_sound(hunk.lines, may_end) {
        are_sound_pieces(pieces, may_end and done == hunk.lines.size)
      }
    }

    first = next_change(hunk.lines, done)
    if first == hunk.lines.size {
      proof skip_context(pieces, hunk, done, first)
      proof context_has_no_changes(pieces, hunk, done, first, :removed)
      proof context_has_no_changes(pieces, hunk, done, first, :added)
      return pieces
    }

    changes_end = end_of_changes(hunk.lines, first, context)
    end = min(changes_end + context, hunk.lines.size)
    above = max(
      even_context_above(context, end - changes_end, ends_file),
      least_context_above(hunk.lines, first),
    )

    start = max(first - above, done)
    piece = Hunk {
      old_offset: old_end + (start - done),
      new_offset: new_end + (start - done),
      lines: hunk.lines[start..end],
    }

    proof skip_context(pieces, hunk, done, start)
    proof add_piece(pieces, hunk, start, end, piece)
    proof add_changes(pieces, hunk, start, end, piece, :removed)
    proof add_changes(pieces, hunk, start, end, piece, :added)
    proof slice_is_sound(hunk.lines, start, end, true)
    (done, old_end, new_end) = (end, piece.old_end(), piece.new_end())
    pieces.push(piece)
  }
}

// Returns the index after the last change of the piece whose first change is at `first`.
fn end_of_changes(lines: [Line], first: Size, context: Size) -> Size {
  proved require first < lines.size
  claim first < result <= lines.size and is_clear(lines, result, 2 * context)
  claim not is_bare_ending(lines, result + 1)

  var end = first + 1
  loop {
    next = next_change(lines, end)
    gap = next - end

    // Changes stay together if their context would touch, and that includes a bare ending's line.
    is_joined = gap <= 2 * context or (gap == 1 and is_bare_ending(lines, next))
    if next == lines.size or not is_joined { return end }
    end = next + 1
  }
}

// Returns the index of the first change from `start` on, or the number of lines if there's none.
internal fn next_change(lines: [Line], start: Size) -> Size {
  require start <= lines.size
  claim start <= result <= lines.size
  claim every i in start..result { lines[i].kind == :context }
  claim result == lines.size or lines[result].kind != :context

  var at = start
  while at < lines.size and lines[at].kind == :context { at += 1 }
  at
}
