// The terms and lemmas that the proofs in context.stet use.

part of context

// Whether the pieces do what the hunk's first `done` lines do.
spec fn covers(pieces: [Hunk], hunk: Hunk, done: Int) -> Bool {
  0 <= done <= hunk.lines.size
    and turns_part(
      pieces,
      old_side(hunk.lines[..done]),
      new_side(hunk.lines[..done]),
      hunk.old_offset,
      hunk.new_offset,
    )
}

proof fn skip_context(pieces: [Hunk], hunk: Hunk, done: Int, end: Int) {
  require covers(pieces, hunk, done), done <= end <= hunk.lines.size
  require every i in done..end { hunk.lines[i].kind == :context }
  claim covers(pieces, hunk, end)
  claim old_side(hunk.lines[..end]).size == old_side(hunk.lines[..done]).size + end - done
  claim new_side(hunk.lines[..end]).size == new_side(hunk.lines[..done]).size + end - done

  (head, gap) = (hunk.lines[..done], hunk.lines[done..end])
  sides_join(head, gap)
}

proof fn add_piece(pieces: [Hunk], hunk: Hunk, start: Int, end: Int, piece: Hunk) {
  require covers(pieces, hunk, start), start <= end <= hunk.lines.size
  require piece.lines == hunk.lines[start..end]
  require piece.old_offset == hunk.old_offset + old_side(hunk.lines[..start]).size
  require piece.new_offset == hunk.new_offset + new_side(hunk.lines[..start]).size
  claim covers(pieces + [piece], hunk, end)
  claim old_side(hunk.lines[..end]) == old_side(hunk.lines[..start]) + old_side(piece.lines)
  claim new_side(hunk.lines[..end]) == new_side(hunk.lines[..start]) + new_side(piece.lines)

  head = hunk.lines[..start]
  prove hunk.lines[..end] == head + piece.lines
}

// Whether a piece can end at `end` without touching the context of the next change.
spec fn is_clear(lines: [Line], end: Int, context: Int) -> Bool {
  0 <= end and every i in end..min(end + context + 1, lines.size) { lines[i].kind == :context }
}

// Whether the pieces are apart, and lie between the start of the hunk and these offsets.
spec fn are_inside(pieces: [Hunk], hunk: Hunk, old_end: Int, new_end: Int) -> Bool {
  last = pieces.last() else return 0 <= old_end - hunk.old_offset == new_end - hunk.new_offset
  are_apart(pieces)
    and ends_before(last, old_end, new_end, 0)
    and 0 <= pieces[0].old_offset - hunk.old_offset == pieces[0].new_offset - hunk.new_offset
}

// Whether the pieces end no later than the hunks do.
spec fn stays_within(pieces: [Hunk], hunks: [Hunk]) -> Bool {
  hunk = hunks.last() else return pieces.size == 0
  last = pieces.last() else return 0 <= old_end_of(hunk) == new_end_of(hunk)
  ends_before(last, old_end_of(hunk), new_end_of(hunk), 0)
}

spec fn are_sound_pieces(pieces: [Hunk], may_end: Bool) -> Bool {
  every i, piece in pieces { is_sound(piece.lines, may_end and i == pieces.size - 1) }
}

// A piece that's followed by context can't have the file's last line.
proof fn slice_is_sound(lines: [Line], start: Int, end: Int, may_end: Bool) {
  require 0 <= start <= end <= lines.size, end == lines.size or lines[end].kind == :context
  claim if is_sound(lines, may_end) { is_sound(lines[start..end], may_end and end == lines.size) }

  (head, piece, tail) = (lines[..start], lines[start..end], lines[end..])
  sides_join(head, piece + tail)
  sides_join(piece, tail)
}

// Whether the pieces have the changes of this kind that the hunk's first `done` lines have.
spec fn has_changes_up_to(pieces: [Hunk], hunk: Hunk, done: Int, kind: LineKind) -> Bool {
  0 <= done <= hunk.lines.size
    and changes(pieces, kind) == numbered(marks_of(hunk.lines[..done], kind), offset_of(hunk, kind))
}

proof fn context_has_no_changes(pieces: [Hunk], hunk: Hunk, done: Int, end: Int, kind: LineKind) {
  require has_changes_up_to(pieces, hunk, done, kind), done <= end <= hunk.lines.size
  require every i in done..end { hunk.lines[i].kind == :context }
  claim has_changes_up_to(pieces, hunk, end, kind)
  decreases end - done

  if done < end { context_has_no_changes(pieces, hunk, done, end - 1, kind) }
}

proof fn add_changes(
  pieces: [Hunk],
  hunk: Hunk,
  start: Int,
  end: Int,
  piece: Hunk,
  kind: LineKind,
) {
  require has_changes_up_to(pieces, hunk, start, kind), start <= end <= hunk.lines.size
  require piece.lines == hunk.lines[start..end], kind != :context
  require piece.old_offset == hunk.old_offset + old_side(hunk.lines[..start]).size
  require piece.new_offset == hunk.new_offset + new_side(hunk.lines[..start]).size
  claim has_changes_up_to(pieces + [piece], hunk, end, kind)

  head = hunk.lines[..start]

  numbered_joins(marks_of(head, kind), marks_of(piece.lines, kind), offset_of(hunk, kind))
}
