// Cuts hunks down to their changes and the context around them.

import ./hunks { Hunk, Line }

// This is what diff and git write unless they're told otherwise.
const usual_context = 3

// Returns how many lines of context these hunks were made with. The parts shouldn't have more,
// since they could only have it on one side of a change, and `patch` takes a hunk with less context
// after it than before it to be at the end of the file.
internal fn context_of(hunks: [Hunk]) -> Size {
  widest = hunks.map(hunk => widest_edge(hunk.lines)).max() else 0

  // A hunk that replaces a whole file has no context to go by, and `git apply` needs some.
  may_be_whole_file = hunks is [only] and only.old_offset == 0
  if widest == 0 and may_be_whole_file { usual_context } else { widest }
}

fn widest_edge(lines: [Line]) -> Size {
  last = lines.find_last_where(line => line.kind != :context) else return 0
  max(next_change(lines, 0), lines.size - 1 - last)
}

// Leaves at most `context` lines around each change. Changes stay in one hunk if their context
// would overlap or touch, and a hunk with no changes disappears.
internal fn trimmed(hunks: [Hunk], context: Size) -> List<Hunk> {
  var out = List<Hunk>()
  for hunk in hunks { out.append(pieces_of(hunk, context)) }
  out
}

fn pieces_of(hunk: Hunk, context: Size) -> List<Hunk> {
  var pieces = List<Hunk>(), done = 0, old_end = hunk.old_offset, new_end = hunk.new_offset
  loop {
    first = next_change(hunk.lines, done)
    if first == hunk.lines.size { return pieces }

    start = max(first - context, done)
    end = piece_end(hunk.lines, first, context)
    piece = Hunk {
      old_offset: old_end + (start - done),
      new_offset: new_end + (start - done),
      lines: hunk.lines[start..end],
    }

    (done, old_end, new_end) = (end, piece.old_end(), piece.new_end())
    pieces.push(piece)
  }
}

// Returns the end of the piece whose first change is at `first`.
fn piece_end(lines: [Line], first: Size, context: Size) -> Size {
  var end = first + 1
  loop {
    next = next_change(lines, end)
    if next == lines.size or next - end > 2 * context { return min(end + context, lines.size) }
    end = next + 1
  }
}

// Returns the index of the first change from `start` on, or the number of lines if there's none.
internal fn next_change(lines: [Line], start: Size) -> Size {
  var at = start
  while at < lines.size and lines[at].kind == :context { at += 1 }
  at
}
