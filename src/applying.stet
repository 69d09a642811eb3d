// Applies hunks to a file's lines.

import ./contents { are_lines, is_ended, is_file, lines_join }
import ./hunks { Hunk, Line, has_newline }
import ./meaning {
  are_sound, has_change, is_orderly, new_end_of, new_side, old_end_of, old_side, one_result,
  patched, turns,
}
import ./patches { DoesNotApply }

internal fn patch_lines(hunks: [Hunk], file: [List<u8>]) -> List<List<u8>> fails DoesNotApply {
  proved require is_orderly(hunks), are_sound(hunks), is_file(file)
  proved require every hunk in hunks { has_change(hunk) }
  spec after = patched(hunks, file)

  claim succeeds == (turns(hunks, file, after) and is_file(after))
  claim if succeeds { result == after }

  var out = List<List<u8>>(), done = 0
  for index, hunk in hunks {
    invariant 0 <= done <= file.size and turns(hunks[..index], file[..done], out)
    invariant are_lines(out, index == hunks.size and done == file.size)

    if not fits(hunk, file) {
      prove not (turns(hunks, file, after) and is_file(after)) by {
        if turns(hunks, file, after) and is_file(after) { must_fit(hunks, index, file, after) }
      }

      fail DoesNotApply { hunk: index }
    }

    out.extend(file[done..hunk.old_offset])
    out.append(hunk.lines.filter(line => line.kind != :removed).map(line => line.text))
    done = hunk.old_end()
  }

  out.extend(file[done..])
  proof one_result(hunks, file, out)
  out
}

fn fits(hunk: Hunk, file: [List<u8>]) -> Bool {
  proved require hunk.old_offset >= 0
  claim result == can_go_in(hunk, file)

  end = hunk.old_end()
  if end > file.size { return false }
  expected = hunk.lines.filter(line => line.kind != :added).map(line => line.text)
  if file[hunk.old_offset..end] != expected { return false }

  // A hunk with no context could otherwise run two lines together.
  follows_last_line = hunk.old_offset > 0 and not has_newline(file[hunk.old_offset - 1])
  ends_file = hunk.lines.any(line => not has_newline(line.text))
  proof ended_sides(hunk.lines)
  not follows_last_line and (end == file.size or not ends_file)
}

spec fn can_go_in(hunk: Hunk, file: [List<u8>]) -> Bool {
  (start, end) = (hunk.old_offset, old_end_of(hunk))
  0 <= start
    and end <= file.size
    and file[start..end] == old_side(hunk.lines)
    and (start == 0 or is_ended(file[start - 1]))
    and (end == file.size or has_ended_sides(hunk.lines))
}

spec fn has_ended_sides(lines: [Line]) -> Bool {
  old_side(lines).all(text => is_ended(text)) and new_side(lines).all(text => is_ended(text))
}

proof fn ended_sides(lines: [Line]) {
  claim has_ended_sides(lines) == lines.all(line => is_ended(line.text))

  if lines.size > 0 { ended_sides(lines[..lines.size - 1]) }
}

// Hunks that turn one file into another pass each of `fits`'s tests.
proof fn must_fit(hunks: [Hunk], index: Int, before: [List<u8>], after: [List<u8>]) {
  require 0 <= index < hunks.size, has_change(hunks[index]), is_orderly(hunks)
  require turns(hunks, before, after), is_file(before), is_file(after)
  claim can_go_in(hunks[index], before)

  is_in_place(hunks, index, before, after)
}

// Each hunk is where it says in both files, after the same line, and it ends both or neither.
proof fn is_in_place(hunks: [Hunk], index: Int, before: [List<u8>], after: [List<u8>]) {
  require 0 <= index < hunks.size, is_orderly(hunks), turns(hunks, before, after)

  spec hunk = hunks[index]

  claim 0 <= hunk.old_offset and old_end_of(hunk) <= before.size
  claim 0 <= hunk.new_offset and new_end_of(hunk) <= after.size
  claim before[hunk.old_offset..old_end_of(hunk)] == old_side(hunk.lines)
  claim after[hunk.new_offset..new_end_of(hunk)] == new_side(hunk.lines)
  claim before.get(hunk.old_offset - 1) == after.get(hunk.new_offset - 1)
  claim (old_end_of(hunk) == before.size) == (new_end_of(hunk) == after.size)

  n = hunks.size - 1
  (old_head, new_head) = (before[..hunks[n].old_offset], after[..hunks[n].new_offset])
  if index < n { is_in_place(hunks[..n], index, old_head, new_head) }
}
