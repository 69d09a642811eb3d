// The terms and lemmas that the proofs in parts.stet use.

part of parts

// Whether `chosen` never runs two lines together, in a file in which `whole` doesn't.
spec fn leaves_a_file(whole: [Hunk], chosen: [Hunk]) -> Bool {
  every before: AnyFile {
    every after: AnyFile {
      if turns(whole, before.lines, after.lines)
          and is_file(before.lines)
          and is_file(after.lines) {
        is_file(patched(chosen, before.lines))
      }
    }
  }
}

// Whether `now` replaces the lines that `whole` does, and only lacks a newline if that does.
spec fn is_as_sound(now: Hunk, whole: Hunk) -> Bool {
  now.old_offset == whole.old_offset
    and old_side(now.lines) == old_side(whole.lines)
    and every may_end: Bool {
      if is_sound(whole.lines, may_end) { are_lines(new_side(now.lines), may_end) }
    }
}

proof fn middle_has_lines(
  whole: [Hunk],
  chosen: [Hunk],
  before: [List<u8>],
  after: [List<u8>],
  may_end: Bool,
) {
  require is_orderly(whole),
    turns(whole, before, after),
    are_lines(before, may_end),
    are_lines(after, may_end)
  require chosen.size == whole.size,
    every i, hunk in whole { has_change(hunk) and is_as_sound(chosen[i], hunk) }
  claim are_lines(patched(chosen, before), may_end)

  if whole.last() is some(last) {
    n = whole.size - 1
    (old_head, new_head) = (before[..last.old_offset], after[..last.new_offset])
    (old_lines, new_lines, tail) =
      (old_side(last.lines), new_side(last.lines), before[old_end_of(last)..])
    prove before == old_head + old_lines + tail and after == new_head + new_lines + tail
    lines_join(old_head + old_lines, tail, may_end)
    lines_join(new_head + new_lines, tail, may_end)
    lines_join(old_head, old_lines, may_end and tail.size == 0)
    lines_join(new_head, new_lines, may_end and tail.size == 0)

    // The line before the hunk is in both files, and isn't last in at least one of them.
    prove old_lines.size + new_lines.size > 0
    prove old_head.last() == new_head.last()
    prove are_lines(old_head, false) and are_lines(new_head, false)
    middle_has_lines(whole[..n], chosen[..n], old_head, new_head, false)
    lines_join(
      patched(chosen[..n], old_head),
      new_side(chosen[n].lines),
      may_end and tail.size == 0,
    )
    lines_join(patched(chosen[..n], old_head) + new_side(chosen[n].lines), tail, may_end)
  }
}

spec fn growth_of(hunks: [Hunk]) -> Int {
  hunks.sum(hunk => new_side(hunk.lines).size - old_side(hunk.lines).size)
}

// Whether each of the whole patch's hunks has a hunk in each part that covers the same lines.
spec fn are_parts(whole: [Hunk], chosen: [Hunk], remainder: [Hunk], undo: [Hunk]) -> Bool {
  chosen.size == whole.size
    and remainder.size == whole.size
    and undo.size == whole.size
    and every i in 0..whole.size {
      is_cut(whole[i], chosen[i], remainder[i], undo[i])
        and chosen[i].new_offset == whole[i].old_offset + growth_of(chosen[..i])
    }
}

spec fn is_cut(whole: Hunk, now: Hunk, later: Hunk, undo: Hunk) -> Bool {
  now.old_offset == whole.old_offset
    and old_side(now.lines) == old_side(whole.lines)
    and later.old_offset == now.new_offset
    and old_side(later.lines) == new_side(now.lines)
    and later.new_offset == whole.new_offset
    and new_side(later.lines) == new_side(whole.lines)
    and undo.old_offset == now.new_offset
    and old_side(undo.lines) == new_side(now.lines)
    and undo.new_offset == now.old_offset
    and new_side(undo.lines) == old_side(now.lines)
}

proof fn parts_are_orderly(whole: [Hunk], chosen: [Hunk], remainder: [Hunk], undo: [Hunk]) {
  require are_parts(whole, chosen, remainder, undo), is_orderly(whole)
  claim is_orderly(chosen) and is_orderly(remainder) and is_orderly(undo)

  prove every i in 1..whole.size {
    growth_of(chosen[..i])
      == growth_of(chosen[..i - 1])
        + new_side(chosen[i - 1].lines).size
        - old_side(chosen[i - 1].lines).size
  }
}

proof fn parts_compose(
  whole: [Hunk],
  chosen: [Hunk],
  remainder: [Hunk],
  undo: [Hunk],
  before: [List<u8>],
  after: [List<u8>],
) {
  require are_parts(whole, chosen, remainder, undo), turns(whole, before, after)
  claim goes_by(chosen, remainder, undo, before, patched(chosen, before), after)
  claim patched(chosen, before).size == before.size + growth_of(chosen)

  if whole.last() is some(last) {
    n = whole.size - 1
    (old_head, new_head) = (before[..last.old_offset], after[..last.new_offset])
    parts_compose(whole[..n], chosen[..n], remainder[..n], undo[..n], old_head, new_head)
  }
}
