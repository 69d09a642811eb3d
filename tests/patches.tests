import patchpick { DoesNotApply, Hunk, InvalidHunk, Line, Patch }
import ./helpers { file, hunk }

test "a patch applies at its positions" {
  patch = Patch([hunk(0, 0, "a +x +y b"), hunk(3, 5, "d -e f")])
  expect patch.apply(file("a b c d e f g")) == file("a x y b c d f g")
}

test "an empty patch changes nothing" {
  expect Patch([]).apply(file("a b$")) == file("a b$")
  expect Patch([hunk(0, 0, "a b")]).is_empty()
}

test "new offsets are worked out from the old ones" {
  patch = Patch([hunk(1, 99, "+x +y b"), hunk(3, 0, "d -e")])
  expect patch.hunks == [hunk(1, 1, "+x +y b"), hunk(3, 5, "d -e")]
}

test "hunks that touch or share context are joined" {
  expect Patch([hunk(0, 0, "-a b c"), hunk(1, 0, "b c -d")]).hunks == [hunk(0, 0, "-a b c -d")]
  expect Patch([hunk(0, 0, "-a b"), hunk(2, 1, "c -d")]).hunks == [hunk(0, 0, "-a b c -d")]
}

test "hunks that clash are refused" {
  second = each(
    hunk(5, 0, "x -c"),     // It disagrees about the context.
    hunk(5, 0, "-b"),       // It removes the other's context.
    hunk(4, 0, "-a b +c"),  // Both remove the same line.
    hunk(0, 0, "-z"),       // It's out of order.
  )

  expect Patch([hunk(4, 4, "-a b"), second]) fails InvalidHunk { hunk: 1, flaw: :overlap }
}

test "a position that no file has is refused" {
  offset = each(-1, Int.min_value(), Int.max_value())
  expect Patch([hunk(offset, 0, "-a")]) fails InvalidHunk { hunk: 0, flaw: :bad_position }
}

test "a line has to be one line" {
  line = Line { kind: :added, text: copy each("", "a\nb\n", "\n\n").bytes }
  expect Patch([Hunk { old_offset: 0, new_offset: 0, lines: [line] }]) fails InvalidHunk {
    hunk: 0,
    flaw: :not_one_line,
  }
}

test "nothing follows a line that has no newline" {
  expect Patch([hunk(0, 0, each("-a$ b", "+a$ +b", "a$ +b", "a$ -b"))]) fails InvalidHunk {
    hunk: 0,
    flaw: :past_end_of_file,
  }

  expect Patch([hunk(0, 0, "+a$"), hunk(5, 6, "-b")]) fails InvalidHunk {
    hunk: 1,
    flaw: :past_end_of_file,
  }

  expect Patch([hunk(0, 0, "-a$ +a +b$")]).apply("a") == file("a b$")
}

test "a file that doesn't match is refused" {
  patch = Patch([hunk(0, 0, "-a"), hunk(2, 1, "c -d")])
  expect patch.apply(
    file(each("a b c", "a b c x", "a b x d", "a b c d$", "a b b c d"))
  ) fails DoesNotApply { hunk: 1 }
}

test "two lines are never run together" {
  expect Patch([hunk(1, 1, "+b")]).apply("a") fails DoesNotApply { hunk: 0 }
  expect Patch([hunk(0, 0, "+b$")]).apply("a\n") fails DoesNotApply { hunk: 0 }
}
