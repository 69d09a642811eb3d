import patchpick { Patch, Picker }
import ./helpers { hunk, picking, shown_hunks }

test "a hunk splits at the context between its changes" {
  var picker = Picker(Patch([hunk(4, 4, "a +X +Y b c -d e -f +F"), hunk(20, 21, "u -v w -x")]))
  expect picker.split(0) == 3
  expect shown_hunks(picker) == [
    hunk(4, 4, "a +X +Y b c"),
    hunk(5, 7, "b c -d e"),
    hunk(8, 9, "e -f +F"),
    hunk(20, 21, "u -v w -x"),
  ]

  picker.split_all()
  expect shown_hunks(picker)[3..] == [hunk(20, 21, "u -v w"), hunk(22, 22, "w -x")]
}

test "one run of changes can't be split" {
  var picker = picking("a -b -c +X d", [])
  expect picker.split(0) == 1
  expect shown_hunks(picker) == picker.whole.hunks
  expect picker.split(each(-1, 1)) fails :no_such_hunk
}

test "picks are kept, and lines are counted within the new hunks" {
  var picker = picking("-a b -c -d e", [3])
  _ = picker.split(0)
  expect picker.is_picked(1, 2) and not picker.is_picked(1, 1)
  expect picker.pick_line(0, 2) fails :no_such_line
  picker.pick_hunk(0)
  expect picker.parts(context: 3).chosen.hunks == [hunk(0, 0, "-a b c -d e")]
}

test "split hunks that are both picked are joined again" {
  var picker = picking("a -b c +X d", [])
  expect picker.split(0) == 2
  picker.pick_hunk(0)
  picker.pick_hunk(1)
  expect picker.parts().chosen == picker.whole
}

test "a hunk with very many changes is split, picked from and applied" {
  var picker = Picker(Patch([hunk(0, 0, "a -b +X ".repeat(20_000))]))
  expect picker.split(0) == 20_000
  for i in 0..20_000 by 2 { picker.pick_hunk(i) }
  parts = picker.parts()
  middle = parts.chosen.apply("a\nb\n".repeat(20_000))
  expect middle == "a\nX\na\nb\n".repeat(10_000)
  expect parts.remainder.apply(middle) == "a\nX\n".repeat(20_000)
}
