import patchpick { DiffPicker, PathClash }
import ./samples { changed, created, created_empty, deleted, deleted_empty, renamed }

const clash = PathClash { path: "conf".bytes, inner_path: "conf/main".bytes }

test "a folder can't come until all of the file that it replaces has gone" {
  removal = deleted("conf", hunk: "@@ -1,2 +0,0 @@\n-x\n-y\n")
  var diff = DiffPicker.parse(removal + created("conf/main"))
  diff.files[1].pick_all()
  expect diff.parts() fails clash
  diff.files[0].pick_line(0, 0)
  expect diff.parts() fails clash
  expect diff.files[0].is_picked(0, 0) and diff.files[1].is_picked(0, 0)
  diff.files[0].pick_all()
  expect diff.parts().remainder == ""
  diff.files[1].pick_all(is_picked: false)
  expect diff.parts().chosen == removal
}

test "the error names both paths" {
  expect "{clash}" == "these picks need both conf and conf/main to exist at once"
}

test "a clash with a rename is found whatever the prefixes are" {
  (a, b) = each(("", ""), ("i/", "w/"), ("x/old/", "y/new/"), ("same/", "same/"))
  text = renamed("conf", "other") + created("conf/main")
  var diff = DiffPicker.parse(text.replace(" a/", " {a}").replace(" b/", " {b}"))
  diff.files[1].pick_all()
  inner_path = concat([if a == b { a } else { "" }, "conf/main"])
  expected = PathClash { ..clash, inner_path }
  expect diff.parts() fails expected
}

test "a clash is found if only one name is in quotes" {
  inner = created_empty("conf/x").replace("a/conf/x b/conf/x", `"a/conf/\t" "b/conf/\t"`)
  var diff = DiffPicker.parse(deleted("conf") + inner)
  diff.files[1].pick_all()
  expected = PathClash { ..clash, inner_path: "conf/\t".bytes }
  expect diff.parts() fails expected
}

const clash_in_d = PathClash { path: "d".bytes, inner_path: "d/x".bytes }

// These are what `git diff --no-index -M old new` writes, and the same for new and old.
test "a clash is found in a diff of two folders" {
  var diff = DiffPicker.parse(deleted("old/d") + renamed("old/x", "new/d/x"))
  diff.files[1].pick_change(:rename)
  expect diff.parts() fails clash_in_d
  expect diff.files[1].is_change_picked(:rename)
  diff.files[0].pick_all()
  expect diff.parts().chosen == deleted("old/d") + renamed("old/x", "new/d/x")

  var back = DiffPicker.parse(created("old/d") + renamed("new/d/x", "old/x"))
  back.files[0].pick_all()
  expect back.parts() fails clash_in_d
}

// This is what `git diff --no-index --binary v1 second` writes.
test "a clash is found if the two folders' names differ in length" {
  var diff = DiffPicker.parse(deleted("v1/d") + created("second/d/x", hunk: "@@ -0,0 +1 @@\n+b\n"))
  diff.files[1].pick_all()
  expect diff.parts() fails clash_in_d
}

test "two folders are recognized whatever the prefixes are, and beside a changed file" {
  (a, b) = each(("a/", "b/"), ("", ""), ("1/", "2/"), ("x/old/", "y/new/"))
  arrival = each(renamed("old/x", "new/d/x"), created("new/d/x"))
  in_both = changed("old/c").replace("b/old/", "b/new/")
  text = in_both + deleted("old/d") + arrival
  var diff = DiffPicker.parse(text.replace(" a/", " {a}").replace(" b/", " {b}"))
  diff.files[2].pick_all()
  expect diff.parts() fails clash_in_d
}

test "top folders aren't dropped if any file is outside them" {
  // The second pair could be mistaken for the prefixes.
  (from, to) = each(("old", "new"), ("a", "b"))
  other = each(
    changed("f"),
    changed("{from}/f"),
    changed("{to}/f"),
    created("{from}/f"),
    deleted("{from}er/f"),
    renamed("{from}/f", "f"),
  )

  move = renamed("{from}/x", "{to}/d/x")
  var diff = DiffPicker.parse(other + deleted("{from}/d") + move)
  diff.files[2].pick_all()
  expect diff.parts().chosen == move
}

const paths: List<Text> = ["d", "d/x", "d/x/y", "d.x"]

// A file that's created has no path before, and one that's deleted has none after.
data Move { before: Text?, after: Text? }

fn any_move() -> Move {
  Move { before: paths.get(each(-1..paths.size)), after: paths.get(each(-1..paths.size)) }
}

fn Move.text(self, is_empty: Bool) -> Text {
  match (@before, @after) {
    (some(from), some(to)) => renamed(from, to)
    (some(path), none) => if is_empty { deleted_empty(path) } else { deleted(path) }
    (none, some(path)) => if is_empty { created_empty(path) } else { created(path) }
    (none, none) => ""
  }
}

test "the parts fail just when one file would be inside another" {
  moves = [any_move(), any_move()]
  used = moves.filter_map(move => move.before) + moves.filter_map(move => move.after)
  if moves.any(move => move.before == move.after) or Set.of(used).size < used.size { return }

  is_empty = each(false, true)
  var diff = DiffPicker.parse(moves.map(move => move.text(is_empty)).join(""))
  var middle = List<Text>()
  for i, move in moves {
    is_picked = each(false, true)
    diff.files[i].pick_all(is_picked)
    if (if is_picked { move.after } else { move.before }) is some(path) { middle.push(path) }
  }

  if middle.sorted() is [outer, inner] and inner.starts_with("{outer}/") {
    expected = PathClash { path: outer.bytes, inner_path: inner.bytes }
    expect diff.parts() fails expected
  } else {
    expect diff.parts() succeeds
  }
}
