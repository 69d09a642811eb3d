import patchpick { Patch }
import ./samples { a_to_b }

fn paths(old_name: Str, new_name: Str) -> (Text, Text) {
  patch = Patch.parse("--- {old_name}\n+++ {new_name}\n{a_to_b}")
  file = patch.file else panic("it has a header")
  (file.old_path().utf8_lossy(), file.new_path().utf8_lossy())
}

test "a path leaves out the prefixes" {
  (a, b) = each(("a/", "b/"), ("", ""), ("before/", "w/"), ("x/old/", "y/new/"), ("a/", ""))
  path = each("f", "a/f", "b/a b/f")
  expect paths("{a}{path}", "{b}{path}") == (path, path)
}

test "a path leaves out the quotes" {
  expect paths(`"a/caf\303\251"`, `"b/caf\303\251"`) == ("café", "café")
  expect paths(`"a/\"\\\t\n"`, `"b/\"\\\t\n"`) == ("\"\\\t\n", "\"\\\t\n")
  expect paths(`"\303\251/f"`, "b/f") == ("f", "f")
}

test "a badly quoted name is taken as it is" {
  name = each(`"f`, `"f"g`, `"\9"`, `"\777"`, `"\`)
  expect paths(name, name) == (name, name)
}

test "names with nothing in common are their own paths" {
  expect paths("f.orig", "f") == ("f.orig", "f")
}
