#!/usr/bin/env python3
"""Divides commits that have renames, modes and whole changes, and applies the parts with git and
GNU patch."""

import itertools
import random

from support.diffs import Commit
from support.running import divide, read_parts, run_script, seeds
from support.trees import LINK, PLAIN, SUBMODULE, TOOL, has_clash, pick_at_random

PATHS = ["f", "a b", "my café", 'say "x"\t\\', "d", "d/x", "d/x/y z", "b/f", "a b/é", "end "]
AWKWARD_PATHS = ["é", "my é", "a b", "é ", "é\tx", "é\nx", "é\r", "é\fx", 'é"x', "é\\n",
                 "é /x", 'é "b/é"', 'é "']
PREFIXES = [("a/", "b/"), ("a/", "b/"), ("", ""), ("before/", "w/"), ("x/old/", "my é/new/")]


def check_every_pick(folder, old, new, prefixes):
    def state(is_renamed, is_tool, has_two, has_eighteen):
        words = {2: "two" * has_two, 18: "eighteen" * has_eighteen}
        text = "".join(f"{words.get(i) or i}\n" for i in range(1, 21))
        return {new if is_renamed else old: (TOOL if is_tool else PLAIN, text.encode())}

    commit = Commit(folder, state(0, 0, 0, 0), state(1, 1, 1, 1), prefixes)
    assert commit.tools == ["cached", "git", "patch"]
    for flags in itertools.product([0, 1], repeat=4):
        commit.check([" ".join(itertools.compress(["rename", "mode", "0", "1"], flags))], state(*flags))


def check_whole_changes(folder):
    before = {"cur": (LINK, b"v1"), "lib": (SUBMODULE, b"1" * 40), "p.png": (PLAIN, b"\0a")}
    after = {"cur": (LINK, b"v2"), "lib": (SUBMODULE, b"2" * 40), "p.png": (PLAIN, b"\0bb"),
             "pkg/empty": (PLAIN, b"")}
    commit = Commit(folder, before, after)
    assert commit.tools == ["cached"]
    for flags in itertools.product([0, 1], repeat=4):
        picked = dict(itertools.compress(after.items(), flags))
        commit.check(["all" * flag for flag in flags], {**before, **picked})


def check_name_that_ends_in_space(folder):
    """Only one prefix needs quotes, and GNU patch drops the space from a name that has none."""
    tree = {"end ": (PLAIN, b"a\n")}
    for before, after, prefixes in ({}, tree, ("a/", "é/")), (tree, {}, ("é/", "b/")):
        commit = Commit(folder, before, after, prefixes)
        assert "patch" in commit.tools
        commit.check(["all"], after)


def check_plain_name(folder, path, prefixes):
    """Each kind of header has the name, with hunks and without. Some of them need their quotes."""
    text = b"".join(b"%d\n" % i for i in range(9))
    plain, tool, longer = (PLAIN, text), (TOOL, text), (TOOL, text + b"end\n")
    for before, after, picks, middle in [
        ({path: plain}, {path: longer}, "mode", {path: tool}),
        ({path: plain}, {"ü": longer}, "rename", {"ü": plain}),
        ({"ü": plain}, {path: longer}, "contents", {"ü": (PLAIN, longer[1])}),
        ({"ü": plain}, {path: tool}, "rename", {path: plain}),
        ({}, {path: plain}, "some", {path: (PLAIN, b"0\n")}),
        ({path: (PLAIN, b"")}, {}, "all", {}),
        ({path: (PLAIN, b"\0a")}, {path: (TOOL, b"\0b")}, "mode", {path: (TOOL, b"\0a")}),
    ]:
        Commit(folder, before, after, prefixes).check([picks], middle, names="plain")
        assert not any(b"\\303" in part for part in read_parts(folder))


def random_file(rng):
    """Returns two versions of a file, alike enough that git sees a rename in them."""
    token = b"%040x" % rng.getrandbits(160)
    kind = rng.choice(["text"] * 6 + ["empty", "link"] * 2 + ["binary", "small binary", "submodule"])
    if kind == "submodule":
        return (SUBMODULE, token), (SUBMODULE, rng.choice([token, token[::-1]]))
    if kind == "link":
        target = (token + b"/") * 6
        return (LINK, target + b"1"), (LINK, target + rng.choice([b"1", b"2", b"2"]))

    old = {"text": b"".join(b"%s %d\n" % (token, i) for i in range(12)), "empty": b"",
           "binary": b"\0" + rng.randbytes(900), "small binary": b"\0" + token}[kind]
    new = rng.choice([old, old + b"draft\n" * (kind == "text") + b"end", b"top\n" + old, b""])
    return (rng.choice([PLAIN, TOOL]), old), (rng.choice([PLAIN, TOOL]), new)


def random_trees(rng):
    before, after = {}, {}
    for _ in range(rng.randrange(1, 9)):
        free = [path for path in PATHS if path not in before and path not in after]
        if len(free) < 2:
            break
        here, there = rng.sample(free, 2)
        old, new = rng.choice([(here, here), (here, there), (here, there), (here, None), (None, here)])
        if not any(path and has_clash([*tree, path]) for tree, path in [(before, old), (after, new)]):
            for tree, path, entry in zip((before, after), (old, new), random_file(rng)):
                tree.update({path: entry} if path else {})
    return before, after


def check_at_random(folder, rng):
    before, after = random_trees(rng)
    commit = Commit(folder, before, after, rng.choice(PREFIXES), rng.choice([1, 3]), rng.random() < 0.7)
    for _ in range(3):
        picks, middle, can_undo = [], dict(before.items() & after.items()), True
        for old, new in commit.changes():
            was, now = before.get(old), commit.edited.get(new)
            words, path, entry = pick_at_random(rng, old, new, was, now)
            picks.append(words)
            middle.update({path: entry} if entry else {})

            # The diff doesn't say that a file which only moves is a link (see README.md's limits).
            if path != old and was == now and was[0] == LINK:
                can_undo &= not any(inner.startswith(new + "/") for inner in before)
        if has_clash(middle):
            assert b"to exist at once" in divide(folder, picks, codes=(1,))
        else:
            context = rng.choice(["same", "same", 0, 1, 5])
            for names in "usual", "plain":
                commit.check(picks, middle, context, can_undo, names)


def check_many_files(folder, count=50_000):
    """Every other file of a large commit is picked, and then one that clashes with the first."""
    kinds = [
        "diff --git a/d/N/f b/e/N/g\nrename from d/N/f\nrename to e/N/g\n",
        "diff --git a/d/N b/d/N\nold mode 100644\nnew mode 100755\n",
        "diff --git a/d/N b/d/N\nnew file mode 100644\nindex 0000000..e69de29\n",
        "diff --git a/d/N b/d/N\n--- a/d/N\n+++ b/d/N\n@@ -1 +1,2 @@\n a\n+b\n",
        "diff --git a/d/N b/d/N\nindex daa8f61..304e028 100644\nGIT binary patch\n"
        "literal 3\nKcmZQbN&)}@DFDR)\n\nliteral 2\nJcmZQb1ONbI0Ac_D\n\n",
    ]
    patches = [kinds[i % len(kinds)].replace("/N", f"/{i}") for i in range(count)]
    inner = kinds[2].replace("/N", "/0/f/inner")
    (folder / "given.patch").write_text("".join(patches) + inner)
    for names in "usual", "plain":
        divide(folder, ["", "all"] * (count // 2), names=names)
        assert (folder / "chosen.patch").read_text() == "".join(patches[1::2])
        assert (folder / "remainder.patch").read_text() == "".join(patches[::2]) + inner

    said = divide(folder, ["", "all"] * (count // 2) + ["all"], codes=(1,))
    assert b"both d/0/f and d/0/f/inner to exist" in said, said


def main(folder):
    for names in ("old.sh", "new.sh"), ("a b", "my café"), ("my café", "a b"):
        for prefixes in ("a/", "b/"), ("", ""), ("x/old/", "y/new/"):
            check_every_pick(folder, *names, prefixes)
    check_whole_changes(folder)
    check_name_that_ends_in_space(folder)
    for path in AWKWARD_PATHS:
        check_plain_name(folder, path, ("a/", "b/"))
    for path in '"é"', " é", 'é "é"':
        check_plain_name(folder, path, ("", ""))
    check_many_files(folder)
    for seed in seeds(100):
        check_at_random(folder, random.Random(seed))


run_script(main)
