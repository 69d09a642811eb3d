#!/usr/bin/env python3
"""Divides commits that have renames, modes and whole changes, and applies the parts with git and
GNU patch."""

import itertools
import random

from support.diffs import Commit
from support.running import divide, run_script, seeds
from support.trees import LINK, PLAIN, SUBMODULE, TOOL, has_clash, pick_at_random

PATHS = ["f", "a b", "my café", 'say "x"\t\\', "d", "d/x", "d/x/y z", "b/f", "a b/é", "end "]
PREFIXES = [("a/", "b/"), ("a/", "b/"), ("", ""), ("before/", "w/"), ("x/old/", "my é/new/")]


def check_every_pick(folder, old, new, prefixes):
    def state(is_renamed, is_tool, has_two, has_eighteen):
        words = {2: "two" * has_two, 18: "eighteen" * has_eighteen}
        text = "".join(f"{words.get(i) or i}\n" for i in range(1, 21))
        return {new if is_renamed else old: (TOOL if is_tool else PLAIN, text.encode())}

    commit = Commit(folder, state(0, 0, 0, 0), state(1, 1, 1, 1), prefixes)
    assert commit.tools == ["cached", "git", "patch"]
    for flags in itertools.product([0, 1], repeat=4):
        commit.check([" ".join(itertools.compress(["rename", "mode", "0", "1"], flags))], state(*flags))


def check_whole_changes(folder):
    before = {"cur": (LINK, b"v1"), "lib": (SUBMODULE, b"1" * 40), "p.png": (PLAIN, b"\0a")}
    after = {"cur": (LINK, b"v2"), "lib": (SUBMODULE, b"2" * 40), "p.png": (PLAIN, b"\0bb"),
             "pkg/empty": (PLAIN, b"")}
    commit = Commit(folder, before, after)
    assert commit.tools == ["cached"]
    for flags in itertools.product([0, 1], repeat=4):
        picked = dict(itertools.compress(after.items(), flags))
        commit.check(["all" * flag for flag in flags], {**before, **picked})


def random_file(rng):
    """Returns two versions of a file, alike enough that git sees a rename in them."""
    token = b"%040x" % rng.getrandbits(160)
    kind = rng.choice(["text"] * 6 + ["empty", "link"] * 2 + ["binary", "small binary", "submodule"])
    if kind == "submodule":
        return (SUBMODULE, token), (SUBMODULE, rng.choice([token, token[::-1]]))
    if kind == "link":
        target = (token + b"/") * 6
        return (LINK, target + b"1"), (LINK, target + rng.choice([b"1", b"2", b"2"]))

    old = {"text": b"".join(b"%s %d\n" % (token, i) for i in range(12)), "empty": b"",
           "binary": b"\0" + rng.randbytes(900), "small binary": b"\0" + token}[kind]
    new = rng.choice([old, old + b"draft\n" * (kind == "text") + b"end", b"top\n" + old, b""])
    return (rng.choice([PLAIN, TOOL]), old), (rng.choice([PLAIN, TOOL]), new)


def random_trees(rng):
    before, after = {}, {}
    for _ in range(rng.randrange(1, 9)):
        free = [path for path in PATHS if path not in before and path not in after]
        if len(free) < 2:
            break
        here, there = rng.sample(free, 2)
        old, new = rng.choice([(here, here), (here, there), (here, there), (here, None), (None, here)])
        if not any(path and has_clash([*tree, path]) for tree, path in [(before, old), (after, new)]):
            for tree, path, entry in zip((before, after), (old, new), random_file(rng)):
                tree.update({path: entry} if path else {})
    return before, after


def check_at_random(folder, rng):
    before, after = random_trees(rng)
    commit = Commit(folder, before, after, rng.choice(PREFIXES), rng.choice([1, 3]), rng.random() < 0.7)
    for _ in range(3):
        picks, middle, can_undo = [], dict(before.items() & after.items()), True
        for old, new in commit.changes():
            was, now = before.get(old), commit.edited.get(new)
            words, path, entry = pick_at_random(rng, old, new, was, now)
            picks.append(words)
            middle.update({path: entry} if entry else {})

            # The diff doesn't say that a file which only moves is a link (see README.md's limits).
            if path != old and was == now and was[0] == LINK:
                can_undo &= not any(inner.startswith(new + "/") for inner in before)
        if has_clash(middle):
            assert b"to exist at once" in divide(folder, picks, codes=(1,))
        else:
            context = rng.choice(["same", "same", 0, 1, 5])
            for names in "usual", "plain":
                commit.check(picks, middle, context, can_undo, names)


def main(folder):
    for names in ("old.sh", "new.sh"), ("a b", "my café"), ("my café", "a b"):
        for prefixes in ("a/", "b/"), ("", ""), ("x/old/", "y/new/"):
            check_every_pick(folder, *names, prefixes)
    check_whole_changes(folder)
    for seed in seeds(100):
        check_at_random(folder, random.Random(seed))


run_script(main)
