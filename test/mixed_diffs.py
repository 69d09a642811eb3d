#!/usr/bin/env python3
"""Divides texts that mix git's diffs with plain ones, and applies the parts with git and GNU patch."""

import random

from support.diffs import Diff
from support.running import run, run_script, seeds
from support.trees import LINK, PLAIN, TOOL, pick_at_random, store, write_tree


def mixed_diff(folder, sections):
    """Each section is a kind of diff, and the trees before and after it."""
    given, before, after = b"", {}, {}
    for kind, old, new in sections:
        if kind == "git":
            trees = [store(folder / "repo", tree) for tree in (old, new)]
            given += run(folder / "repo", "git", "diff", "-M", *trees)
        else:
            write_tree(folder / "a", old)
            write_tree(folder / "b", new)
            given += run(folder, "diff", "-ruN", "a", "b", codes=(1,))
        before.update(old)
        after.update(new)
    return Diff(folder, given, before, after)


def check_header_before_plain_diff(folder):
    """The chosen patch has f's mode or rename, with no hunks, and then a diff that isn't git's."""
    nine = b"".join(b"%d\n" % i for i in range(1, 10))
    g = ("plain", {"g": (PLAIN, b"c\n")}, {"g": (PLAIN, b"d\n")})
    for pick, old, middle, new in [
        ("mode", {"f": (PLAIN, b"a\n")}, {"f": (TOOL, b"a\n")}, {"f": (TOOL, b"b\n")}),
        ("rename", {"f": (PLAIN, nine)}, {"h": (PLAIN, nine)}, {"h": (PLAIN, nine + b"10\n")}),
    ]:
        mixed_diff(folder, [("git", old, new), g]).check([pick, "all"], {**middle, **g[2]})


def random_section(rng, number):
    """Returns a kind of diff, and one file's old and new path, and its old and new entry."""
    old, new = (rng.choice(["", "d/", "my ", "é"]) + f"{side}{number}" for side in "fh")
    text = b"".join(b"%d of %d\n" % (i, number) for i in range(9))
    plain, longer = (PLAIN, text), (PLAIN, text + b"end")
    changes = [(plain, longer), (None, plain), (plain, None)]
    if rng.random() < 0.5:
        return "plain", old, old, *rng.choice(changes)

    was, now = rng.choice(changes + [(plain, (TOOL, longer[1]))] * 4 + [
        (plain, (TOOL, text)), (None, (TOOL, b"")), ((PLAIN, b""), None), ((LINK, b"1"), (LINK, b"2"))])
    return "git", old, new if was == plain and now and rng.random() < 0.5 else old, was, now


def check_mixed_diff(folder, rng):
    """Whatever kinds of diff follow each other, each file gets just what was picked for it."""
    files = [random_section(rng, number) for number in range(4)]
    diff = mixed_diff(folder, [
        (kind, {old: was} if was else {}, {new: now} if now else {}) for kind, old, new, was, now in files])
    diff.drop_tools_that_get_it_wrong()
    for names in "usual", "plain":
        picks, paths, entries = zip(*(pick_at_random(rng, *file[1:]) for file in files))
        middle = {path: entry for path, entry in zip(paths, entries) if entry}
        diff.check(picks, middle, names=names)


def main(folder):
    check_header_before_plain_diff(folder)
    for seed in seeds(60):
        check_mixed_diff(folder, random.Random(seed))


run_script(main)
