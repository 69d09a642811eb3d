#!/usr/bin/env python3
"""Divides what `git diff --no-index` writes for two folders, and applies the parts with git."""

import itertools
import random

from support.diffs import Commit, Diff
from support.running import divide, run, run_script, seeds
from support.trees import PLAIN, has_clash, write_tree


def random_tree(rng):
    """There are few contents, so that git finds renames."""
    tree = {}
    for path in rng.sample(["d", "d/x", "d/x/y", "x", "x/é", "old", "new/d"], 3):
        if not has_clash([*tree, path]):
            tree[path] = (PLAIN, b"%d\n" % rng.randrange(3))
    return tree


def check_two_folders(folder, before, after, renames):
    """Each way to pick files from `git diff --no-index` works, or needs a file inside another."""
    write_tree(folder / "old", before)
    write_tree(folder / "new", after)
    command = ["git", "diff", "--no-index", "--binary", renames]
    diff = Diff(folder, run(folder, *command, "old", "new", codes=(0, 1)), before, after, ["git"], strip=2)

    # Each move has a file's old path and its new one. The tree on one side may not have it.
    listing = run(folder, *command, "--name-status", "-z", "old", "new", codes=(0, 1))
    fields = iter(field.partition("/")[2] or field for field in listing.decode().split("\0")[:-1])
    moves = [(None if status == "A" else path,
              None if status == "D" else next(fields) if status.startswith("R") else path)
             for status, path in zip(fields, fields)]
    for flags in itertools.product([False, True], repeat=len(moves)):
        middle = dict(before.items() & after.items())
        for (old, new), is_picked in zip(moves, flags):
            path, tree = (new, after) if is_picked else (old, before)
            middle.update({path: tree[path]} if path else {})
        picks = ["all" * flag for flag in flags]
        if has_clash(middle):
            said = divide(folder, picks, codes=(1,)).decode()
            assert any(f"both {outer} and {inner} to" in said for outer in middle for inner in middle
                       if inner.startswith(outer + "/")), said
        else:
            diff.check(picks, middle)


def check_commit_with_two_folders(folder):
    """A file at the top shows that this is a commit, where old/d and new/d/x can both exist."""
    before = {"f": (PLAIN, b"a\n"), "old/d": (PLAIN, b"d\n"), "old/x": (PLAIN, b"x\n")}
    after = {"f": (PLAIN, b"b\n"), "new/d/x": before["old/x"]}
    commit = Commit(folder, before, after)
    assert "git" in commit.tools
    commit.check(["", "rename", ""], {"f": before["f"], "old/d": before["old/d"], "new/d/x": before["old/x"]})


def main(folder):
    check_commit_with_two_folders(folder)
    flat, nested = {"d": (PLAIN, b"d\n"), "x": (PLAIN, b"x\n")}, {"d/x": (PLAIN, b"x\n")}
    check_two_folders(folder, flat, nested, "-M")
    check_two_folders(folder, nested, flat, "-M")
    for seed in seeds(60):
        rng = random.Random(seed)
        check_two_folders(folder, random_tree(rng), random_tree(rng), rng.choice(["-M", "-M", "--no-renames"]))


run_script(main)
