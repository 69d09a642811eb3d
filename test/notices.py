#!/usr/bin/env python3
"""Checks that a change which diff or git may only mention is in a part, or else is refused."""

import itertools
import os
import re
from pathlib import Path

from support.running import divide, run, run_script
from support.trees import PLAIN, SUBMODULE, commit_tree, write_tree


def check_nothing_is_lost(folder, given, name):
    """A diff changes `name`. That's in a part, or else the error has a line about it, and advice."""
    (folder / "given.patch").write_bytes(given)
    (folder / "remainder.patch").unlink(missing_ok=True)
    said = divide(folder, [], codes=(0, 1))
    if (folder / "remainder.patch").exists():
        assert name in (folder / "remainder.patch").read_bytes(), given
    else:
        line = given.splitlines()[int(re.search(rb"line (\d+):", said)[1]) - 1]
        assert name in line and b"git diff" in said, (given, said)


def check_kinds_of_file(folder):
    """diff compares each kind of file with each other."""
    kinds = [Path.touch, Path.mkdir, os.mkfifo,
             lambda path: path.write_bytes(b"a\n"), lambda path: path.write_bytes(b"\0"),
             lambda path: path.symlink_to("1"), lambda path: path.symlink_to("2")]
    for pair in itertools.permutations(kinds, 2):
        for side, make in zip("ab", pair):
            write_tree(folder / side, {"f": (PLAIN, side.encode())})
            make(folder / side / "my thing")
        given = run(folder, "diff", "-ruN", "--no-dereference", "a", "b", codes=(1,))
        check_nothing_is_lost(folder, given, b"my thing")


def check_submodules(folder):
    """A submodule moves in each way, and git shows that in each way, alone or beside a file."""
    repo, sub = folder / "repo", folder / "repo" / "my sub"
    run(repo, "git", "init", "-q", sub)
    root = commit_tree(sub, {"x": (PLAIN, b"0\n")}, b"Root")
    left, right = (commit_tree(sub, {"x": (PLAIN, word)}, word, root) for word in (b"1\n", b"2\n"))
    moves = [(root, left), (left, root), (left, right), (None, left), (left, None), (root, b"1" * 40)]
    for move, has_file in itertools.product(moves, [False, True]):
        old, new = ({**({"my sub": (SUBMODULE, at)} if at else {}), "f": (PLAIN, text * has_file)}
                    for at, text in zip(move, (b"a\n", b"b\n")))
        first = commit_tree(repo, old, b"First")
        second = commit_tree(repo, new, b"Second", first)
        third = commit_tree(repo, {**new, "g": (PLAIN, b"c\n")}, b"Third", second)
        mails = ["format-patch", "--stdout", "--no-signature"]
        later = run(repo, "git", *mails, "-1", third)
        for style, command in itertools.product(["short", "log", "diff"], [["show"], mails, mails + ["-p"]]):
            given = run(repo, "git", *command, f"--submodule={style}", "-1", second)
            check_nothing_is_lost(folder, given + later, b"my sub")

        # The same lines are harmless in a message.
        quote = run(repo, "git", "diff", "--submodule=log", first, second, "--", "my sub")
        quoting = commit_tree(repo, {**new, "g": (PLAIN, b"c\n")}, b"Third\n\n" + quote, second)
        for command in ["show"], mails:
            (folder / "given.patch").write_bytes(run(repo, "git", *command, "-1", quoting))
            divide(folder, ["all"])


def main(folder):
    check_kinds_of_file(folder)
    check_submodules(folder)


run_script(main)
