#!/usr/bin/env python3
"""Checks that git and GNU patch read the names in a part, with their quotes or as plain names."""

import itertools

from support.diffs import Commit
from support.running import read_parts, run_script
from support.trees import PLAIN, TOOL

AWKWARD_PATHS = ["é", "my é", "a b", "é ", "é\tx", "é\nx", "é\r", "é\fx", 'é"x', "é\\n",
                 "é /x", 'é "b/é"', 'é "']


def check_name_that_ends_in_space(folder):
    """Only one prefix needs quotes, and GNU patch drops the space from a name that has none."""
    tree = {"end ": (PLAIN, b"a\n")}
    for before, after, prefixes in ({}, tree, ("a/", "é/")), (tree, {}, ("é/", "b/")):
        commit = Commit(folder, before, after, prefixes)
        assert "patch" in commit.tools
        commit.check(["all"], after)


def check_plain_name(folder, path, prefixes):
    """Each kind of header has the name, with hunks and without. Some of them need their quotes."""
    text = b"".join(b"%d\n" % i for i in range(9))
    plain, tool, longer = (PLAIN, text), (TOOL, text), (TOOL, text + b"end\n")
    for before, after, picks, middle in [
        ({path: plain}, {path: longer}, "mode", {path: tool}),
        ({path: plain}, {"ü": longer}, "rename", {"ü": plain}),
        ({"ü": plain}, {path: longer}, "contents", {"ü": (PLAIN, longer[1])}),
        ({"ü": plain}, {path: tool}, "rename", {path: plain}),
        ({}, {path: plain}, "some", {path: (PLAIN, b"0\n")}),
        ({path: (PLAIN, b"")}, {}, "all", {}),
        ({path: (PLAIN, b"\0a")}, {path: (TOOL, b"\0b")}, "mode", {path: (TOOL, b"\0a")}),
    ]:
        Commit(folder, before, after, prefixes).check([picks], middle, names="plain")
        assert not any(b"\\303" in part for part in read_parts(folder))


def check_spellings(folder, paths, prefixes, quotes):
    """Either path or either prefix may need quotes, and any change may be left by itself."""
    old, new = paths
    text, data = (b"".join(b"%s%d\n" % (start, i) for i in range(40)) for start in (b"", b"\0"))

    def state(is_renamed, is_tool, is_longer):
        return {f"{new if is_renamed else old}.{name}": (TOOL if is_tool else PLAIN, contents + b"end\n" * is_longer)
                for name, contents in [("bin", data), ("txt", text)]}

    commit = Commit(folder, state(0, 0, 0), state(1, 1, 1), prefixes, quotes=quotes)
    assert "git" in commit.tools
    commit.tools = ["git"]  # GNU patch can't take the binary file, and this saves trying the index.
    for flags in itertools.product([0, 1], repeat=3):
        commit.check([" ".join(itertools.compress(["rename", "mode", "contents"], flags))] * 2, state(*flags))


def main(folder):
    check_name_that_ends_in_space(folder)
    for path in AWKWARD_PATHS:
        check_plain_name(folder, path, ("a/", "b/"))
    for path in '"é"', " é", 'é "é"':
        check_plain_name(folder, path, ("", ""))
    for paths, prefixes, quotes in itertools.product(
            [("f", "g"), ("f", "é"), ("é", "f"), ("é", "ü")],
            [("a/", "b/"), ("é/", "b/"), ("a/", "é/")], [False, True]):
        check_spellings(folder, paths, prefixes, quotes)


run_script(main)
