#!/usr/bin/env python3
"""Divides kinds of diff that the other two scripts seldom or never make, and applies the parts with
the tools that get the diff itself right."""

import itertools
import os
import random
import re
from pathlib import Path

from support.diffs import Commit, Diff
from support.running import divide, run, run_script, seeds
from support.trees import LINK, PLAIN, SUBMODULE, TOOL, commit_tree, has_clash, pick_at_random, store, write_tree


def random_tree(rng):
    """There are few contents, so that git finds renames."""
    tree = {}
    for path in rng.sample(["d", "d/x", "d/x/y", "x", "x/é", "old", "new/d"], 3):
        if not has_clash([*tree, path]):
            tree[path] = (PLAIN, b"%d\n" % rng.randrange(3))
    return tree


def check_two_folders(folder, before, after, renames):
    """Each way to pick files from `git diff --no-index` works, or needs a file inside another."""
    write_tree(folder / "old", before)
    write_tree(folder / "new", after)
    command = ["git", "diff", "--no-index", "--binary", renames]
    diff = Diff(folder, run(folder, *command, "old", "new", codes=(0, 1)), before, after, ["git"], strip=2)

    # Each move has a file's old path and its new one. The tree on one side may not have it.
    listing = run(folder, *command, "--name-status", "-z", "old", "new", codes=(0, 1))
    fields = iter(field.partition("/")[2] or field for field in listing.decode().split("\0")[:-1])
    moves = [(None if status == "A" else path,
              None if status == "D" else next(fields) if status.startswith("R") else path)
             for status, path in zip(fields, fields)]
    for flags in itertools.product([False, True], repeat=len(moves)):
        middle = dict(before.items() & after.items())
        for (old, new), is_picked in zip(moves, flags):
            path, tree = (new, after) if is_picked else (old, before)
            middle.update({path: tree[path]} if path else {})
        picks = ["all" * flag for flag in flags]
        if has_clash(middle):
            said = divide(folder, picks, codes=(1,)).decode()
            assert any(f"both {outer} and {inner} to" in said for outer in middle for inner in middle
                       if inner.startswith(outer + "/")), said
        else:
            diff.check(picks, middle)


def check_commit_with_two_folders(folder):
    """A file at the top shows that this is a commit, where old/d and new/d/x can both exist."""
    before = {"f": (PLAIN, b"a\n"), "old/d": (PLAIN, b"d\n"), "old/x": (PLAIN, b"x\n")}
    after = {"f": (PLAIN, b"b\n"), "new/d/x": before["old/x"]}
    commit = Commit(folder, before, after)
    assert "git" in commit.tools
    commit.check(["", "rename", ""], {"f": before["f"], "old/d": before["old/d"], "new/d/x": before["old/x"]})


def check_alike_lines(folder):
    """With no context, a tool could take a line for its neighbor. This tries every pick from every
    change between some short files, each as a file of one diff."""
    texts = [b"".join(lines) for count in (1, 2, 3) for lines in itertools.product([b"a\n", b"}\n"], repeat=count)]
    texts += [text[:-1] for text in texts] + [b"a\n}\nb\n"]
    pairs = list(itertools.permutations(texts, 2))
    for side, name in enumerate("ab"):
        write_tree(folder / name, {f"{i:04}": (PLAIN, pair[side]) for i, pair in enumerate(pairs)})
    patches = run(folder, "git", "diff", "--no-index", "a", "b", codes=(1,)).split(b"diff --git ")[1:]

    given, picks, before, after = [], [], {}, {}
    for (old, new), patch in zip(pairs, patches, strict=True):
        hunk = patch[patch.index(b"@@"):]
        lines = [line for line in hunk.splitlines()[1:] if not line.startswith(b"\\")]
        changed = [f"0.{at}" for at, line in enumerate(lines) if not line.startswith(b" ")]
        for flags in itertools.product([0, 1], repeat=len(changed)):
            name = str(len(picks))
            given.append(f"--- a/{name}\n+++ b/{name}\n".encode() + hunk)
            picks.append(" ".join(itertools.compress(changed, flags)))
            before[name], after[name] = (PLAIN, old), (PLAIN, new)
    diff = Diff(folder, b"".join(given), before, after)

    # The amount of context mustn't change what the chosen patch does.
    divide(folder, picks)
    diff.start_over("git")
    diff.check(picks, diff.apply("git", "chosen"), context=0)


def mixed_diff(folder, sections):
    """Each section is a kind of diff, and the trees before and after it."""
    given, before, after = b"", {}, {}
    for kind, old, new in sections:
        if kind == "git":
            trees = [store(folder / "repo", tree) for tree in (old, new)]
            given += run(folder / "repo", "git", "diff", "-M", *trees)
        else:
            write_tree(folder / "a", old)
            write_tree(folder / "b", new)
            given += run(folder, "diff", "-ruN", "a", "b", codes=(1,))
        before.update(old)
        after.update(new)
    return Diff(folder, given, before, after)


def check_header_before_plain_diff(folder):
    """The chosen patch has f's mode or rename, with no hunks, and then a diff that isn't git's."""
    nine = b"".join(b"%d\n" % i for i in range(1, 10))
    g = ("plain", {"g": (PLAIN, b"c\n")}, {"g": (PLAIN, b"d\n")})
    for pick, old, middle, new in [
        ("mode", {"f": (PLAIN, b"a\n")}, {"f": (TOOL, b"a\n")}, {"f": (TOOL, b"b\n")}),
        ("rename", {"f": (PLAIN, nine)}, {"h": (PLAIN, nine)}, {"h": (PLAIN, nine + b"10\n")}),
    ]:
        mixed_diff(folder, [("git", old, new), g]).check([pick, "all"], {**middle, **g[2]})


def random_section(rng, number):
    """Returns a kind of diff, and one file's old and new path, and its old and new entry."""
    old, new = (rng.choice(["", "d/", "my ", "é"]) + f"{side}{number}" for side in "fh")
    text = b"".join(b"%d of %d\n" % (i, number) for i in range(9))
    plain, longer = (PLAIN, text), (PLAIN, text + b"end")
    changes = [(plain, longer), (None, plain), (plain, None)]
    if rng.random() < 0.5:
        return "plain", old, old, *rng.choice(changes)

    was, now = rng.choice(changes + [(plain, (TOOL, longer[1]))] * 4 + [
        (plain, (TOOL, text)), (None, (TOOL, b"")), ((PLAIN, b""), None), ((LINK, b"1"), (LINK, b"2"))])
    return "git", old, new if was == plain and now and rng.random() < 0.5 else old, was, now


def check_mixed_diff(folder, rng):
    """Whatever kinds of diff follow each other, each file gets just what was picked for it."""
    files = [random_section(rng, number) for number in range(4)]
    diff = mixed_diff(folder, [
        (kind, {old: was} if was else {}, {new: now} if now else {}) for kind, old, new, was, now in files])
    diff.drop_tools_that_get_it_wrong()
    for names in "usual", "plain":
        picks, paths, entries = zip(*(pick_at_random(rng, *file[1:]) for file in files))
        middle = {path: entry for path, entry in zip(paths, entries) if entry}
        diff.check(picks, middle, names=names)


def check_nothing_is_lost(folder, given, name):
    """A diff changes `name`. That's in a part, or else the error has a line about it, and advice."""
    (folder / "given.patch").write_bytes(given)
    (folder / "remainder.patch").unlink(missing_ok=True)
    said = divide(folder, [], codes=(0, 1))
    if (folder / "remainder.patch").exists():
        assert name in (folder / "remainder.patch").read_bytes(), given
    else:
        line = given.splitlines()[int(re.search(rb"line (\d+):", said)[1]) - 1]
        assert name in line and b"git diff" in said, (given, said)


def check_kinds_of_file(folder):
    """diff compares each kind of file with each other."""
    kinds = [Path.touch, Path.mkdir, os.mkfifo,
             lambda path: path.write_bytes(b"a\n"), lambda path: path.write_bytes(b"\0"),
             lambda path: path.symlink_to("1"), lambda path: path.symlink_to("2")]
    for pair in itertools.permutations(kinds, 2):
        for side, make in zip("ab", pair):
            write_tree(folder / side, {"f": (PLAIN, side.encode())})
            make(folder / side / "my thing")
        given = run(folder, "diff", "-ruN", "--no-dereference", "a", "b", codes=(1,))
        check_nothing_is_lost(folder, given, b"my thing")


def check_submodules(folder):
    """A submodule moves in each way, and git shows that in each way, alone or beside a file."""
    repo, sub = folder / "repo", folder / "repo" / "my sub"
    run(repo, "git", "init", "-q", sub)
    root = commit_tree(sub, {"x": (PLAIN, b"0\n")}, b"Root")
    left, right = (commit_tree(sub, {"x": (PLAIN, word)}, word, root) for word in (b"1\n", b"2\n"))
    moves = [(root, left), (left, root), (left, right), (None, left), (left, None), (root, b"1" * 40)]
    for move, has_file in itertools.product(moves, [False, True]):
        old, new = ({**({"my sub": (SUBMODULE, at)} if at else {}), "f": (PLAIN, text * has_file)}
                    for at, text in zip(move, (b"a\n", b"b\n")))
        first = commit_tree(repo, old, b"First")
        second = commit_tree(repo, new, b"Second", first)
        third = commit_tree(repo, {**new, "g": (PLAIN, b"c\n")}, b"Third", second)
        mails = ["format-patch", "--stdout", "--no-signature"]
        later = run(repo, "git", *mails, "-1", third)
        for style, command in itertools.product(["short", "log", "diff"], [["show"], mails, mails + ["-p"]]):
            given = run(repo, "git", *command, f"--submodule={style}", "-1", second)
            check_nothing_is_lost(folder, given + later, b"my sub")

        # The same lines are harmless in a message.
        quote = run(repo, "git", "diff", "--submodule=log", first, second, "--", "my sub")
        quoting = commit_tree(repo, {**new, "g": (PLAIN, b"c\n")}, b"Third\n\n" + quote, second)
        for command in ["show"], mails:
            (folder / "given.patch").write_bytes(run(repo, "git", *command, "-1", quoting))
            divide(folder, ["all"])


def check_spellings(folder, paths, prefixes, quotes):
    """Either path or either prefix may need quotes, and any change may be left by itself."""
    old, new = paths
    text, data = (b"".join(b"%s%d\n" % (start, i) for i in range(40)) for start in (b"", b"\0"))

    def state(is_renamed, is_tool, is_longer):
        return {f"{new if is_renamed else old}.{name}": (TOOL if is_tool else PLAIN, contents + b"end\n" * is_longer)
                for name, contents in [("bin", data), ("txt", text)]}

    commit = Commit(folder, state(0, 0, 0), state(1, 1, 1), prefixes, quotes=quotes)
    assert "git" in commit.tools
    commit.tools = ["git"]  # GNU patch can't take the binary file, and this saves trying the index.
    for flags in itertools.product([0, 1], repeat=3):
        commit.check([" ".join(itertools.compress(["rename", "mode", "contents"], flags))] * 2, state(*flags))


def main(folder):
    check_commit_with_two_folders(folder)
    check_alike_lines(folder)
    check_header_before_plain_diff(folder)
    check_kinds_of_file(folder)
    check_submodules(folder)
    for paths, prefixes, quotes in itertools.product(
            [("f", "g"), ("f", "é"), ("é", "f"), ("é", "ü")],
            [("a/", "b/"), ("é/", "b/"), ("a/", "é/")], [False, True]):
        check_spellings(folder, paths, prefixes, quotes)
    flat, nested = {"d": (PLAIN, b"d\n"), "x": (PLAIN, b"x\n")}, {"d/x": (PLAIN, b"x\n")}
    check_two_folders(folder, flat, nested, "-M")
    check_two_folders(folder, nested, flat, "-M")
    for seed in seeds(60):
        rng = random.Random(seed)
        check_two_folders(folder, random_tree(rng), random_tree(rng), rng.choice(["-M", "-M", "--no-renames"]))
        check_mixed_diff(folder, random.Random(seed))


run_script(main)
