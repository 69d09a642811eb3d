#!/usr/bin/env python3
"""Edits and divides the lines of patches that git and diff wrote, and applies the parts with git and
GNU patch."""

import itertools
import random
import re
import shutil

from support.diffs import Diff
from support.running import divide, divide_at_random, read_parts, run, run_script, seeds
from support.trees import PLAIN, TOOL, commit_tree, store, write_tree

NAMES = ["plain", "with space", "café", "folder/inner", "tool.sh"]
STYLES = ["mail", "for -p0", "without tabs", "with CR LF"]  # Besides "git" and "diff".
DRAFTS = [b"draft\n", b"draft\r\n", b"-- draft\n"]  # The driver edits "draft" to "a".

# Each of these lines starts as some line of a diff does.
MESSAGE = b"""Mend it

Binary files are now skipped.
Only in the tests, though.
index the new file mode too:
- one
+ two
--- three
@@
 rename from here
\\ on
"""


def random_files(rng):
    def lines(count, *extra):
        choices = [b"a\n", b"b\n", b"\n", b"-- c\n", b"\xff\r\n", *extra]
        return [rng.choice(choices + [b"%d\n" % rng.randrange(99)] * 9) for _ in range(count)]

    before, after = {}, {}
    for name in NAMES:
        old = lines(rng.choice([1, 3, 10, 40]))
        new = list(old)
        for _ in range(rng.randrange(6)):
            at = rng.randrange(len(new) + 1)
            new[at:at + rng.randrange(4)] = lines(rng.randrange(4), *DRAFTS)
        for tree, contents in (before, b"".join(old)), (after, b"".join(new)):
            contents = contents[:-1] if rng.random() < 0.3 else contents
            if contents and rng.random() < 0.85:
                tree[name] = contents
    return before, after


def large_files():
    """One file has 10,000 hunks, and the other has a single hunk of 200,000 lines."""
    def text(count, line):
        return b"".join(line(i) for i in range(count))

    before = {"plain": text(100_000, lambda i: b"line %d\n" % i),
              "tool.sh": text(100_000, lambda i: b"old %d\n" % i)}
    after = {"plain": text(100_000, lambda i: (b"line %d\n" if i % 10 else b"other %d\n") % i),
             "tool.sh": text(100_000, lambda i: b"new %d\n" % i)}
    return before, after


def with_modes(files, style):
    """Only git's diffs can say that a new file is executable."""
    has_modes = style in ("git", "mail")
    return {name: (TOOL if has_modes and name.endswith(".sh") else PLAIN, contents)
            for name, contents in files.items()}


def make_diff(folder, before, after, context, style):
    """Returns a diff of two trees, as it might reach a user."""
    repo, options = folder / "repo", ["--no-renames", f"-U{context}"]
    if style == "mail":
        second = commit_tree(repo, after, MESSAGE, commit_tree(repo, before, MESSAGE))
        return run(repo, "git", "format-patch", "-1", "--stdout", "-B", *options, second) if before != after else b""
    if style == "git":
        return run(repo, "git", "diff", *options, store(repo, before), store(repo, after))

    old, new = ("work.orig", "work") if style == "for -p0" else ("a", "b")
    write_tree(folder / old, before)
    write_tree(folder / new, after)
    given = run(folder, "diff", "-rN", f"-U{context}", old, new, codes=(0, 1))
    shutil.rmtree(folder / old)  # Under -p0, a tool would otherwise find the old files too.
    if style == "without tabs":
        return given.replace(b"\t", b"  ")
    if style == "with CR LF":
        return given.replace(b"\n", b"\r\n")
    return given


def check(folder, seed, old_files, new_files, context, wanted, style, names="usual"):
    before, after = with_modes(old_files, style), with_modes(new_files, style)
    place = {"strip": 0, "top": folder} if style == "for -p0" else {}
    diff = Diff(folder, make_diff(folder, before, after, context, style), before, after, context=context, **place)
    divide_at_random(folder, seed, context, wanted, names)
    parts = b"".join(read_parts(folder))
    assert names != "plain" or b"\\303" not in parts

    # Looking a line early, git takes "x\n" to match a last line "x". So it misapplies a bare
    # removal of such a line, in its own patches too. With -U0, there may be no context to give it.
    if context == 0 and re.search(rb"\+[1-9]\d*,0 @@\n(-.*\n)+\\", parts):
        diff.tools = ["patch"]
    if style == "with CR LF":  # Only GNU patch takes the CRs off again.
        diff.tools = ["patch without CRs"]
    diff.check_parts(context=wanted)


def check_alike_lines(folder):
    """With no context, a tool could take a line for its neighbor. This tries every pick from every
    change between some short files, each as a file of one diff."""
    texts = [b"".join(lines) for count in (1, 2, 3) for lines in itertools.product([b"a\n", b"}\n"], repeat=count)]
    texts += [text[:-1] for text in texts] + [b"a\n}\nb\n"]
    pairs = list(itertools.permutations(texts, 2))
    for side, name in enumerate("ab"):
        write_tree(folder / name, {f"{i:04}": (PLAIN, pair[side]) for i, pair in enumerate(pairs)})
    patches = run(folder, "git", "diff", "--no-index", "a", "b", codes=(1,)).split(b"diff --git ")[1:]

    given, picks, before, after = [], [], {}, {}
    for (old, new), patch in zip(pairs, patches, strict=True):
        hunk = patch[patch.index(b"@@"):]
        lines = [line for line in hunk.splitlines()[1:] if not line.startswith(b"\\")]
        changed = [f"0.{at}" for at, line in enumerate(lines) if not line.startswith(b" ")]
        for flags in itertools.product([0, 1], repeat=len(changed)):
            name = str(len(picks))
            given.append(f"--- a/{name}\n+++ b/{name}\n".encode() + hunk)
            picks.append(" ".join(itertools.compress(changed, flags)))
            before[name], after[name] = (PLAIN, old), (PLAIN, new)
    diff = Diff(folder, b"".join(given), before, after)

    # The amount of context mustn't change what the chosen patch does.
    divide(folder, picks)
    diff.start_over("git")
    diff.check(picks, diff.apply("git", "chosen"), context=0)


def main(folder):
    for seed in seeds(100):
        rng = random.Random(seed)
        files, context = random_files(rng), rng.choice([0, 1, 3, 3, 5])
        for wanted in "same", rng.choice([0, 1, 2, 4, 10]):
            check(folder, seed, *files, context, wanted, "git" if seed % 3 else "diff")
        check(folder, seed, *files, context, "same", STYLES[seed % len(STYLES)])
        check(folder, seed, *files, context, wanted, rng.choice(["git", "diff", *STYLES]), "plain")
    check(folder, 0, *large_files(), 3, "same", "git")
    check_alike_lines(folder)

    # git's -B only marks a file as rewritten if it has some hundreds of bytes.
    check(folder, 0, {"plain": b"a\n" * 300}, {"plain": b"b\n" * 300}, 3, "same", "mail")


run_script(main)
