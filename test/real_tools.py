#!/usr/bin/env python3
"""Edits and divides patches that git and diff wrote, and applies the parts with git and GNU patch."""

import random
import re
import shutil

from support.diffs import Diff
from support.running import divide_at_random, read_parts, run, run_script, seeds
from support.trees import PLAIN, TOOL, commit_tree, store, write_tree

NAMES = ["plain", "with space", "café", "folder/inner", "tool.sh"]
STYLES = ["mail", "for -p0", "without tabs", "with CR LF"]  # Besides "git" and "diff".
DRAFTS = [b"draft\n", b"draft\r\n", b"-- draft\n"]  # The driver edits "draft" to "a".

# Each of these lines starts as some line of a diff does.
MESSAGE = b"""Mend it

Binary files are now skipped.
Only in the tests, though.
index the new file mode too:
- one
+ two
--- three
@@
 rename from here
\\ on
"""


def random_files(rng):
    def lines(count, *extra):
        choices = [b"a\n", b"b\n", b"\n", b"-- c\n", b"\xff\r\n", *extra]
        return [rng.choice(choices + [b"%d\n" % rng.randrange(99)] * 9) for _ in range(count)]

    before, after = {}, {}
    for name in NAMES:
        old = lines(rng.choice([1, 3, 10, 40]))
        new = list(old)
        for _ in range(rng.randrange(6)):
            at = rng.randrange(len(new) + 1)
            new[at:at + rng.randrange(4)] = lines(rng.randrange(4), *DRAFTS)
        for tree, contents in (before, b"".join(old)), (after, b"".join(new)):
            contents = contents[:-1] if rng.random() < 0.3 else contents
            if contents and rng.random() < 0.85:
                tree[name] = contents
    return before, after


def large_files():
    """One file has 10,000 hunks, and the other has a single hunk of 200,000 lines."""
    def text(count, line):
        return b"".join(line(i) for i in range(count))

    before = {"plain": text(100_000, lambda i: b"line %d\n" % i),
              "tool.sh": text(100_000, lambda i: b"old %d\n" % i)}
    after = {"plain": text(100_000, lambda i: (b"line %d\n" if i % 10 else b"other %d\n") % i),
             "tool.sh": text(100_000, lambda i: b"new %d\n" % i)}
    return before, after


def with_modes(files, style):
    """Only git's diffs can say that a new file is executable."""
    has_modes = style in ("git", "mail")
    return {name: (TOOL if has_modes and name.endswith(".sh") else PLAIN, contents)
            for name, contents in files.items()}


def make_diff(folder, before, after, context, style):
    """Returns a diff of two trees, as it might reach a user."""
    repo, options = folder / "repo", ["--no-renames", f"-U{context}"]
    if style == "mail":
        second = commit_tree(repo, after, MESSAGE, commit_tree(repo, before, MESSAGE))
        return run(repo, "git", "format-patch", "-1", "--stdout", "-B", *options, second) if before != after else b""
    if style == "git":
        return run(repo, "git", "diff", *options, store(repo, before), store(repo, after))

    old, new = ("work.orig", "work") if style == "for -p0" else ("a", "b")
    write_tree(folder / old, before)
    write_tree(folder / new, after)
    given = run(folder, "diff", "-rN", f"-U{context}", old, new, codes=(0, 1))
    shutil.rmtree(folder / old)  # Under -p0, a tool would otherwise find the old files too.
    if style == "without tabs":
        return given.replace(b"\t", b"  ")
    if style == "with CR LF":
        return given.replace(b"\n", b"\r\n")
    return given


def check(folder, seed, old_files, new_files, context, wanted, style, names="usual"):
    before, after = with_modes(old_files, style), with_modes(new_files, style)
    place = {"strip": 0, "top": folder} if style == "for -p0" else {}
    diff = Diff(folder, make_diff(folder, before, after, context, style), before, after, context=context, **place)
    divide_at_random(folder, seed, context, wanted, names)
    parts = b"".join(read_parts(folder))
    assert names != "plain" or b"\\303" not in parts

    # Looking a line early, git takes "x\n" to match a last line "x". So it misapplies a bare
    # removal of such a line, in its own patches too. With -U0, there may be no context to give it.
    if context == 0 and re.search(rb"\+[1-9]\d*,0 @@\n(-.*\n)+\\", parts):
        diff.tools = ["patch"]
    if style == "with CR LF":  # Only GNU patch takes the CRs off again.
        diff.tools = ["patch without CRs"]
    diff.check_parts(context=wanted)


def check_many_files(folder):
    """A diff of 50,000 files is divided, and refused if it then comes back to the first."""
    patches = [b"--- a/%05d\n+++ b/%05d\n@@ -1 +1,2 @@\n a\n+b\n" % (i, i) for i in range(50_000)]
    (folder / "given.patch").write_bytes(b"".join(patches))
    divide_at_random(folder, seed=0, given_context=3)
    chosen, remainder, _ = read_parts(folder)
    assert sorted(re.split(rb"(?=--- )", chosen + remainder)[1:]) == patches

    (folder / "given.patch").write_bytes(b"".join(patches) + patches[0])
    said = divide_at_random(folder, seed=0, given_context=3, codes=(1,))
    assert b"line 250001: this file already has a patch" in said, said


def main(folder):
    for seed in seeds(100):
        rng = random.Random(seed)
        files, context = random_files(rng), rng.choice([0, 1, 3, 3, 5])
        for wanted in "same", rng.choice([0, 1, 2, 4, 10]):
            check(folder, seed, *files, context, wanted, "git" if seed % 3 else "diff")
        check(folder, seed, *files, context, "same", STYLES[seed % len(STYLES)])
        check(folder, seed, *files, context, wanted, rng.choice(["git", "diff", *STYLES]), "plain")
    check(folder, 0, *large_files(), 3, "same", "git")
    check_many_files(folder)

    # git's -B only marks a file as rewritten if it has some hundreds of bytes.
    check(folder, 0, {"plain": b"a\n" * 300}, {"plain": b"b\n" * 300}, 3, "same", "mail")


run_script(main)
