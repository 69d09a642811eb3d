#!/usr/bin/env python3
"""Edits and divides patches that git and diff wrote, and applies the parts with git and GNU patch."""

import os
import random
import re
import shutil
import subprocess
import sys
import tempfile
from pathlib import Path

NAMES = ["plain", "with space", "café", "folder/inner", "tool.sh"]
PARTS = ["chosen", "remainder", "undo"]
STYLES = ["mail", "for -p0", "without tabs", "with CR LF"]  # Besides "git" and "diff".
DRAFTS = [b"draft\n", b"draft\r\n", b"-- draft\n"]  # The driver edits "draft" to "a".
ENV = {**os.environ, "GIT_CONFIG_GLOBAL": os.devnull, "GIT_CONFIG_NOSYSTEM": "1", "LC_ALL": "C"}

# Each of these lines starts as some line of a diff does.
MESSAGE = """Mend it

Binary files are now skipped.
Only in the tests, though.
index the new file mode too:
- one
+ two
--- three
@@
 rename from here
\\ on
"""


def run(folder, *command, codes=(0,)):
    done = subprocess.run(command, cwd=folder, env=ENV, stdin=subprocess.DEVNULL,
                          stdout=subprocess.PIPE, stderr=subprocess.STDOUT)
    assert done.returncode in codes, (command, done.stdout)
    return done.stdout


def write_tree(folder, tree):
    folder.mkdir(exist_ok=True)
    for name in NAMES:
        path = folder / name
        path.unlink(missing_ok=True)
        if name in tree:
            path.parent.mkdir(exist_ok=True)
            path.write_bytes(tree[name])
            path.chmod(0o755 if name.endswith(".sh") else 0o644)


def read_tree(folder):
    return {name: (folder / name).read_bytes() for name in NAMES if (folder / name).exists()}


def random_trees(rng):
    def lines(count, *extra):
        choices = [b"a\n", b"b\n", b"\n", b"-- c\n", b"\xff\r\n", *extra]
        return [rng.choice(choices + [b"%d\n" % rng.randrange(99)] * 9) for _ in range(count)]

    before, after = {}, {}
    for name in NAMES:
        old = lines(rng.choice([1, 3, 10, 40]))
        new = list(old)
        for _ in range(rng.randrange(6)):
            at = rng.randrange(len(new) + 1)
            new[at:at + rng.randrange(4)] = lines(rng.randrange(4), *DRAFTS)
        for tree, contents in (before, b"".join(old)), (after, b"".join(new)):
            contents = contents[:-1] if rng.random() < 0.3 else contents
            if contents and rng.random() < 0.85:
                tree[name] = contents
    return before, after


def large_trees():
    """One file has 10,000 hunks, and the other has a single hunk of 200,000 lines."""
    def text(count, line):
        return b"".join(line(i) for i in range(count))

    before = {"plain": text(100_000, lambda i: b"line %d\n" % i),
              "tool.sh": text(100_000, lambda i: b"old %d\n" % i)}
    after = {"plain": text(100_000, lambda i: (b"line %d\n" if i % 10 else b"other %d\n") % i),
             "tool.sh": text(100_000, lambda i: b"new %d\n" % i)}
    return before, after


def make_diff(folder, before, after, context, style):
    """Returns a diff for the files in folder/a, as it might reach a user."""
    work = folder / "a"
    write_tree(work, before)
    run(work, "git", "init", "-q")
    if style == "mail":
        for tree in before, after:
            write_tree(work, tree)
            run(work, "git", "add", "-A")
            run(work, "git", "-c", "user.name=A", "-c", "user.email=a@example.org",
                "commit", "-q", "--allow-empty", "-m", MESSAGE)
        return run(work, "git", "format-patch", "-1", "--stdout", "--no-renames", "-B",
                   f"-U{context}") if before != after else b""

    if style == "git":
        run(work, "git", "add", "-A")
        write_tree(work, after)
        run(work, "git", "add", "--intent-to-add", "--ignore-removal", ".")
        return run(work, "git", "diff", "--no-renames", f"-U{context}")

    old, new = ("a.orig", "a") if style == "for -p0" else ("a", "b")
    write_tree(folder / old, before)
    write_tree(folder / new, after)
    given = run(folder, "diff", "-rN", "-x", ".git", f"-U{context}", old, new, codes=(0, 1))
    if style == "for -p0":
        shutil.rmtree(folder / old)
    if style == "without tabs":
        return given.replace(b"\t", b"  ")
    if style == "with CR LF":
        return given.replace(b"\n", b"\r\n")
    return given


def check(folder, driver, seed, before, after, context, wanted, style, names="usual"):
    folder.mkdir()
    work = folder / "a"
    top, strip = (folder, "-p0") if style == "for -p0" else (work, "-p1")
    given = make_diff(folder, before, after, context, style)
    (folder / "given.patch").write_bytes(given)
    run(folder, driver, str(wanted), names, str(seed), str(context))
    lacks_context = 0 in (context, wanted)
    if names == "plain":
        assert not any(b"\\303" in (folder / f"{part}.patch").read_bytes() for part in PARTS)

    def apply(tool, part):
        path = folder / f"{part}.patch"
        if path.stat().st_size > 0:
            said = run(top, *tool, path)
            # Both tools mention a hunk only if it wasn't exactly where its header said. But git
            # looks a line too early for a bare removal, even in the patches that it wrote itself.
            if "--unidiff-zero" in tool:
                said = re.sub(rb"Hunk #\d+ succeeded at \d+ \(offset 1 line\)", b"", said)
            assert b"Hunk" not in said, said
        return read_tree(work)

    git = ["git", "apply", strip, "-v", "--whitespace=nowarn"] + ["--unidiff-zero"] * lacks_context
    patch = ["patch", strip, "--force", "--fuzz=0", "--binary", "-i"]
    # Looking a line early, git also takes "x\n" to match a last line "x". So it misapplies a bare
    # removal of such a line, in its own patches too. With -U0, there may be no context to give it.
    parts = b"".join((folder / f"{part}.patch").read_bytes() for part in PARTS)
    misleads_git = context == 0 and re.search(rb"\+[1-9]\d*,0 @@\n(-.*\n)+\\", parts)
    tools = [patch] if misleads_git else [git, patch]
    if style == "with CR LF":  # Only GNU patch takes the CRs off again.
        tools = [[word for word in patch if word != "--binary"]]

    edited = {name: contents.replace(b"draft", b"a") for name, contents in after.items()}
    middles = []
    for tool in tools:
        write_tree(work, before)
        middles.append(apply(tool, "chosen"))
        assert apply(tool, "undo") == before, tool
        assert apply(tool, "chosen") == middles[0], tool
        assert apply(tool, "remainder") == edited, tool
        if style in ("git", "mail") and "tool.sh" in after:
            assert os.access(work / "tool.sh", os.X_OK), tool
    shutil.rmtree(folder)


def check_many_files(folder, driver):
    """A diff of 50,000 files is divided, and refused if it then comes back to the first."""
    patches = [b"--- a/%05d\n+++ b/%05d\n@@ -1 +1,2 @@\n a\n+b\n" % (i, i) for i in range(50_000)]
    folder.mkdir()
    (folder / "given.patch").write_bytes(b"".join(patches))
    run(folder, driver, "same", "usual", "0", "3")
    parts = (folder / "chosen.patch").read_bytes() + (folder / "remainder.patch").read_bytes()
    assert sorted(re.split(rb"(?=--- )", parts)[1:]) == patches

    (folder / "given.patch").write_bytes(b"".join(patches) + patches[0])
    said = run(folder, driver, "same", "usual", "0", "3", codes=(1,))
    assert b"line 250001: this file already has a patch" in said, said
    shutil.rmtree(folder)


def main():
    if not all(shutil.which(tool) for tool in ["git", "diff", "patch"]):
        Path(os.environ["SKIP_FILE"]).write_text("this needs git, diff and patch")
        return

    with tempfile.TemporaryDirectory() as temporary:
        driver = Path(temporary) / "driver"
        subprocess.run(["stet", "build", "test/driver/main.stet", "-o", driver], check=True)
        folder = Path(temporary) / "case"
        for seed in range(int(sys.argv[1]) if sys.argv[1:] else 100):
            print("seed", seed, flush=True)
            rng = random.Random(seed)
            trees, context = random_trees(rng), rng.choice([0, 1, 3, 3, 5])
            for wanted in "same", rng.choice([0, 1, 2, 4, 10]):
                check(folder, driver, seed, *trees, context, wanted, "git" if seed % 3 else "diff")
            check(folder, driver, seed, *trees, context, "same", STYLES[seed % len(STYLES)])
            check(folder, driver, seed, *trees, context, wanted, rng.choice(["git", "diff", *STYLES]), "plain")
        check(folder, driver, 0, *large_trees(), 3, "same", "git")
        check_many_files(folder, driver)

        # git's -B only marks a file as rewritten if it has some hundreds of bytes.
        check(folder, driver, 0, {"plain": b"a\n" * 300}, {"plain": b"b\n" * 300}, 3, "same", "mail")


main()
