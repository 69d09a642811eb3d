#!/usr/bin/env python3
"""Divides commits that have renames, modes and whole changes, and applies the parts with git and
GNU patch. A tree maps each path to its mode and its bytes."""

import itertools
import os
import shutil
import subprocess
import tempfile
from pathlib import Path

PLAIN, TOOL, LINK, SUBMODULE = "100644", "100755", "120000", "160000"
ENV = {**os.environ, "GIT_CONFIG_GLOBAL": os.devnull, "GIT_CONFIG_NOSYSTEM": "1", "LC_ALL": "C"}


def run(folder, *command, given=b"", codes=(0,)):
    done = subprocess.run(command, cwd=folder, env=ENV, input=given,
                          stdout=subprocess.PIPE, stderr=subprocess.STDOUT)
    assert done.returncode in codes, (command, done.stdout)
    return done.stdout


def store(repo, tree):
    """Returns git's name for a tree."""
    script = [b"commit refs/heads/t\ncommitter A <a@example.org> 0 +0000\ndata 0\n"]
    for path, (mode, contents) in tree.items():
        name = b'"%s"' % b"".join(b"\\%03o" % byte for byte in path.encode())
        script.append(b"M 160000 %s %s\n" % (contents, name) if mode == SUBMODULE else
                      b"M %s inline %s\ndata %d\n%s\n" % (mode.encode(), name, len(contents), contents))
    said = run(repo, "git", "fast-import", "--quiet", "--force", given=b"".join(script) + b'ls ""\n')
    return said.split()[2].decode()


def write_tree(folder, tree):
    shutil.rmtree(folder, ignore_errors=True)
    folder.mkdir()
    for name, (mode, contents) in tree.items():
        path = folder / name
        path.parent.mkdir(parents=True, exist_ok=True)
        if mode == LINK:
            path.symlink_to(contents.decode())
        else:
            path.write_bytes(contents)
            path.chmod(int(mode[3:], 8))


def read_tree(folder):
    def entry(path):
        if path.is_symlink():
            return LINK, os.readlink(path).encode()
        return TOOL if path.stat().st_mode & 0o100 else PLAIN, path.read_bytes()

    return {str(path.relative_to(folder)): entry(path)
            for path in folder.rglob("*") if path.is_symlink() or path.is_file()}


class Commit:
    """A diff between two trees, and the tools that take it whole."""

    def __init__(self, folder, before, after, prefixes=("a/", "b/"), context=3, quotes=True):
        self.folder, self.repo, self.work = folder, folder / "repo", folder / "work"
        self.before, self.after, self.context = before, after, context
        self.edited = {path: (mode, contents.replace(b"draft", b"final"))
                       for path, (mode, contents) in after.items()}
        self.start, self.end, self.goal = (store(self.repo, t) for t in (before, after, self.edited))
        (folder / "given.patch").write_bytes(run(
            self.repo, "git", "-c", f"core.quotePath={quotes}", "diff", "--binary", "-M", f"-U{context}",
            f"--src-prefix={prefixes[0]}", f"--dst-prefix={prefixes[1]}", self.start, self.end))

        self.strip = f"-p{prefixes[0].count('/')}"
        self.tools = []  # Those that work on a folder, where a submodule has no commit.
        if all(mode != SUBMODULE for mode, _ in [*before.values(), *after.values()]):
            for tool in "git", "patch":
                write_tree(self.work, before)
                try:
                    self.tools += [tool] * (self.apply(tool, "given", context) == after)
                except AssertionError:
                    pass

    def changes(self):
        """Yields each file's old and new path, in the diff's order."""
        fields = iter(run(self.repo, "git", "diff", "-M", "--name-status", "-z", self.start, self.end)
                      .decode().split("\0")[:-1])
        for status, path in zip(fields, fields):
            yield path, next(fields) if status.startswith("R") else path

    def apply(self, tool, part, context):
        path = self.folder / f"{part}.patch"
        git = ["git", "apply", self.strip, "--whitespace=nowarn"]
        git += ["--unidiff-zero"] * (0 in (context, self.context))
        command = {"git": git, "cached": git + ["--cached"],
                   "patch": ["patch", self.strip, "--force", "--fuzz=0", "--binary", "-i"]}[tool]
        if path.stat().st_size > 0:
            run(self.repo if tool == "cached" else self.work, *command, path)
        if tool == "cached":
            return run(self.repo, "git", "write-tree").decode().strip()
        return read_tree(self.work)

    def check(self, picks, middle, context="same"):
        divide(self.folder, picks, context)
        run(self.repo, "git", "read-tree", self.start)
        for tool in ["cached"] + self.tools:
            if tool == "cached":
                first, second, last = self.start, store(self.repo, middle), self.goal
            else:
                first, second, last = self.before, middle, self.edited
                write_tree(self.work, first)
            for part, wanted in ("chosen", second), ("undo", first), ("chosen", second), ("remainder", last):
                got = self.apply(tool, part, context)
                assert got == wanted, (tool, part, picks, got, wanted)


def divide(folder, picks, context="same", codes=(0,)):
    (folder / "picks.txt").write_text("".join(f"{words}\n" for words in picks))
    return run(folder, folder / "driver", str(context), codes=codes)


def check_every_pick(folder, old, new, prefixes):
    def state(is_renamed, is_tool, has_two, has_eighteen):
        words = {2: "two" * has_two, 18: "eighteen" * has_eighteen}
        text = "".join(f"{words.get(i) or i}\n" for i in range(1, 21))
        return {new if is_renamed else old: (TOOL if is_tool else PLAIN, text.encode())}

    commit = Commit(folder, state(0, 0, 0, 0), state(1, 1, 1, 1), prefixes)
    assert commit.tools == ["git", "patch"]
    for flags in itertools.product([0, 1], repeat=4):
        commit.check([" ".join(itertools.compress(["rename", "mode", "0", "1"], flags))], state(*flags))


def check_whole_changes(folder):
    before = {"cur": (LINK, b"v1"), "lib": (SUBMODULE, b"1" * 40), "p.png": (PLAIN, b"\0a")}
    after = {"cur": (LINK, b"v2"), "lib": (SUBMODULE, b"2" * 40), "p.png": (PLAIN, b"\0bb"),
             "pkg/empty": (PLAIN, b"")}
    commit = Commit(folder, before, after)
    for flags in itertools.product([0, 1], repeat=4):
        picked = dict(itertools.compress(after.items(), flags))
        commit.check(["all" * flag for flag in flags], {**before, **picked})


def main():
    if not all(shutil.which(tool) for tool in ["git", "patch"]):
        Path(os.environ["SKIP_FILE"]).write_text("this needs git and patch")
        return

    with tempfile.TemporaryDirectory() as temporary:
        folder = Path(temporary)
        ENV["GIT_CEILING_DIRECTORIES"] = temporary
        subprocess.run(["stet", "build", "test/commit_driver/main.stet", "-o", folder / "driver"], check=True)
        run(folder, "git", "init", "-q", "repo")
        for names in ("old.sh", "new.sh"), ("a b", "my café"), ("my café", "a b"):
            for prefixes in ("a/", "b/"), ("", ""), ("x/old/", "y/new/"):
                check_every_pick(folder, *names, prefixes)
        check_whole_changes(folder)


main()
