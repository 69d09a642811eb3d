#!/usr/bin/env python3
"""Divides commits that have renames, modes and whole changes, and applies the parts with git and
GNU patch. A tree maps each path to its mode and its bytes."""

import itertools
import os
import random
import shutil
import subprocess
import sys
import tempfile
from pathlib import Path

PLAIN, TOOL, LINK, SUBMODULE = "100644", "100755", "120000", "160000"
PATHS = ["f", "a b", "my café", 'say "x"\t\\', "d", "d/x", "d/x/y z", "b/f", "a b/é", "end "]
AWKWARD_PATHS = ["é", "my é", "a b", "é ", "é\tx", "é\nx", "é\r", "é\fx", 'é"x', "é\\n",
                 "é /x", 'é "b/é"', 'é "']
PREFIXES = [("a/", "b/"), ("a/", "b/"), ("", ""), ("before/", "w/"), ("x/old/", "my é/new/")]
ENV = {**os.environ, "GIT_CONFIG_GLOBAL": os.devnull, "GIT_CONFIG_NOSYSTEM": "1", "LC_ALL": "C"}


def run(folder, *command, given=b"", codes=(0,)):
    done = subprocess.run(command, cwd=folder, env=ENV, input=given,
                          stdout=subprocess.PIPE, stderr=subprocess.STDOUT)
    assert done.returncode in codes, (command, done.stdout)
    return done.stdout


def store(repo, tree):
    """Returns git's name for a tree."""
    script = [b"commit refs/heads/t\ncommitter A <a@example.org> 0 +0000\ndata 0\n"]
    for path, (mode, contents) in tree.items():
        name = b'"%s"' % b"".join(b"\\%03o" % byte for byte in path.encode())
        script.append(b"M 160000 %s %s\n" % (contents, name) if mode == SUBMODULE else
                      b"M %s inline %s\ndata %d\n%s\n" % (mode.encode(), name, len(contents), contents))
    said = run(repo, "git", "fast-import", "--quiet", "--force", given=b"".join(script) + b'ls ""\n')
    return said.split()[2].decode()


def write_tree(folder, tree):
    shutil.rmtree(folder, ignore_errors=True)
    folder.mkdir()
    for name, (mode, contents) in tree.items():
        path = folder / name
        path.parent.mkdir(parents=True, exist_ok=True)
        if mode == LINK:
            path.symlink_to(contents.decode())
        else:
            path.write_bytes(contents)
            path.chmod(int(mode[3:], 8))


def read_tree(folder):
    def entry(path):
        if path.is_symlink():
            return LINK, os.readlink(path).encode()
        return TOOL if path.stat().st_mode & 0o100 else PLAIN, path.read_bytes()

    return {str(path.relative_to(folder)): entry(path)
            for path in folder.rglob("*") if path.is_symlink() or path.is_file()}


def has_clash(paths):
    return any(inner.startswith(outer + "/") for outer in paths for inner in paths)


class Commit:
    """A diff between two trees, and the tools that take it whole."""

    def __init__(self, folder, before, after, prefixes=("a/", "b/"), context=3, quotes=True):
        self.folder, self.repo, self.work = folder, folder / "repo", folder / "work"
        self.before, self.after, self.context = before, after, context
        self.edited = {path: (mode, contents.replace(b"draft", b"a"))
                       for path, (mode, contents) in after.items()}
        self.start, self.end, self.goal = (store(self.repo, t) for t in (before, after, self.edited))
        (folder / "given.patch").write_bytes(run(
            self.repo, "git", "-c", f"core.quotePath={quotes}", "diff", "--binary", "-M", f"-U{context}",
            f"--src-prefix={prefixes[0]}", f"--dst-prefix={prefixes[1]}", self.start, self.end))

        self.strip = f"-p{prefixes[0].count('/')}"
        self.tools = [tool for tool in ["cached", "git", "patch"] if self.is_taken_by(tool)]

    def is_taken_by(self, tool):
        """The rules only cover a tool that takes the diff itself. Even git refuses some of its own."""
        if tool == "cached":
            run(self.repo, "git", "read-tree", self.start)
        elif any(mode == SUBMODULE for mode, _ in [*self.before.values(), *self.after.values()]):
            return False
        else:
            write_tree(self.work, self.before)
        try:
            return self.apply(tool, "given", "same") == (self.end if tool == "cached" else self.after)
        except AssertionError:
            return False

    def changes(self):
        """Yields each file's old and new path, in the diff's order."""
        fields = iter(run(self.repo, "git", "diff", "-M", "--name-status", "-z", self.start, self.end)
                      .decode().split("\0")[:-1])
        for status, path in zip(fields, fields):
            yield path, next(fields) if status.startswith("R") else path

    def apply(self, tool, part, context, refusal=b""):
        path = self.folder / f"{part}.patch"
        git = ["git", "apply", self.strip, "--whitespace=nowarn"]
        git += ["--unidiff-zero"] * (0 in (context, self.context))
        command = {"git": git, "cached": git + ["--cached"],
                   "patch": ["patch", self.strip, "--force", "--fuzz=0", "--binary", "-i"]}[tool]
        if path.stat().st_size > 0:
            top = self.repo if tool == "cached" else self.work
            assert refusal in run(top, *command, path, codes=(1 if refusal else 0,))
        if tool == "cached":
            return run(self.repo, "git", "write-tree").decode().strip()
        return read_tree(self.work)

    def check(self, picks, middle, context="same", can_undo=True, names="usual"):
        divide(self.folder, picks, context, names)
        run(self.repo, "git", "read-tree", self.start)
        for tool in self.tools:
            if tool == "cached":
                first, second, last = self.start, store(self.repo, middle), self.goal
            else:
                first, second, last = self.before, middle, self.edited
                write_tree(self.work, first)
            steps = [("chosen", second), ("undo", first)] * can_undo
            for part, wanted in steps + [("chosen", second), ("remainder", last)]:
                got = self.apply(tool, part, context)
                assert got == wanted, (tool, part, picks, got, wanted)
                if part == "chosen" and not can_undo:
                    assert self.apply(tool, "undo", context, b"beyond a symbolic link") == second


def divide(folder, picks, context="same", names="usual", codes=(0,)):
    (folder / "picks.txt").write_text("".join(f"{words}\n" for words in picks))
    return run(folder, folder / "driver", str(context), names, codes=codes)


def check_every_pick(folder, old, new, prefixes):
    def state(is_renamed, is_tool, has_two, has_eighteen):
        words = {2: "two" * has_two, 18: "eighteen" * has_eighteen}
        text = "".join(f"{words.get(i) or i}\n" for i in range(1, 21))
        return {new if is_renamed else old: (TOOL if is_tool else PLAIN, text.encode())}

    commit = Commit(folder, state(0, 0, 0, 0), state(1, 1, 1, 1), prefixes)
    assert commit.tools == ["cached", "git", "patch"]
    for flags in itertools.product([0, 1], repeat=4):
        commit.check([" ".join(itertools.compress(["rename", "mode", "0", "1"], flags))], state(*flags))


def check_whole_changes(folder):
    before = {"cur": (LINK, b"v1"), "lib": (SUBMODULE, b"1" * 40), "p.png": (PLAIN, b"\0a")}
    after = {"cur": (LINK, b"v2"), "lib": (SUBMODULE, b"2" * 40), "p.png": (PLAIN, b"\0bb"),
             "pkg/empty": (PLAIN, b"")}
    commit = Commit(folder, before, after)
    assert commit.tools == ["cached"]
    for flags in itertools.product([0, 1], repeat=4):
        picked = dict(itertools.compress(after.items(), flags))
        commit.check(["all" * flag for flag in flags], {**before, **picked})


def check_name_that_ends_in_space(folder):
    """Only one prefix needs quotes, and GNU patch drops the space from a name that has none."""
    tree = {"end ": (PLAIN, b"a\n")}
    for before, after, prefixes in ({}, tree, ("a/", "é/")), (tree, {}, ("é/", "b/")):
        commit = Commit(folder, before, after, prefixes)
        assert "patch" in commit.tools
        commit.check(["all"], after)


def check_plain_name(folder, path, prefixes):
    """Each kind of header has the name, with hunks and without. Some of them need their quotes."""
    text = b"".join(b"%d\n" % i for i in range(9))
    plain, tool, longer = (PLAIN, text), (TOOL, text), (TOOL, text + b"end\n")
    for before, after, picks, middle in [
        ({path: plain}, {path: longer}, "mode", {path: tool}),
        ({path: plain}, {"ü": longer}, "rename", {"ü": plain}),
        ({"ü": plain}, {path: longer}, "contents", {"ü": (PLAIN, longer[1])}),
        ({"ü": plain}, {path: tool}, "rename", {path: plain}),
        ({}, {path: plain}, "some", {path: (PLAIN, b"0\n")}),
        ({path: (PLAIN, b"")}, {}, "all", {}),
        ({path: (PLAIN, b"\0a")}, {path: (TOOL, b"\0b")}, "mode", {path: (TOOL, b"\0a")}),
    ]:
        Commit(folder, before, after, prefixes).check([picks], middle, names="plain")
        for part in "chosen", "remainder", "undo":
            assert b"\\303" not in (folder / f"{part}.patch").read_bytes()


def random_file(rng):
    """Returns two versions of a file, alike enough that git sees a rename in them."""
    token = b"%040x" % rng.getrandbits(160)
    kind = rng.choice(["text"] * 6 + ["empty", "link"] * 2 + ["binary", "small binary", "submodule"])
    if kind == "submodule":
        return (SUBMODULE, token), (SUBMODULE, rng.choice([token, token[::-1]]))
    if kind == "link":
        target = (token + b"/") * 6
        return (LINK, target + b"1"), (LINK, target + rng.choice([b"1", b"2", b"2"]))

    old = {"text": b"".join(b"%s %d\n" % (token, i) for i in range(12)), "empty": b"",
           "binary": b"\0" + rng.randbytes(900), "small binary": b"\0" + token}[kind]
    new = rng.choice([old, old + b"draft\n" * (kind == "text") + b"end", b"top\n" + old, b""])
    return (rng.choice([PLAIN, TOOL]), old), (rng.choice([PLAIN, TOOL]), new)


def random_trees(rng):
    before, after = {}, {}
    for _ in range(rng.randrange(1, 9)):
        free = [path for path in PATHS if path not in before and path not in after]
        if len(free) < 2:
            break
        here, there = rng.sample(free, 2)
        old, new = rng.choice([(here, here), (here, there), (here, there), (here, None), (None, here)])
        if not any(path and has_clash([*tree, path]) for tree, path in [(before, old), (after, new)]):
            for tree, path, entry in zip((before, after), (old, new), random_file(rng)):
                tree.update({path: entry} if path else {})
    return before, after


def pick_at_random(rng, old, new, was, now):
    """Returns the words that pick from one file, and the path and entry that it should then have."""
    if not (was and now):
        mode, contents = was or now
        first, _, rest = contents.partition(b"\n")
        choices = [("", was), ("all", now)]
        if rest and b"\0" not in contents:
            choices.append(("some", (mode, rest if was else first + b"\n")))
        word, entry = rng.choice(choices)
        return word, old, entry

    differs = {"rename": old != new, "mode": was[0] != now[0], "contents": was[1] != now[1]}
    words = [word for word in differs if differs[word] and rng.random() < 0.5]
    entry = ((now if "mode" in words else was)[0], (now if "contents" in words else was)[1])
    return " ".join(words), new if "rename" in words else old, entry


def check_at_random(folder, rng):
    before, after = random_trees(rng)
    commit = Commit(folder, before, after, rng.choice(PREFIXES), rng.choice([1, 3]), rng.random() < 0.7)
    for _ in range(3):
        picks, middle, can_undo = [], dict(before.items() & after.items()), True
        for old, new in commit.changes():
            was, now = before.get(old), commit.edited.get(new)
            words, path, entry = pick_at_random(rng, old, new, was, now)
            picks.append(words)
            middle.update({path: entry} if entry else {})

            # The diff doesn't say that a file which only moves is a link (see NOTES.md).
            if path != old and was == now and was[0] == LINK:
                can_undo &= not any(inner.startswith(new + "/") for inner in before)
        if has_clash(middle):
            assert b"to exist at once" in divide(folder, picks, codes=(1,))
        else:
            context = rng.choice(["same", "same", 0, 1, 5])
            for names in "usual", "plain":
                commit.check(picks, middle, context, can_undo, names)


def check_many_files(folder, count=50_000):
    """Every other file of a large commit is picked, and then one that clashes with the first."""
    kinds = [
        "diff --git a/d/N/f b/e/N/g\nrename from d/N/f\nrename to e/N/g\n",
        "diff --git a/d/N b/d/N\nold mode 100644\nnew mode 100755\n",
        "diff --git a/d/N b/d/N\nnew file mode 100644\nindex 0000000..e69de29\n",
        "diff --git a/d/N b/d/N\n--- a/d/N\n+++ b/d/N\n@@ -1 +1,2 @@\n a\n+b\n",
        "diff --git a/d/N b/d/N\nindex daa8f61..304e028 100644\nGIT binary patch\n"
        "literal 3\nKcmZQbN&)}@DFDR)\n\nliteral 2\nJcmZQb1ONbI0Ac_D\n\n",
    ]
    patches = [kinds[i % len(kinds)].replace("/N", f"/{i}") for i in range(count)]
    inner = kinds[2].replace("/N", "/0/f/inner")
    (folder / "given.patch").write_text("".join(patches) + inner)
    for names in "usual", "plain":
        divide(folder, ["", "all"] * (count // 2), names=names)
        assert (folder / "chosen.patch").read_text() == "".join(patches[1::2])
        assert (folder / "remainder.patch").read_text() == "".join(patches[::2]) + inner

    said = divide(folder, ["", "all"] * (count // 2) + ["all"], codes=(1,))
    assert b"both d/0/f and d/0/f/inner to exist" in said, said


def main():
    if not all(shutil.which(tool) for tool in ["git", "patch"]):
        Path(os.environ["SKIP_FILE"]).write_text("this needs git and patch")
        return

    with tempfile.TemporaryDirectory() as temporary:
        folder = Path(temporary)
        ENV["GIT_CEILING_DIRECTORIES"] = temporary
        subprocess.run(["stet", "build", "test/driver/main.stet", "-o", folder / "driver"], check=True)
        run(folder, "git", "init", "-q", "repo")
        for names in ("old.sh", "new.sh"), ("a b", "my café"), ("my café", "a b"):
            for prefixes in ("a/", "b/"), ("", ""), ("x/old/", "y/new/"):
                check_every_pick(folder, *names, prefixes)
        check_whole_changes(folder)
        check_name_that_ends_in_space(folder)
        for path in AWKWARD_PATHS:
            check_plain_name(folder, path, ("a/", "b/"))
        for path in '"é"', " é", 'é "é"':
            check_plain_name(folder, path, ("", ""))
        check_many_files(folder)
        for seed in range(int(sys.argv[1]) if sys.argv[1:] else 100):
            print("seed", seed, flush=True)
            check_at_random(folder, random.Random(seed))


if __name__ == "__main__":
    main()
