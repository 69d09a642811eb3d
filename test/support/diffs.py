"""Applies a diff and its parts with the real tools, and checks the trees that they leave."""

import re

from .running import divide, run
from .trees import SUBMODULE, read_tree, store, write_tree

GIT = ["git", "apply", "-v", "--whitespace=nowarn"]
PATCH = ["patch", "--force", "--fuzz=0"]
TOOLS = {"git": GIT, "cached": GIT + ["--cached"], "patch": PATCH + ["--binary"], "patch without CRs": PATCH}


class Diff:
    """A diff between two trees. It's saved as folder/given.patch, and applied to folder/work.

    `context` is how much the diff was made with. The tools run in `top`, which is folder/work unless
    it's given, and take `strip` folders off each name. "cached" changes the index of folder/repo."""

    def __init__(self, folder, text, before, after, tools=("git", "patch"), strip=1, context=3, top=None):
        self.folder, self.repo, self.work = folder, folder / "repo", folder / "work"
        self.before, self.after, self.tools = before, after, tools
        self.strip, self.context, self.top = strip, context, top or self.work
        self.edited = {path: (mode, contents.replace(b"draft", b"a")) for path, (mode, contents) in after.items()}
        (folder / "given.patch").write_bytes(text)

    def drop_tools_that_get_it_wrong(self):
        """The rules only cover a tool that takes the diff itself. Even git refuses some of its own."""
        self.tools = [tool for tool in self.tools if self.is_taken_by(tool)]

    def is_taken_by(self, tool):
        if tool != "cached" and any(mode == SUBMODULE for mode, _ in [*self.before.values(), *self.after.values()]):
            return False

        self.start_over(tool)
        try:
            return self.apply(tool, "given") == self.as_seen_by(tool, self.after)
        except AssertionError:
            return False

    def start_over(self, tool):
        if tool == "cached":
            run(self.repo, "git", "read-tree", store(self.repo, self.before))
        else:
            write_tree(self.work, self.before)

    def as_seen_by(self, tool, tree):
        return store(self.repo, tree) if tool == "cached" else tree

    def apply(self, tool, part, context="same", refusal=b""):
        """Returns the tree that's left, as the tool sees it. `context` is what was asked for."""
        path = self.folder / f"{part}.patch"
        is_git = TOOLS[tool][0] == "git"
        options = ["--unidiff-zero"] * (0 in (context, self.context)) if is_git else ["-i"]
        if path.stat().st_size > 0:
            said = run(self.repo if tool == "cached" else self.top, *TOOLS[tool], f"-p{self.strip}", *options, path,
                       codes=(1 if refusal else 0,))
            assert refusal in said, said

            # Both tools mention a hunk only if it wasn't exactly where its header said. But git
            # looks a line too early for a bare removal, even in the patches that it wrote itself.
            if "--unidiff-zero" in options:
                said = re.sub(rb"Hunk #\d+ succeeded at \d+ \(offset 1 line\)", b"", said)
            assert part == "given" or b"Hunk" not in said, said
        if tool == "cached":
            return run(self.repo, "git", "write-tree").decode().strip()
        return read_tree(self.work)

    def check_parts(self, middle=None, context="same", can_undo=True):
        """Each tool applies the chosen part, the undo, the chosen part again and the remainder.
        With no `middle`, the chosen part has to leave what it did the first time."""
        def expect(tool, part, tree, refusal=b""):
            got, wanted = self.apply(tool, part, context, refusal), self.as_seen_by(tool, tree)
            assert got == wanted, (tool, part, got if tool == "cached" else sorted(got.items() ^ wanted.items())[:4])

        for tool in self.tools:
            self.start_over(tool)
            if middle is None:
                middle = self.apply(tool, "chosen", context)
            else:
                expect(tool, "chosen", middle)
            if can_undo:
                expect(tool, "undo", self.before)
                expect(tool, "chosen", middle)
            else:
                expect(tool, "undo", middle, refusal=b"beyond a symbolic link")
            expect(tool, "remainder", self.edited)

    def check(self, picks, middle, context="same", can_undo=True, names="usual"):
        divide(self.folder, picks, context, names)
        try:
            self.check_parts(middle, context, can_undo)
        except AssertionError as error:
            raise AssertionError(picks) from error


class Commit(Diff):
    """git's diff between two trees, for the tools that get it right."""

    def __init__(self, folder, before, after, prefixes=("a/", "b/"), context=3, quotes=True):
        self.ends = [store(folder / "repo", tree) for tree in (before, after)]
        text = run(folder / "repo", "git", "-c", f"core.quotePath={quotes}", "diff", "--binary", "-M",
                   f"-U{context}", f"--src-prefix={prefixes[0]}", f"--dst-prefix={prefixes[1]}", *self.ends)
        super().__init__(folder, text, before, after, ["cached", "git", "patch"], prefixes[0].count("/"), context)
        self.drop_tools_that_get_it_wrong()

    def changes(self):
        """Yields each file's old and new path, in the diff's order."""
        listing = run(self.repo, "git", "diff", "-M", "--name-status", "-z", *self.ends)
        fields = iter(listing.decode().split("\0")[:-1])
        for status, path in zip(fields, fields):
            yield path, next(fields) if status.startswith("R") else path
