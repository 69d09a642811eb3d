"""A tree is some files, as a dict from each path to its entry, which is its mode and its bytes."""

import functools
import os
import shutil

from .running import run

PLAIN, TOOL, LINK, SUBMODULE = "100644", "100755", "120000", "160000"


def store(repo, tree):
    """Returns git's name for a tree."""
    return store_once(repo, tuple(tree.items()))


@functools.cache
def store_once(repo, entries):
    script = [b"commit refs/heads/t\ncommitter A <a@example.org> 0 +0000\ndata 0\n"]
    for path, (mode, contents) in entries:
        name = b'"%s"' % b"".join(b"\\%03o" % byte for byte in path.encode())
        script.append(b"M 160000 %s %s\n" % (contents, name) if mode == SUBMODULE else
                      b"M %s inline %s\ndata %d\n%s\n" % (mode.encode(), name, len(contents), contents))
    said = run(repo, "git", "fast-import", "--quiet", "--force", given=b"".join(script) + b'ls ""\n')
    return said.split()[2].decode()


def commit_tree(repo, tree, message, *parents):
    """Returns git's name for a new commit."""
    options = (word for parent in parents for word in (b"-p", parent))
    return run(repo, "git", "commit-tree", store(repo, tree), *options, given=message).strip()


def write_tree(folder, tree):
    shutil.rmtree(folder, ignore_errors=True)
    folder.mkdir()
    for name, (mode, contents) in tree.items():
        path = folder / name
        path.parent.mkdir(parents=True, exist_ok=True)
        if mode == LINK:
            path.symlink_to(contents.decode())
        else:
            path.write_bytes(contents)
            path.chmod(int(mode[3:], 8))


def read_tree(folder):
    def entry(path):
        if path.is_symlink():
            return LINK, os.readlink(path).encode()
        return TOOL if path.stat().st_mode & 0o100 else PLAIN, path.read_bytes()

    return {str(path.relative_to(folder)): entry(path)
            for path in folder.rglob("*") if path.is_symlink() or path.is_file()}


def has_clash(paths):
    return any(inner.startswith(outer + "/") for outer in paths for inner in paths)


def pick_at_random(rng, old, new, was, now):
    """Returns the words that pick from one file, and the path and entry that it should then have."""
    if not (was and now):
        mode, contents = was or now
        first, _, rest = contents.partition(b"\n")
        choices = [("", was), ("all", now)]
        if rest and b"\0" not in contents:
            choices.append(("some", (mode, rest if was else first + b"\n")))
        word, entry = rng.choice(choices)
        return word, old, entry

    differs = {"rename": old != new, "mode": was[0] != now[0], "contents": was[1] != now[1]}
    words = [word for word in differs if differs[word] and rng.random() < 0.5]
    entry = ((now if "mode" in words else was)[0], (now if "contents" in words else was)[1])
    return " ".join(words), new if "rename" in words else old, entry
