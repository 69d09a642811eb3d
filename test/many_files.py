#!/usr/bin/env python3
"""Divides diffs of 50,000 files."""

import re

from support.running import divide, divide_at_random, read_parts, run_script


def check_plain_diff(folder):
    """A diff of 50,000 files is divided, and refused if it then comes back to the first."""
    patches = [b"--- a/%05d\n+++ b/%05d\n@@ -1 +1,2 @@\n a\n+b\n" % (i, i) for i in range(50_000)]
    (folder / "given.patch").write_bytes(b"".join(patches))
    divide_at_random(folder, seed=0, given_context=3)
    chosen, remainder, _ = read_parts(folder)
    assert sorted(re.split(rb"(?=--- )", chosen + remainder)[1:]) == patches

    (folder / "given.patch").write_bytes(b"".join(patches) + patches[0])
    said = divide_at_random(folder, seed=0, given_context=3, codes=(1,))
    assert b"line 250001: this file already has a patch" in said, said


def check_commit(folder, count=50_000):
    """Every other file of a large commit is picked, and then one that clashes with the first."""
    kinds = [
        "diff --git a/d/N/f b/e/N/g\nrename from d/N/f\nrename to e/N/g\n",
        "diff --git a/d/N b/d/N\nold mode 100644\nnew mode 100755\n",
        "diff --git a/d/N b/d/N\nnew file mode 100644\nindex 0000000..e69de29\n",
        "diff --git a/d/N b/d/N\n--- a/d/N\n+++ b/d/N\n@@ -1 +1,2 @@\n a\n+b\n",
        "diff --git a/d/N b/d/N\nindex daa8f61..304e028 100644\nGIT binary patch\n"
        "literal 3\nKcmZQbN&)}@DFDR)\n\nliteral 2\nJcmZQb1ONbI0Ac_D\n\n",
    ]
    patches = [kinds[i % len(kinds)].replace("/N", f"/{i}") for i in range(count)]
    inner = kinds[2].replace("/N", "/0/f/inner")
    (folder / "given.patch").write_text("".join(patches) + inner)
    for names in "usual", "plain":
        divide(folder, ["", "all"] * (count // 2), names=names)
        assert (folder / "chosen.patch").read_text() == "".join(patches[1::2])
        assert (folder / "remainder.patch").read_text() == "".join(patches[::2]) + inner

    said = divide(folder, ["", "all"] * (count // 2) + ["all"], codes=(1,))
    assert b"both d/0/f and d/0/f/inner to exist" in said, said


def main(folder):
    check_plain_diff(folder)
    check_commit(folder)


run_script(main)
