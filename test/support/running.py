"""Sets a script up, and runs the driver and other commands."""

import os
import shutil
import subprocess
import sys
import tempfile
from pathlib import Path

ENV = {**os.environ, "GIT_CONFIG_GLOBAL": os.devnull, "GIT_CONFIG_NOSYSTEM": "1", "LC_ALL": "C",
       "GIT_AUTHOR_NAME": "A", "GIT_AUTHOR_EMAIL": "a@example.org",
       "GIT_COMMITTER_NAME": "A", "GIT_COMMITTER_EMAIL": "a@example.org"}


def run(folder, *command, given=b"", codes=(0,)):
    done = subprocess.run(command, cwd=folder, env=ENV, input=given,
                          stdout=subprocess.PIPE, stderr=subprocess.STDOUT)
    assert done.returncode in codes, (command, done.stdout)
    return done.stdout


def run_script(main):
    """Calls `main` with a temporary folder that has the driver, and an empty git repository in repo/."""
    if not all(shutil.which(tool) for tool in ["git", "diff", "patch"]):
        Path(os.environ["SKIP_FILE"]).write_text("this needs git, diff and patch")
        return

    with tempfile.TemporaryDirectory() as temporary:
        folder = Path(temporary)
        ENV["GIT_CEILING_DIRECTORIES"] = str(folder.parent)
        subprocess.run(["stet", "build", "test/driver/main.stet", "-o", folder / "driver"], check=True)
        run(folder, "git", "init", "-q", "repo")
        main(folder)


def seeds(count):
    """Prints each seed, so that a failure shows its own. A script's argument gives another count."""
    for seed in range(int(sys.argv[1]) if sys.argv[1:] else count):
        print("seed", seed, flush=True)
        yield seed


def divide(folder, picks, context="same", names="usual", codes=(0,)):
    """Divides folder/given.patch. `picks` has some words for each file, as the driver reads them."""
    (folder / "picks.txt").write_text("".join(f"{words}\n" for words in picks))
    return run(folder, folder / "driver", str(context), names, codes=codes)


def divide_at_random(folder, seed, given_context, context="same", names="usual", codes=(0,)):
    return run(folder, folder / "driver", str(context), names, str(seed), str(given_context), codes=codes)


def read_parts(folder):
    return [(folder / f"{part}.patch").read_bytes() for part in ("chosen", "remainder", "undo")]
