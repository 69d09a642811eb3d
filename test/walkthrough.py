#!/usr/bin/env python3
"""Follows README.md's "Divide a commit" as a user would, and checks what it says is printed."""

import re
from pathlib import Path

from support.running import run, run_script


def main(folder):
    section = Path("README.md").read_text().partition("## Divide a commit\n")[2].partition("\n## ")[0]
    script, wanted = ["set -e", 'PATCHPICK="$1"'], []
    for language, text in re.findall(r"```(\w+)\n(.*?)```", section, re.DOTALL):
        if language == "stet":
            script.append(f"cat > src/main.stet <<'END'\n{text}END")
        elif language == "sh":
            script.append(text)
        else:  # This is a console, which shows what its commands print.
            script += [f'{{ {line[2:]}; }} >> "$2"' for line in text.splitlines() if line.startswith("$ ")]
            wanted += [line for line in text.splitlines() if not line.startswith("$ ")]

    # The last two commits have to leave the same files as the one that was divided.
    script.append("git diff --exit-code HEAD '@{-1}'")
    run(folder, "sh", "-c", "\n".join(script), "sh", Path.cwd(), folder / "printed")
    printed = (folder / "printed").read_text()
    assert printed.splitlines() == wanted, printed


run_script(main)
