# Reviews

## 2027-01-07, at 9e47740
Tried with git 2.39.5 and GNU patch 2.7.6, through the two drivers in test/:
- About 3,200 random commits with awkward names, eight choices of prefix and both settings of `core.quotepath`, with plain names and without.
- About 14,000 random files of repeated lines, lines that look like a diff's, and missing last newlines, with each amount of context.
- About 113,000 damaged diffs, none of which caused a panic.
- Diffs of 400,000 lines, hunks, edits or files, and huge names. Each took under 2 s.
- By hand: mails and series, submodules, other options of git and diff, and the gaps that README.md lists.

### Bugs, worst first
**1. With `context: 0`, git applies the parts without a warning and gives the wrong bytes.**
- Input: `git diff` of f going from `a\n}\n}`, which has no last newline, to `a\n}\nb\n`. Pick just the removed `}`, and call `diff.parts(context: 0)`. Apply the parts with `git apply --unidiff-zero`.
- Right: chosen and then remainder give `a\n}\nb\n`, and the undo gives `a\n}\n}` back. git takes the given diff and gets it right, and this is none of the exceptions to rules 7 and 9.
- Seen: every step succeeds, but two lines are run together. The chosen patch, `@@ -3 +2,0 @@`, leaves `a\n}`. The remainder then gives `a\n}b\n`, and the undo gives `a\n}}`. GNU patch gets the chosen patch and the remainder right.
- The same happens to that change's `-U0` diff, divided just as README.md advises. git misapplies such a hunk in its own patches too, and test/real_tools.py skips git for it, but no rule or warning told the user.

**2. With `core.quotepath` off, git refuses the remainder after a picked rename.**
- Input: rename é.sh to ü.sh and give it mode 100755. Make the diff with `git -c core.quotepath=false diff --binary -M`. Pick just the rename, and call `diff.parts()`.
- Right: `git apply` takes the remainder, as it takes the given diff (rules 7 and 9).
- Seen: the remainder starts with `diff --git "a/\303\274.sh" b/ü.sh`. git takes the chosen patch, and then refuses the remainder with "git diff header lacks filename information", along with any other files in it.
- The same happens to é.png, renamed to ü.png with a binary change. With `plain_names: true`, both work.

**3. git refuses the undo of a dirty submodule that's new, or whose commit hasn't changed.**
- Input: change a tracked file inside the submodule sub, without committing it, and change a file outside it. `git diff --binary -M` then has `-Subproject commit X` and `+Subproject commit X-dirty`, with no `index` line. Pick everything.
- Right: git takes the given diff, so it takes the undo too (rule 9). NOTES.md says that "-dirty" isn't part of the commit.
- Seen: the parts keep "-dirty". `git apply --cached` and `--index` take the chosen patch, and refuse the whole undo with "sub: patch does not apply". Plain `git apply` takes it.
- The undo is refused under `--cached` for a submodule that's newly added and dirty, too.
- The first input's submodule is also offered as two lines, though README.md says that it goes whole. If just the removal is picked, git refuses the chosen patch as "corrupt patch for submodule sub".

### For the owner to decide
These lose a change or misplace it, with no warning:
- **Changes that a diff only mentions are in no part.** README.md lists "Only in" lines. The same goes for `Submodule sub X..Y:`, which `git diff --binary -M` writes if `diff.submodule` is `log`. It also goes for `File a/d is a directory while file b/d is a regular file`, from the `diff -ruN` that README.md recommends, and for `Symbolic links a/l and b/l differ`. "Binary files … differ" is refused. Should these be?
- **A `-U0` hunk at the top of a file** (listed). Take `@@ -1,2 +1,2 @@`, `-1`, `-2`, `+x`, `+y`, for the lines 1, 2, 3, 1, 2. With `parts()`, some picks make GNU patch give 3, 1, 2, x, y.

With these, a tool refuses a part, perhaps after it has applied the chosen one:
- **`git diff --no-index x y`** (listed). git moves x to y, and refuses the remainder. `git diff HEAD:x HEAD:y` does the same, and isn't listed.
- **Two patches for `f` and `./f`** (listed) are accepted, and picking just the second gives a patch that doesn't apply.
- **A wrong character in binary data** (listed) reaches git, which refuses the part.

The link that only moves behaves as README.md says, and the owner has already accepted it.
