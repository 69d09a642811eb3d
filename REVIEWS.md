# Reviews

These have been fixed, and the rest are still open:
- From the first review, bugs 1 and 2, and the changes that a diff only mentions, apart from "Only in". Bug 1 remains for a `-U0` diff, as README.md says.
- From the second, bugs 1 and 2, and the message with "Binary files a and b differ" in bug 6.

## 2027-01-07, at 9e47740
Tried with git 2.39.5 and GNU patch 2.7.6, through the two drivers in test/:
- About 3,200 random commits with awkward names, eight choices of prefix and both settings of `core.quotepath`, with plain names and without.
- About 14,000 random files of repeated lines, lines that look like a diff's, and missing last newlines, with each amount of context.
- About 113,000 damaged diffs, none of which caused a panic.
- Diffs of 400,000 lines, hunks, edits or files, and huge names. Each took under 2 s.
- By hand: mails and series, submodules, other options of git and diff, and the gaps that README.md lists.

### Bugs, worst first
**1. With `context: 0`, git applies the parts without a warning and gives the wrong bytes.**
- Input: `git diff` of f going from `a\n}\n}`, which has no last newline, to `a\n}\nb\n`. Pick just the removed `}`, and call `diff.parts(context: 0)`. Apply the parts with `git apply --unidiff-zero`.
- Right: chosen and then remainder give `a\n}\nb\n`, and the undo gives `a\n}\n}` back. git takes the given diff and gets it right, and this is none of the exceptions to rules 7 and 9.
- Seen: every step succeeds, but two lines are run together. The chosen patch, `@@ -3 +2,0 @@`, leaves `a\n}`. The remainder then gives `a\n}b\n`, and the undo gives `a\n}}`. GNU patch gets the chosen patch and the remainder right.
- The same happens to that change's `-U0` diff, divided just as README.md advises. git misapplies such a hunk in its own patches too, and test/real_tools.py skips git for it, but no rule or warning told the user.

**2. With `core.quotepath` off, git refuses the remainder after a picked rename.**
- Input: rename é.sh to ü.sh and give it mode 100755. Make the diff with `git -c core.quotepath=false diff --binary -M`. Pick just the rename, and call `diff.parts()`.
- Right: `git apply` takes the remainder, as it takes the given diff (rules 7 and 9).
- Seen: the remainder starts with `diff --git "a/\303\274.sh" b/ü.sh`. git takes the chosen patch, and then refuses the remainder with "git diff header lacks filename information", along with any other files in it.
- The same happens to é.png, renamed to ü.png with a binary change. With `plain_names: true`, both work.

**3. git refuses the undo of a dirty submodule that's new, or whose commit hasn't changed.**
- Input: change a tracked file inside the submodule sub, without committing it, and change a file outside it. `git diff --binary -M` then has `-Subproject commit X` and `+Subproject commit X-dirty`, with no `index` line. Pick everything.
- Right: git takes the given diff, so it takes the undo too (rule 9). NOTES.md says that "-dirty" isn't part of the commit.
- Seen: the parts keep "-dirty". `git apply --cached` and `--index` take the chosen patch, and refuse the whole undo with "sub: patch does not apply". Plain `git apply` takes it.
- The undo is refused under `--cached` for a submodule that's newly added and dirty, too.
- The first input's submodule is also offered as two lines, though README.md says that it goes whole. If just the removal is picked, git refuses the chosen patch as "corrupt patch for submodule sub".

### For the owner to decide
These lose a change or misplace it, with no warning:
- **Changes that a diff only mentions are in no part.** README.md lists "Only in" lines. The same goes for `Submodule sub X..Y:`, which `git diff --binary -M` writes if `diff.submodule` is `log`. It also goes for `File a/d is a directory while file b/d is a regular file`, from the `diff -ruN` that README.md recommends, and for `Symbolic links a/l and b/l differ`. "Binary files … differ" is refused. Should these be?
- **A `-U0` hunk at the top of a file** (listed). Take `@@ -1,2 +1,2 @@`, `-1`, `-2`, `+x`, `+y`, for the lines 1, 2, 3, 1, 2. With `parts()`, some picks make GNU patch give 3, 1, 2, x, y.

With these, a tool refuses a part, perhaps after it has applied the chosen one:
- **`git diff --no-index x y`** (listed). git moves x to y, and refuses the remainder. `git diff HEAD:x HEAD:y` does the same, and isn't listed.
- **Two patches for `f` and `./f`** (listed) are accepted, and picking just the second gives a patch that doesn't apply.
- **A wrong character in binary data** (listed) reaches git, which refuses the part.

The link that only moves behaves as README.md says, and the owner has already accepted it.

## 2027-01-07, second review, at 94d797e
Tried with git 2.39.5 and GNU patch 2.7.6, this time without `--force` and with its usual fuzz:
- About 14,000 random pairs of trees: `diff -rN` with awkward names, `git diff` with `-W`, `-B`, `-O` and other options, files that swap with folders and links, and `--no-index` on two folders. They showed only the first review's bug 1, and the link that only moves.
- About 2,900 diffs whose remainder was divided again, up to four times, checking the positions of the split hunks that are shown. None went wrong.
- By hand: git and plain diffs in one text, git's conversion of line endings, other tools' headers, mails and logs, a real submodule, extreme dates and a 100 MB binary file. All six bugs came from these.

### Bugs, worst first
In each, the tool that's named takes the given diff and gets it right.

**1. A clash in a `--no-index` diff of two folders isn't reported, and git then loses a file.**
- Input: old/ has the files d and x. new/ has just d/x, with x's contents. Run `git diff --no-index --binary -M old new`, which `git apply -p2` applies inside old/. Pick the rename of x, and not the deletion of d.
- Right: `diff.parts()` fails with a `PathClash` for d and d/x, as README.md says. Its warnings on `--no-index` and on spellings are about parts that are refused, and not about this.
- Seen: it returns parts. On the chosen patch, git deletes x, and then stops with "unable to write file 'd/x' mode 100644: Not a directory". Only d is left, and no part has x's contents.

**2. If a plain diff follows a git diff, GNU patch can give one file's mode or rename to another, without a warning.**
- Input: `git diff` of f, which gets mode 100755 and a changed line, and then `diff -ruN a b` of a change to g, in one text. Pick f's mode and all of g. Apply the parts of `diff.parts()` with `patch -p1`.
- Right: f is executable, and g isn't (rules 1 and 7).
- Seen: chosen and remainder both succeed. g is executable, and f isn't.
- With a rename of f to h in place of the mode, the chosen patch succeeds and doesn't move f. The remainder then can't find h. `git apply` gets both chosen patches right.

**3. Where git converts line endings, a part strips the CRs from lines that nobody changed.**
- Input: f is committed as `a\r\nb\r\nc\r\n`. The repository then gets `* text=auto`, or `core.autocrlf=input`. The diff adds `x\r\n` after a. Pick everything, with `context: 0`, and use `git apply --unidiff-zero`.
- Right: the chosen patch gives `a\r\nx\r\nb\r\nc\r\n`, and the undo gives f back (rules 7 and 9).
- Seen: the chosen patch gives `a\nx\r\nb\nc\n`, with only a warning about x's trailing whitespace. The undo gives `a\nb\nc\n`.
- It happens with the usual context too, if a file's endings are mixed. Take `a\r\n` and then the lines 1 to 20 with LF, change 1 and 18, and pick the second hunk. The chosen patch silently takes a's CR, and git refuses the remainder.

**4. git puts a part of a diff with no prefixes in the wrong folder, without a warning.**
- Input: a diff that isn't git's changes README (`--- README`, `+++ README`), and then creates src/new.c (`--- /dev/null`, `+++ src/new.c`). Pick just the new file. Use `git apply` with no `-p`, as for the given diff.
- Right: chosen and then remainder leave src/new.c (rules 1 and 7).
- Seen: both succeed, and the file is new.c, at the top. With `-p0` it's right, but the given diff didn't need that, and README.md doesn't mention it.

**5. GNU patch refuses a part of a `git diff -W`.**
- Input: f has the line `int f() {`, the indented lines 1 to 10, `}`, `int g() {` and the indented lines 11 to 20. Change 4 and 10, and run `git diff -W`. `patch -p1` takes that, with fuzz 1. Split the hunk, pick the second piece, and ask for `context: 10`.
- Right: `patch -p1` takes the chosen patch, whatever the context (rule 7).
- Seen: "Hunk #1 FAILED at 1". It fails with the default context too, if the diff also changes the first line of a 15-line function further up.

**6. Sound mails are refused as damaged.** `git apply` and GNU patch take each of these, and NOTES.md says that commit messages are read past.
- `git format-patch --attach` of any small edit, such as a line added to 1, 2, 3, fails with "this hunk's counts don't match its lines". They do match.
- A commit message with the lines `--- expected` and `+++ actual`, and no hunk after them, fails with "this file header can't be read".
- One with the line `Binary files a and b differ` fails with "use git diff --binary", though the commit has no binary file.

### For the owner to decide
These give no warning:
- **More changes that are in no part.** "Binary files … differ" is only refused in English. With `LANGUAGE=de`, `diff -ruN` writes "Binärdateien a/p und b/p sind verschieden.", which is read past. So is a file's `diff -c` patch after a unified one, though GNU patch applies both.
- **Other ways to say that a file is missing.** With svn's `(nonexistent)`, the undo of a new file leaves an empty one. With the older timestamp `Thu Jan  1 00:00:00 1970`, GNU patch deletes the file for the given diff, and only empties it for the parts.
- **A diff whose lines all gained CRs** (NOTES.md says that a CR is part of its line). For `a\nb` to `a\nc\n`, pick just `+c`. The chosen patch has `+b\r\r\n`, so GNU patch leaves `a\nb\r\nc\n`, a CR in an LF file, until the remainder is applied.
- **Calling `split(h)` on every hunk** takes 0.2 s for 10,000 hunks and 41 s for 100,000, where `split_all()` takes 0.5 s. Only a comment in the code says so.
