# Notes

## Open questions
There are none.

## Rules that must always hold
1. Applying the chosen patch and then the remainder gives me exactly what the whole patch would, with my edits.
2. The undo patch takes me from the chosen patch's result back to the file that I started with.
3. Each changed line, rename, new mode and whole change is in the chosen patch if I picked it, and otherwise in the remainder, never in both.
4. Every hunk's positions and counts match its contents.
5. No two hunks of a patch that I'm given overlap or touch. They're joined into one.
6. A patch that's damaged or doesn't fit my file is refused, and never half used, whether its lines end in LF or CR LF.
7. If `git apply` or GNU patch takes my diff, it takes the parts, of one file or of the whole diff, whatever context I ask for. With no context, git needs `--unidiff-zero`. If the tool gets my diff right, it gets the parts right, so rules 1 and 2 hold for paths, modes and bytes. The exceptions are the limits in README.md.
8. A text that's accepted never gives me two patches with the same old name, or two with the same new name, or a rename whose old path is another's new path.
9. Asking for plain names changes only how names are spelled. Each part has the same files in the same order, with the same changes.

## Other rules

### Where picked lines go
- In a run of changes, each run of picked additions takes the place of the next run of picked removals. If none is left, it goes after the lines that stay.
- In the parts, each change lists its removals before its additions.
- A new file is created by the first part that has any of it. A file is deleted by the part that removes its last line.
- A line with no newline gains one for as long as other lines follow it. So a part may change a line that wasn't picked, in its newline alone. It gains the last newline that the patch shows, LF or CR LF, and LF if the patch shows none.
- A last line that a diff replaces just to add or drop its newline divides a run of changes as context would, so no picked line crosses it. If you pick a line that's appended after it, and neither of its own two lines, they come along.

### Context
- A hunk has no more context before its changes than after them, unless the patch shows that the file ends there. It shows that by a missing newline, by a last hunk with less context after it than before it, or by being taken for the whole file.
- A hunk with no context that's taken for the whole file gives parts with three lines of context, which `git apply` needs, unless you ask for another amount.
- A hunk that only removes lines, and ends with one that has no newline, always gets the line above them, if the patch shows it. If it then touches the hunk before it, they're joined.

### Reading hunks
- The new-file positions in a given patch are ignored and worked out again, so a patch from which hunks were cut by hand is accepted. Wrong counts are refused.
- Given hunks have to be in order, and may share only context. One that changes nothing is dropped.
- An empty line in a hunk is an empty line of context. A patch that stops in the middle of a line is refused.
- A CR in a hunk is always part of its line, as it is to git.

### Reading headers
- A path is a name without its prefix. Unless a rename shows where the prefix ends, the path is what the file's two names both end with, so a prefix that they share stays in it.
- A given file is missing if its name is /dev/null or its time is exactly the start of 1970, in its time zone.
- A git header with no hunks is an empty file only if its `index` line has the hash of no bytes. Otherwise it's taken to be cut off, and so is a rename or a mode whose header says that the contents change.
- When a submodule goes from one commit to another, "-dirty" is dropped, since it isn't part of the commit.
- A patch that changes nothing still counts as its file's patch. A second patch that would be refused by itself is refused for that.
- `Patch.parse` stops at a text's second patch. It fails with `:repeated_file` if that's a sound patch for the same file, and otherwise with `:several_files`.

### Reading the text between files
- Text between files is taken for a message, unless it has a line that starts a file or a hunk, or it starts with what's left of a hunk. So a patch that's cut off just after a hunk is accepted, and so is a count that's too low by just a removed "- " and some context, at the end of the text or before a message, which reads as a mail's signature.
- After a hunk, "-- " starts a signature unless nothing follows it, or the next line that's neither indented nor blank starts with "+", "-", "\ " or "diff ". Then the hunk is refused for wrong counts.
- A line of a git header is refused, and not taken for a message, if the line above it looks like a damaged `diff --git` and the change would be lost.
- A mail starts at `git format-patch`'s "From" line, or at a `Subject:` line. Its message ends at its first `---` line. If a file, a signature or the next mail comes first, as with `format-patch -p`, a line such as "Binary files … differ" counts wherever it is, unless it's indented.

### Writing headers
- Commit messages, `index` lines, timestamps and the headings after `@@` aren't in the parts. But a whole change keeps its `index` line, and so does the rename of a link that has one, since the tools need it.
- A header's lines keep their CR LF.
- A part says that a file is missing with /dev/null. But if it isn't a git diff and its two names differ, it keeps both, and gives the missing one the start of 1970 as its time.
- If both prefixes are two or more folders deep, a rename that loses its hunks keeps all but the first of them on its `rename` lines, as `git apply -p2` needs.
- If a part has a git header with nothing under it, and then a patch that isn't git's, they're parted by an empty line and the indented line `diff --git header ends here`. GNU patch would otherwise give the header's change to the second file.

### Quotes
By default, a part spells a name as the given diff did. It spells the paths on `rename` lines, and a name that a rename moved, as git does. These names get quotes too:
- A name that ends in a space, if a rename moved it, or if it stands in for the given diff's /dev/null and the other name has quotes. GNU patch would drop the space.
- In a part with no hunks, both names, if either has a space or CR LF follows them.
- In a part with no hunks and no rename, the new name, if the old one has quotes.

With plain names, a name has quotes only where rule 7 or 9 needs them. Whether a tool takes the given patch is judged for each file by itself. Inside the quotes, only `"`, `\` and control characters are escaped. A header that has `---` and `+++` lines spells a name the same way there as on its `diff --git` line, and never with quotes that it wouldn't have by default. These names keep their quotes:
- On any line, a name that's empty, that starts with `"`, or that has an LF, a CR or a zero byte.
- On the `---` and `+++` lines, and the `diff --git` line above them:
  - A name with a tab, with a space, a form feed or a vertical tab at either end, or with either of the last two inside it if it has no space.
  - A name that's spelled like /dev/null and isn't it.
  - In a diff that isn't git's, a new name that's the old one and more, as `é.new` is to `é`. git would patch the old one.
  - The names of a new or deleted file, if quotes inside them could pass for the second name on the `diff --git` line.
- On the `diff --git` line of a part with no hunks:
  - A name with a space, a tab or other white space, unless GNU patch can't take the given patch either. It can't take a binary change, or a patch with no hunks whose names had spaces and no quotes.
  - If there's no rename, names that CR LF follows, or that have a `"` or a folder that ends in a space or a tab, unless git refuses the given header for that too.
  - Names that this package couldn't otherwise tell apart.

### Speed
- Time grows in step with a diff's size, to 50,000 files.
