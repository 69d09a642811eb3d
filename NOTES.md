# Notes

## Open questions
- **Are the spec's "items" always lines?** Taken as yes. A line is any bytes, so a file needn't be UTF-8.
- **Where does an edited line go if it isn't picked?** Taken as the remainder. Editing a line changes the whole patch, and doesn't pick it.

## Rules that must always hold
1. Applying the chosen patch and then the remainder gives me exactly what the whole patch would, with my edits.
2. The undo patch takes me from the chosen patch's result back to the file that I started with.
3. What I picked is in the chosen patch, and what I didn't pick isn't.
4. Every hunk's positions and counts match its contents.
5. No two hunks of a patch that I'm given overlap or touch. They're joined into one.
6. A patch that's damaged or doesn't fit my file is refused, and never half used.
