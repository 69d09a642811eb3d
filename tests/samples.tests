// Diffs as git writes them, and the pieces that tests make other diffs from.

// The first line of a diff of the file x, and its --- and +++ lines.
pub const git = "diff --git a/x b/x\n"
pub const names = "--- a/x\n+++ b/x\n"

pub const mode = "old mode 100644\nnew mode 100755\n"
pub const mode_back = "old mode 100755\nnew mode 100644\n"
pub const no_newline = "\\ No newline at end of file\n"

// A hunk with no context, and one with some.
pub const a_to_b = "@@ -1 +1 @@\n-a\n+b\n"
pub const two = "@@ -1,5 +1,5 @@\n 1\n-2\n+two\n 3\n 4\n 5\n"

// These give the bytes 00 61, the bytes 00 62 62, and no bytes.
pub const old_block = "literal 2\nJcmZQb1ONbI0Ac_D\n\n"
pub const new_block = "literal 3\nKcmZQbN&)}@DFDR)\n\n"
pub const empty_block = "literal 0\nHcmV?d00001\n\n"
pub const old_hash = "daa8f618e0690a8d31f6b1f9d29a5dee879911c1"
pub const new_hash = "304e028dcb4ef002a7af60c52cc832274365948b"

// All that follows the first line of a binary file's patch.
pub const binary = "index {old_hash}..{new_hash} 100644\nGIT binary patch\n{new_block}{old_block}"

// Two commits of a submodule.
pub const ones = "1".repeat(40)
pub const twos = "2".repeat(40)

pub fn git_line(path: Str) -> Text { "diff --git a/{path} b/{path}\n" }

pub fn name_lines(path: Str) -> Text { "--- a/{path}\n+++ b/{path}\n" }

// This has four lines above its hunk.
pub fn changed(path: Str, hunk: Str = a_to_b) -> Text {
  "{git_line(path)}index 7898192..6178079 100644\n{name_lines(path)}{hunk}"
}

pub fn created(path: Str, file_mode: Str = "100644", hunk: Str = "@@ -0,0 +1 @@\n+a\n") -> Text {
  "{git_line(path)}new file mode {file_mode}\n--- /dev/null\n+++ b/{path}\n{hunk}"
}

pub fn deleted(path: Str, file_mode: Str = "100644", hunk: Str = "@@ -1 +0,0 @@\n-a\n") -> Text {
  "{git_line(path)}deleted file mode {file_mode}\n--- a/{path}\n+++ /dev/null\n{hunk}"
}

pub fn created_empty(path: Str, file_mode: Str = "100644") -> Text {
  "{git_line(path)}new file mode {file_mode}\nindex 0000000..e69de29\n"
}

pub fn deleted_empty(path: Str, file_mode: Str = "100644") -> Text {
  "{git_line(path)}deleted file mode {file_mode}\nindex e69de29..0000000\n"
}

pub fn renamed(from: Str, to: Str) -> Text {
  "diff --git a/{from} b/{to}\nrename from {from}\nrename to {to}\n"
}

pub fn link(path: Str, hashes: Str, before: Str, after: Str) -> Text {
  "{git_line(path)}index {hashes} 120000\n{name_lines(path)}"
    + "@@ -1 +1 @@\n-{before}\n{no_newline}+{after}\n{no_newline}"
}

pub fn submodule(path: Str, before: Str, after: Str) -> Text {
  "{git_line(path)}index {before[..7]}..{after[..7]} 160000\n{name_lines(path)}"
    + "@@ -1 +1 @@\n-Subproject commit {before}\n+Subproject commit {after}\n"
}

pub const envelope = "From e467e9b1ffeb3103a88f92453137b893520a66d4 Mon Sep 17 00:00:00 2001\n"
pub const signature = "-- \n2.39.5\n\n"

// One commit, as `git format-patch` writes it. With no message, it has nine lines above its diff,
// and three below it.
pub fn mail(diff: Str, message: Str = "") -> Text {
  "{envelope}From: A <a@example.org>\nDate: Wed, 6 Jan 2027 15:37:31 +0000\n"
    + "Subject: [PATCH] Mend\n\n{message}"
    + "---\n f | 2 +-\n 1 file changed, 1 insertion(+), 1 deletion(-)\n\n{diff}{signature}"
}
