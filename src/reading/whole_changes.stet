// Recognizes an empty file, a link or a submodule, whose change can't be divided.

part of reading

// The hash of no bytes, in a repository that uses SHA-1 and in one that uses SHA-256.
const empty_hashes: List<Text> = [
  "e69de29bb2d1d6434b8b29ae775ad8c2e48c5391",
  "473a0f4c3be8a93681a267e3b1e9a7dcda1185436fe141f7749120a303721813",
]

// Only its hash tells an empty file from one whose hunks were cut off.
fn is_empty_file(action: Action, hashes: Transition) -> Bool {
  hash = if action == :create { hashes.after } else { hashes.before }
  action != :modify
    and not hash.is_empty()
    and empty_hashes.any(empty => empty.bytes.starts_with(hash))
}

// git shows a link's target or a submodule's commit as lines, but half of such a change is no good.
// This returns none for a plain file.
fn whole_change_in(hunks: [Hunk], index: Index?) -> WholeChange? fails Problem {
  mode = try index?.mode
  if mode.starts_with("100") { return none }
  if mode != link_mode and mode != submodule_mode { fail :bad_file_header }

  [hunk] = hunks else fail :bad_link_or_submodule
  if hunk.old_offset > 0 or not reaches_end_of_file(hunks) { fail :bad_link_or_submodule }
  before = hunk.lines.filter(line => line.kind.is_in_old).flat_map(line => line.text)
  after = hunk.lines.filter(line => line.kind.is_in_new).flat_map(line => line.text)
  if before.is_empty() or after.is_empty() { fail :bad_link_or_submodule }
  if mode == link_mode { return :link(Transition { before, after }) }
  :submodule(Transition { before: commit_in(before), after: commit_in(after) })
}

// "-dirty" is about the submodule's own files. An undo that expected it wouldn't apply.
fn commit_in(text: [u8]) -> List<u8> fails Problem {
  commit = text.trim_end().strip_prefix(commit_prefix) else fail :bad_link_or_submodule
  if commit.has('\n') { fail :bad_link_or_submodule }
  copy (commit.strip_suffix("-dirty") else commit)
}
