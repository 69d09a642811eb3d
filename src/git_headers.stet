// Reads the lines that git writes between "diff --git" and a file's contents.

part of reading

table Field     | prefix: Str {
  old_mode      | "old mode "
  new_mode      | "new mode "
  new_file      | "new file mode "
  deleted_file  | "deleted file mode "
  rename_from   | "rename from "
  rename_to     | "rename to "
  copy_from     | "copy from "
  copy_to       | "copy to "
  similarity    | "similarity index "
  dissimilarity | "dissimilarity index "
  index         | "index "
}

// The hash of no bytes, in a repository that uses SHA-1 and in one that uses SHA-256.
const empty_hashes: List<Text> = [
  "e69de29bb2d1d6434b8b29ae775ad8c2e48c5391",
  "473a0f4c3be8a93681a267e3b1e9a7dcda1185436fe141f7749120a303721813",
]

type Fields = Map<Field, List<u8>>

fn field_of(line: [u8]) -> Field? {
  Field.all.first_where(field => line.starts_with(field.prefix))
}

// The header is blank if this isn't a git diff. Like git, this takes its lines in any order.
fn Reader.read_git_header(edit self) -> GitHeader fails Problem {
  names = @read_field("diff --git ")
  var fields = Fields()
  while field_of(@peek()) is some(field) {
    if fields.has(field) { fail :bad_file_header }
    fields[field] = @read_field(field.prefix) else panic("the line has that prefix")
  }

  if fields.has(:copy_from) or fields.has(:copy_to) { fail :copied_file }

  rename = rename_in(fields)
  mode_change = pair_in(fields, :old_mode, :new_mode, :half_mode)
  if mode_change is some(mode) and not (is_mode(mode.before) and is_mode(mode.after)) {
    fail :bad_file_header
  }

  // A file that's created or deleted has only one path and one mode.
  is_kept = rename is not none or mode_change is not none
  if [fields.has(:new_file), fields.has(:deleted_file), is_kept].count(is_so => is_so) > 1 {
    fail :bad_file_header
  }

  file_mode = fields.get(:new_file) else fields.get(:deleted_file)
  action: Action = if file_mode is none {
    :modify
  } else if fields.has(:new_file) {
    :create
  } else {
    :delete
  }

  index = index_in(fields)
  GitHeader {
    names,
    action,
    file_mode,
    rename,
    mode_change,
    has_new_contents: has_new_contents(fields, index),
    index,
    has_name_lines: @is_at_names(),
  }
}

// Whether the header says that the contents change. If none follow it, they've been lost.
fn has_new_contents(fields: Fields, index: Index?) -> Bool {
  if index?.hashes is some(hashes) { return hashes.before != hashes.after }
  fields.has(:index)
    or fields.has(:dissimilarity)
    or (fields.get(:similarity) is some(share) and share != "100%")
}

fn index_in(fields: Fields) -> Index? {
  (hashes, mode) = (try fields.get(:index)).cut(' ')
  (before, after) = hashes.cut_bytes("..")
  Index { hashes: Transition { before, after: try after }, mode }
}

fn rename_in(fields: Fields) -> Transition? fails Problem {
  if fields.has(:similarity) and not fields.has(:rename_from) { fail :half_rename }
  paths = try pair_in(fields, :rename_from, :rename_to, :half_rename)
  rename = Transition { before: unquoted(paths.before), after: unquoted(paths.after) }
  if rename.before.is_empty() or rename.after.is_empty() { fail :half_rename }
  rename
}

// Returns two fields that only come together, or fails with `half` if there's just one.
fn pair_in(fields: Fields, first: Field, second: Field, half: Problem) -> Transition?
    fails Problem {
  if fields.has(first) != fields.has(second) { fail half }

  // git would refuse a part that had nothing but a change to the same thing.
  (before, after) = (try fields.get(first), try fields.get(second))
  if before == after { fail :bad_file_header }
  Transition { before, after }
}

fn is_mode(text: [u8]) -> Bool { text.parse_digits(8) is not none }

// Reads the rest of a git patch that has no --- and +++ lines. `start` is its first line.
fn Reader.read_without_hunks(edit self, start: Size, header: GitHeader) -> Patch fails ParseError {
  if notice_in(@peek()) == :no_binary_data { fail error_at(start, :no_binary_data) }

  both = header.names else panic("any other patch starts with --- and +++")
  (old_name, new_name) =
    split_names(both, header.rename) else fail error_at(start, naming_problem(header))
  file = File.of(old_name, new_name, header.action, header, newline_of(@lines[start]))
  if not names_agree(file, header) { fail error_at(start, naming_problem(header)) }

  if @read_binary_data() is some(blocks) {
    // git won't apply the data without the hashes to check it by.
    if header.index is none { fail error_at(start, :bad_file_header) }
    return Patch.of_file(file.without_hunks(:binary(blocks), header.index))
  }

  if @is_at_rest_of_file() { fail error_at(start, :bad_file_header) }
  if header.index is some(index) and is_empty_file(header.action, index.hashes) {
    return Patch.of_file(file.without_hunks(:empty_file, index))
  }

  if header.has_new_contents or (header.rename is none and header.mode_change is none) {
    fail error_at(start, :bad_file_header)
  }

  Patch.of_file(file.without_hunks(none, header.index))
}

// Whether a patch goes on after what was read of its header, perhaps past a damaged line.
fn Reader.is_at_rest_of_file(self) -> Bool {
  if @is_at("diff --git ") or is_blank(@peek()) { return false }
  @is_at_hunk_line() or field_of(@peek(1)) is not none or @peek(1).starts_with(binary_heading)
}

// Whether this is a change whose "diff --git" line is damaged, so that it would be skipped.
// A message may quote such lines too, so what's left of that line has to be above them.
fn Reader.is_at_lost_change(self) -> Bool {
  field = field_of(@peek()) else return false
  above = @lines.get(@at - 1) else return false
  if not (above.starts_with("diff ") or above.contains("--git ")) { return false }

  // Hunks are found by their --- and +++ lines, so they aren't lost.
  match field {
    :index => @peek(1).starts_with(binary_heading)
    :new_file | :deleted_file | :dissimilarity => not (@is_at_names(1) or @is_at_names(2))
    else => true
  }
}

// Only its hash tells an empty file from one whose hunks were cut off.
fn is_empty_file(action: Action, hashes: Transition) -> Bool {
  hash = if action == :create { hashes.after } else { hashes.before }
  action != :modify
    and not hash.is_empty()
    and empty_hashes.any(empty => empty.bytes.starts_with(hash))
}

// git shows a link's target or a submodule's commit as lines, but half of such a change is no good.
// This returns none for a plain file.
fn whole_change_in(hunks: [Hunk], index: Index?) -> WholeChange? fails Problem {
  mode = try index?.mode
  if mode.starts_with("100") { return none }
  if mode != link_mode and mode != submodule_mode { fail :bad_file_header }

  [hunk] = hunks else fail :bad_link_or_submodule
  if hunk.old_offset > 0 or not reaches_end_of_file(hunks) { fail :bad_link_or_submodule }
  before = hunk.lines.filter(line => line.kind.is_in_old).flat_map(line => line.text)
  after = hunk.lines.filter(line => line.kind.is_in_new).flat_map(line => line.text)
  if before.is_empty() or after.is_empty() { fail :bad_link_or_submodule }
  if mode == link_mode { return :link(Transition { before, after }) }
  :submodule(Transition { before: commit_in(before), after: commit_in(after) })
}

// "-dirty" is about the submodule's own files. An undo that expected it wouldn't apply.
fn commit_in(text: [u8]) -> List<u8> fails Problem {
  commit = text.trim_end().strip_prefix(commit_prefix) else fail :bad_link_or_submodule
  if commit.has('\n') { fail :bad_link_or_submodule }
  copy (commit.strip_suffix("-dirty") else commit)
}

// Whether all of a patch's lines name the same file, so that its parts will. The hunks after a
// rename or a new mode could otherwise be another file's.
fn names_agree(file: File, header: GitHeader) -> Bool {
  if file.rename is none and file.mode_change is none { return true }
  if file.action != :modify or header.names != concat([file.old_name, " ", file.new_name]) {
    return false
  }

  rename = file.rename else return true
  are_names_for(rename, file.old_name, file.new_name)
}

fn naming_problem(header: GitHeader) -> Problem {
  if header.rename is none { :bad_file_header } else { :rename_disagrees }
}
