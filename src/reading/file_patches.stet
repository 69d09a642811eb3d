// Reads one file's patch, and checks that its header, its names and its contents agree.

part of reading

// Damage inside a hunk or binary data is a ParseError that has its own line. Any other problem is
// the whole patch's, and is given its first line here.
fn Reader.read_file(edit self) -> Patch fails ParseError {
  start = @at
  {
    header = @read_git_header()
    if header.has_name_lines {
      @read_with_hunks(header)
    } else {
      @read_without_hunks(header, newline_of(@lines[start]))
    }
  } catch Problem(problem) {
    fail error_at(start, problem)
  }
}

// Reads the rest of a patch, from its --- and +++ lines.
fn Reader.read_with_hunks(edit self, header: GitHeader) -> Patch fails Problem | ParseError {
  before = parse_side(@lines[@at])
  after = parse_side(@lines[@at + 1])
  newline = newline_of(@lines[@at + 1])
  @at += 2
  if not @is_at("@@") { fail Problem.bad_file_header }

  patch = @read_hunks()
  action = action_of(before, after, patch.hunks) else fail Problem.not_whole_file
  if header.file_mode is not none and action == :modify { fail Problem.bad_file_header }

  file = checked_file(names_of(before.name, after.name, header.names), action, header, newline)
  change = whole_change_in(patch.hunks, header.index) else return patch.with_file(file)
  Patch.of_file(file.without_hunks(change, header.index))
}

// Reads the rest of a git patch that has no --- and +++ lines.
fn Reader.read_without_hunks(edit self, header: GitHeader, newline: Newline) -> Patch
    fails Problem | ParseError {
  if notice_in(@peek()) == :no_binary_data { fail Problem.no_binary_data }

  both = header.names else panic("any other patch starts with --- and +++")
  file = checked_file(split_names(both, header.rename), header.action, header, newline)
  Patch.of_file(file.without_hunks(@read_whole_change(header), header.index))
}

// Reads what a patch with no hunks does to the contents. That's none for just a rename or a mode.
fn Reader.read_whole_change(edit self, header: GitHeader) -> WholeChange?
    fails Problem | ParseError {
  if @read_binary_data() is some(blocks) {
    // git won't apply the data without the hashes to check it by.
    if header.index is none { fail Problem.bad_file_header }
    return :binary(blocks)
  }

  if @is_at_rest_of_file() { fail Problem.bad_file_header }
  if header.index is some(index) and is_empty_file(header.action, index.hashes) {
    return :empty_file
  }

  if header.has_new_contents or (header.rename is none and header.mode_change is none) {
    fail Problem.bad_file_header
  }

  none
}

// Whether a patch goes on after what was read of its header, perhaps past a damaged line.
fn Reader.is_at_rest_of_file(self) -> Bool {
  if @is_at("diff --git ") or is_blank(@peek()) { return false }
  @is_at_hunk_line() or field_of(@peek(1)) is not none or @peek(1).starts_with(binary_heading)
}

// Fails unless the file's old and new name were found, and agree with the rest of its header.
fn checked_file(
  take names: (List<u8>, List<u8>)?,
  action: Action,
  header: GitHeader,
  newline: Newline,
) -> File fails Problem {
  problem: Problem = if header.rename is none { :bad_file_header } else { :rename_disagrees }
  (old_name, new_name) = names else fail problem
  file = File.of(old_name, new_name, action, header, newline)
  if not names_agree(file, header) { fail problem }
  file
}

// Whether all of a patch's lines name the same file, so that its parts will. The hunks after a
// rename or a new mode could otherwise be another file's.
fn names_agree(file: File, header: GitHeader) -> Bool {
  if file.rename is none and file.mode_change is none { return true }
  if file.action != :modify or header.names != concat([file.old_name, " ", file.new_name]) {
    return false
  }

  rename = file.rename else return true
  are_names_for(rename, file.old_name, file.new_name)
}

fn newline_of(line: [u8]) -> Newline {
  if line.ends_with("\r\n") { :crlf } else { :lf }
}

// A --- or +++ line. It says that there's no file by the name /dev/null, or as `diff -N` does, by
// giving the start of 1970, in any time zone, as the file's time.
type Side { name: List<u8>?, is_at_epoch: Bool }

fn parse_side(line: [u8]) -> Side {
  (name, stamp) = cut_stamp(line["--- ".size..].trim_end_chars(line_endings))
  Side {
    name: if name == "/dev/null" { none } else { copy name },
    is_at_epoch: stamp is some(t) and is_epoch(t),
  }
}

fn action_of(before: Side, after: Side, hunks: [Hunk]) -> Action? {
  could_create = hunks is [only] and only.old_offset == 0 and only.old_count() == 0
  could_delete = hunks is [only] and only.old_offset == 0 and only.new_count() == 0
  if (before.name is none and not could_create) or (after.name is none and not could_delete) {
    return none
  }

  if could_create and (before.name is none or before.is_at_epoch) { return :create }
  if could_delete and (after.name is none or after.is_at_epoch) { return :delete }
  :modify
}

// Finds a name for a side that has none. git has both on its "diff --git" line.
fn names_of(before: List<u8>?, after: List<u8>?, git_names: List<u8>?) -> (List<u8>, List<u8>)? {
  if before is some(old_name) and after is some(new_name) { return (old_name, new_name) }
  known = try (before else after)
  both = git_names else return (known, known)
  if before is none {
    (copy (try both.strip_suffix(concat([" ", known]))), known)
  } else {
    (known, copy (try both.strip_prefix(concat([known, " "]))))
  }
}
