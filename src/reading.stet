// Reads a unified diff.

part binary_data, git_headers, notices

import time
import ./context { reaches_end_of_file }
import ./files {
  Action, File, GitHeader, Index, Transition, WholeChange, binary_heading, commit_prefix, link_mode,
  submodule_mode,
}
import ./hunks { Hunk, Line, LineKind, Newline, has_newline }
import ./names { are_names_for, split_names, unquoted }
import ./patches { Flaw, Patch, are_for_different_files }

const line_endings = ascii_set("\r\n")
const local_time_size = "1970-01-01 00:00:00".size

pub type Problem =
  | no_patch
  | several_files
  | repeated_file
  | bad_file_header
  | copied_file
  | half_rename
  | rename_disagrees
  | half_mode
  | bad_link_or_submodule
  | no_binary_data
  | bad_binary_data
  | no_submodule_patch
  | not_regular_files
  | not_whole_file
  | bad_hunk_header
  | wrong_counts
  | cut_short
  | unexpected_line
  | invalid_hunk(Flaw)

// Lines are counted from 1.
pub data ParseError { line_number: Size, problem: Problem }

ParseError is Shown {
  fn text(self) -> Text {
    reason = match @problem {
      :no_patch => "this isn't a unified diff"
      :several_files => "another file starts here, so use Patch.parse_files"
      :repeated_file => "this file already has a patch, so each commit has to be divided by itself"
      :bad_file_header => "this file header can't be read, or has no hunks"
      :copied_file => "a copy can't be divided, so make the diff without -C"
      :half_rename => "this rename lacks its \"rename from\" or its \"rename to\""
      :rename_disagrees => "this rename's lines disagree with the patch's other names"
      :half_mode => "this file has only one of \"old mode\" and \"new mode\""
      :bad_link_or_submodule =>
        "this doesn't hold all of a link's old and new target, or a submodule's commits"
      :no_binary_data => "this binary file's data isn't in the diff, so use git diff --binary"
      :bad_binary_data =>
        "this binary data is damaged: it lacks a direction or a closing empty line, "
          + "or has a line of the wrong length"
      :no_submodule_patch =>
        "this submodule's change isn't in the diff, so use git diff --submodule=short"
      :not_regular_files =>
        "this change to a link or to a file's kind isn't in the diff, so use git diff --binary, "
          + "with --no-index for two folders"
      :not_whole_file => "this creates or deletes a file, but doesn't hold all of it"
      :bad_hunk_header => "this hunk header can't be read"
      :wrong_counts => "this hunk's counts don't match its lines"
      :cut_short => "the patch stops in the middle of a line"
      :unexpected_line => "this line doesn't belong here"
      :invalid_hunk(flaw) => flaw.description
    }

    "line {@line_number}: {reason}"
  }
}

// `at` is the index of the next line to read.
type Reader { lines: List<[u8]>, at: Size = 0 }

fn Reader.new(text: [u8]) -> Reader fails ParseError {
  lines = text.split_inclusive('\n')
  if not text.is_empty() and not has_newline(text) { fail error_at(lines.size - 1, :cut_short) }
  Reader { lines }
}

internal fn read_patch(text: [u8]) -> Patch fails ParseError {
  var reader = Reader(text)
  if reader.is_blank_from_here() or reader.is_at("@@") {
    patch = reader.read_hunks()
    if not reader.is_blank_from_here() { fail error_at(reader.at, :unexpected_line) }
    return patch
  }

  if not reader.find_file() { fail error_at(0, :no_patch) }
  patch = reader.read_file()
  if not reader.find_file() { return patch }

  // A second patch is refused either way, but Patch.parse_files is no help if it's for this file.
  start = reader.at
  second = reader.read_file() catch _ { fail error_at(start, :several_files) }
  var seen = SeenNames {}
  are_different = seen.add(patch) and seen.add(second)
  fail error_at(start, if are_different { :several_files } else { :repeated_file })
}

internal fn read_patches(text: [u8]) -> List<Patch> fails ParseError {
  claim if succeeds { are_for_different_files(result) }

  var reader = Reader(text), patches = List<Patch>(), seen = SeenNames {}
  if reader.is_at("@@") { return [read_patch(text)] }
  while reader.find_file() {
    invariant every earlier in patches { seen.has(earlier) }

    start = reader.at
    patch = reader.read_file()

    // The parts of a file's second patch would expect all of its first, and not just a chosen part.
    if not seen.add(patch) { fail error_at(start, :repeated_file) }
    patches.push(patch)
  }

  if patches.is_empty() and not is_blank(text) { fail error_at(0, :no_patch) }
  patches
}

// The paths are those of renames.
type SeenNames {
  old_names: Set<List<u8>> = Set(),
  new_names: Set<List<u8>> = Set(),
  old_paths: Set<List<u8>> = Set(),
  new_paths: Set<List<u8>> = Set(),
}

spec fn SeenNames.has(self, patch: Patch) -> Bool {
  patch.file is some(file)
    and @old_names.has(file.old_name)
    and @new_names.has(file.new_name)
    and if file.rename is some(rename) {
      @old_paths.has(rename.before) and @new_paths.has(rename.after)
    }
}

// Returns false if an earlier patch had the same old name or the same new name, or if one rename
// starts where another ends.
fn SeenNames.add(edit self, patch: Patch) -> Bool {
  file = patch.file else panic("it was read with a header")
  if file.rename is some(rename) {
    if @new_paths.has(rename.before) or @old_paths.has(rename.after) { return false }
    @old_paths.add(rename.before)
    @new_paths.add(rename.after)
  }

  @old_names.add(file.old_name) and @new_names.add(file.new_name)
}

fn error_at(index: Size, problem: Problem) -> ParseError {
  ParseError { line_number: index + 1, problem }
}

// Returns the next line, or a later one. It's empty past the end of the text.
fn Reader.peek(self, ahead: Size = 0) -> [u8] { @lines.get(@at + ahead) else "".bytes }

fn Reader.is_at(self, prefix: [u8]) -> Bool { @peek().starts_with(prefix) }

fn is_blank(text: [u8]) -> Bool { text.trim().is_empty() }

fn Reader.is_blank_from_here(self) -> Bool { @lines[@at..].all(line => is_blank(line)) }

fn Reader.is_at_names(self, ahead: Size = 0) -> Bool {
  @peek(ahead).starts_with("--- ") and @peek(ahead + 1).starts_with("+++ ")
}

fn Reader.is_at_file(self, ahead: Size = 0) -> Bool {
  @peek(ahead).starts_with("diff --git ") or @is_at_names(ahead)
}

// If the next line has this prefix, returns the rest of it without its ending.
fn Reader.read_field(edit self, prefix: [u8]) -> List<u8>? {
  rest = try (try @lines.get(@at)).strip_prefix(prefix)
  field = copy rest.trim_end_chars(line_endings)
  @at += 1
  field
}

// Skips text such as a commit message, and returns whether a file follows it. It won't skip a
// change, since that would be missing from every part.
fn Reader.find_file(edit self) -> Bool fails ParseError {
  var message_end: Size = 0
  while @at < @lines.size {
    if @is_at_file() { return true }
    if @is_at("@@ -") { fail error_at(@at, :unexpected_line) }
    if @is_at_lost_change() { fail error_at(@at - 1, :bad_file_header) }
    if @at >= message_end {
      if notice_in(@peek()) is some(problem) { fail error_at(@at, problem) }
      if @end_of_message() is some(end) { message_end = end }
    }

    @at += 1
  }

  false
}

fn Reader.read_file(edit self) -> Patch fails ParseError {
  start = @at
  header = @read_git_header() catch problem { fail error_at(start, problem) }
  if not @is_at_names() { return @read_without_hunks(start, header) }

  before = parse_side(@lines[@at])
  after = parse_side(@lines[@at + 1])
  newline = newline_of(@lines[@at + 1])
  @at += 2
  if not @is_at("@@") { fail error_at(start, :bad_file_header) }

  patch = @read_hunks()
  action = action_of(before, after, patch.hunks) else fail error_at(start, :not_whole_file)
  if header.file_mode is not none and action == :modify { fail error_at(start, :bad_file_header) }
  (old_name, new_name) = names_of(before.name, after.name, header.names)
    else fail error_at(start, naming_problem(header))
  file = File.of(old_name, new_name, action, header, newline)
  if not names_agree(file, header) { fail error_at(start, naming_problem(header)) }
  change = whole_change_in(patch.hunks, header.index) catch problem {
    fail error_at(start, problem)
  }

  if change is none { return patch.with_file(file) }
  Patch.of_file(file.without_hunks(change, header.index))
}

fn newline_of(line: [u8]) -> Newline {
  if line.ends_with("\r\n") { :crlf } else { :lf }
}

// A --- or +++ line. It says that there's no file by the name /dev/null, or as `diff -N` does, by
// giving the start of 1970, in any time zone, as the file's time.
type Side { name: List<u8>?, is_at_epoch: Bool }

fn parse_side(line: [u8]) -> Side {
  (name, stamp) = cut_stamp(line["--- ".size..].trim_end_chars(line_endings))
  Side {
    name: if name == "/dev/null" { none } else { copy name },
    is_at_epoch: stamp is some(t) and is_epoch(t),
  }
}

// Separates a name from any timestamp. The tab between them is spaces in a diff that was copied
// from a terminal.
fn cut_stamp(field: [u8]) -> ([u8], [u8]?) {
  if field.has('\t') { return field.cut('\t') }
  for at in reverse 0..field.size {
    if field[at] == ' ' and local_time(field[at + 1..]) is not none {
      return (field[..at].trim_end(), field[at + 1..])
    }
  }

  (field, none)
}

// Reads the date and time that a timestamp starts with, as if they were in UTC.
fn local_time(stamp: [u8]) -> Moment? {
  time.parse(concat([(try stamp.slice(0, local_time_size)).replace(" ", "T"), "Z"]))
}

fn is_epoch(stamp: [u8]) -> Bool {
  local = local_time(stamp) else return false
  (fraction, zone) = stamp[local_time_size..].trim_end().cut(' ')
  if local.seconds() % 60 != 0 or fraction.any(byte => byte is '1'..='9') { return false }

  // At the epoch, a clock shows just its zone's offset. If no zone is given, any real one will do.
  minutes = local.seconds() / 60
  offset = zone else return minutes % 15 == 0 and minutes.abs() <= 14 * 60
  offset.replace(":", "").to_int() == minutes / 60 * 100 + minutes % 60
}

fn action_of(before: Side, after: Side, hunks: [Hunk]) -> Action? {
  could_create = hunks is [only] and only.old_offset == 0 and only.old_count() == 0
  could_delete = hunks is [only] and only.old_offset == 0 and only.new_count() == 0
  if (before.name is none and not could_create) or (after.name is none and not could_delete) {
    return none
  }

  if could_create and (before.name is none or before.is_at_epoch) { return :create }
  if could_delete and (after.name is none or after.is_at_epoch) { return :delete }
  :modify
}

// Finds a name for a side that has none. git has both on its "diff --git" line.
fn names_of(before: List<u8>?, after: List<u8>?, git_names: List<u8>?) -> (List<u8>, List<u8>)? {
  if before is some(old_name) and after is some(new_name) { return (old_name, new_name) }
  known = try (before else after)
  both = git_names else return (known, known)
  if before is none {
    (copy (try both.strip_suffix(concat([" ", known]))), known)
  } else {
    (known, copy (try both.strip_prefix(concat([known, " "]))))
  }
}

fn Reader.read_hunks(edit self) -> Patch fails ParseError {
  var hunks = List<Hunk>(), starts = List<Size>()
  while @is_at("@@") {
    starts.push(@at)
    hunks.push(@read_hunk())
  }

  // What's left of a hunk's header would otherwise be skipped as a message, and so would the hunk.
  if @is_at_damaged_hunk() { fail error_at(@at, :bad_hunk_header) }
  Patch(hunks) catch e { fail error_at(starts[e.hunk], :invalid_hunk(e.flaw)) }
}

fn Reader.read_hunk(edit self) -> Hunk fails ParseError {
  start = @at
  (before, after) = parse_header(@lines[start]) else fail error_at(start, :bad_hunk_header)
  @at += 1

  var lines = List<Line>(), old_left = before.count, new_left = after.count
  while old_left > 0 or new_left > 0 {
    line = @read_line() else fail error_at(start, :wrong_counts)
    if line.kind.is_in_old { old_left -= 1 }
    if line.kind.is_in_new { new_left -= 1 }
    if old_left < 0 or new_left < 0 { fail error_at(start, :wrong_counts) }
    lines.push(line)
  }

  // If the counts were too low, the rest of the change would be lost.
  while @is_at("\n") or @is_at("\r\n") { @at += 1 }
  if @is_at_hunk_line() { fail error_at(start, :wrong_counts) }
  Hunk { old_offset: before.offset, new_offset: after.offset, lines }
}

fn Reader.is_at_hunk_line(self) -> Bool {
  (has_mark(@peek()) or @is_at("\\ ")) and not @is_at_signature() and not @is_at_names()
}

fn has_mark(line: [u8]) -> Bool { LineKind.all.any(kind => line.first() == kind.mark) }

fn is_signature_mark(line: [u8]) -> Bool { line == "-- \n" or line == "-- \r\n" }

// "-- " ends a patch that's sent by mail. With no signature after it, it's the removal of "- ".
fn Reader.is_at_signature(self) -> Bool {
  if not is_signature_mark(@peek()) or @peek(1).is_empty() { return false }

  // An indented or empty line could be a signature's or a hunk's, so the first other one decides.
  next = @lines[@at + 1..].first_where(line => not line.starts_with(" ") and not is_blank(line))
    else return true
  not ["+", "-", "\\ ", "diff "].any(prefix => next.starts_with(prefix))
}

fn Reader.is_at_damaged_hunk(self) -> Bool {
  @peek().contains("@@") and has_mark(@peek(1)) and not @is_at_names() and not @is_at_names(1)
}

// Returns none if the next line can't be part of a hunk.
fn Reader.read_line(edit self) -> Line? fails ParseError {
  raw = try @lines.get(@at)

  // Editors and mailers strip the space from an empty line of context.
  var line = if raw == "\n" or raw == "\r\n" {
    Line { kind: :context, text: raw }
  } else {
    Line { kind: try LineKind.all.first_where(kind => kind.mark == raw[0]), text: raw[1..] }
  }

  @at += 1

  // This is "\ No newline at end of file", whose words depend on the writer's language.
  if @is_at("\\") {
    _ = line.text.pop()
    @at += 1
  }

  line
}

type Range { offset: Int, count: Int }

// Reads "@@ -1,4 +1,5 @@", and ignores any heading after it.
fn parse_header(line: [u8]) -> (Range, Range)? {
  ["@@", before, after, "@@", ..] = line.words().list() else return none
  (try parse_range(try before.strip_prefix("-")), try parse_range(try after.strip_prefix("+")))
}

fn parse_range(text: [u8]) -> Range? {
  (first, second) = text.cut(',')
  number = try first.parse_digits(10)
  count = if second is some(digits) { try digits.parse_digits(10) } else { 1 }

  // A range gives the number of its first line, or if it's empty, that of the line before it.
  Range { offset: if count == 0 { number } else { number - 1 }, count }
}
