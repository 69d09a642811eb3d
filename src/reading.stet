// Reads a unified diff.

part binary_data, git_headers, notices

import ./context { reaches_end_of_file }
import ./files {
  Action, File, GitHeader, Index, Transition, WholeChange, binary_heading, commit_prefix, link_mode,
  submodule_mode,
}
import ./hunks { Hunk, Line, LineKind, Newline, has_newline }
import ./names { are_names_for, split_names, unquoted }
import ./parse_errors { ParseError, Problem, error_at }
import ./patches { Patch, are_for_different_files }
import ./repeats { SeenNames }
import ./timestamps { cut_stamp, is_epoch }

const line_endings = ascii_set("\r\n")

// `at` is the index of the next line to read.
type Reader { lines: List<[u8]>, at: Size = 0 }

fn Reader.new(text: [u8]) -> Reader fails ParseError {
  lines = text.split_inclusive('\n')
  if not text.is_empty() and not has_newline(text) { fail error_at(lines.size - 1, :cut_short) }
  Reader { lines }
}

internal fn read_patch(text: [u8]) -> Patch fails ParseError {
  var reader = Reader(text)
  if reader.is_blank_from_here() or reader.is_at("@@") {
    patch = reader.read_hunks()
    if not reader.is_blank_from_here() { fail error_at(reader.at, :unexpected_line) }
    return patch
  }

  if not reader.find_file() { fail error_at(0, :no_patch) }
  patch = reader.read_file()
  if not reader.find_file() { return patch }

  // A second patch is refused either way, but Patch.parse_files is no help if it's for this file.
  start = reader.at
  second = reader.read_file() catch _ { fail error_at(start, :several_files) }
  var seen = SeenNames {}
  are_different = seen.add(patch) and seen.add(second)
  fail error_at(start, if are_different { :several_files } else { :repeated_file })
}

internal fn read_patches(text: [u8]) -> List<Patch> fails ParseError {
  claim if succeeds { are_for_different_files(result) }

  var reader = Reader(text), patches = List<Patch>(), seen = SeenNames {}
  if reader.is_at("@@") { return [read_patch(text)] }
  while reader.find_file() {
    invariant every earlier in patches { seen.has(earlier) }

    start = reader.at
    patch = reader.read_file()

    // The parts of a file's second patch would expect all of its first, and not just a chosen part.
    if not seen.add(patch) { fail error_at(start, :repeated_file) }
    patches.push(patch)
  }

  if patches.is_empty() and not is_blank(text) { fail error_at(0, :no_patch) }
  patches
}

// Returns the next line, or a later one. It's empty past the end of the text.
fn Reader.peek(self, ahead: Size = 0) -> [u8] { @lines.get(@at + ahead) else "".bytes }

fn Reader.is_at(self, prefix: [u8]) -> Bool { @peek().starts_with(prefix) }

fn is_blank(text: [u8]) -> Bool { text.trim().is_empty() }

fn Reader.is_blank_from_here(self) -> Bool { @lines[@at..].all(line => is_blank(line)) }

fn Reader.is_at_names(self, ahead: Size = 0) -> Bool {
  @peek(ahead).starts_with("--- ") and @peek(ahead + 1).starts_with("+++ ")
}

fn Reader.is_at_file(self, ahead: Size = 0) -> Bool {
  @peek(ahead).starts_with("diff --git ") or @is_at_names(ahead)
}

// If the next line has this prefix, returns the rest of it without its ending.
fn Reader.read_field(edit self, prefix: [u8]) -> List<u8>? {
  rest = try (try @lines.get(@at)).strip_prefix(prefix)
  field = copy rest.trim_end_chars(line_endings)
  @at += 1
  field
}

// Skips text such as a commit message, and returns whether a file follows it. It won't skip a
// change, since that would be missing from every part.
fn Reader.find_file(edit self) -> Bool fails ParseError {
  var message_end: Size = 0
  while @at < @lines.size {
    if @is_at_file() { return true }
    if @is_at("@@ -") { fail error_at(@at, :unexpected_line) }
    if @is_at_lost_change() { fail error_at(@at - 1, :bad_file_header) }
    if @at >= message_end {
      if notice_in(@peek()) is some(problem) { fail error_at(@at, problem) }
      if @end_of_message() is some(end) { message_end = end }
    }

    @at += 1
  }

  false
}

fn Reader.read_file(edit self) -> Patch fails ParseError {
  start = @at
  header = @read_git_header() catch problem { fail error_at(start, problem) }
  if not @is_at_names() { return @read_without_hunks(start, header) }

  before = parse_side(@lines[@at])
  after = parse_side(@lines[@at + 1])
  newline = newline_of(@lines[@at + 1])
  @at += 2
  if not @is_at("@@") { fail error_at(start, :bad_file_header) }

  patch = @read_hunks()
  action = action_of(before, after, patch.hunks) else fail error_at(start, :not_whole_file)
  if header.file_mode is not none and action == :modify { fail error_at(start, :bad_file_header) }
  (old_name, new_name) = names_of(before.name, after.name, header.names)
    else fail error_at(start, naming_problem(header))
  file = File.of(old_name, new_name, action, header, newline)
  if not names_agree(file, header) { fail error_at(start, naming_problem(header)) }
  change = whole_change_in(patch.hunks, header.index) catch problem {
    fail error_at(start, problem)
  }

  if change is none { return patch.with_file(file) }
  Patch.of_file(file.without_hunks(change, header.index))
}

fn newline_of(line: [u8]) -> Newline {
  if line.ends_with("\r\n") { :crlf } else { :lf }
}

// A --- or +++ line. It says that there's no file by the name /dev/null, or as `diff -N` does, by
// giving the start of 1970, in any time zone, as the file's time.
type Side { name: List<u8>?, is_at_epoch: Bool }

fn parse_side(line: [u8]) -> Side {
  (name, stamp) = cut_stamp(line["--- ".size..].trim_end_chars(line_endings))
  Side {
    name: if name == "/dev/null" { none } else { copy name },
    is_at_epoch: stamp is some(t) and is_epoch(t),
  }
}

fn action_of(before: Side, after: Side, hunks: [Hunk]) -> Action? {
  could_create = hunks is [only] and only.old_offset == 0 and only.old_count() == 0
  could_delete = hunks is [only] and only.old_offset == 0 and only.new_count() == 0
  if (before.name is none and not could_create) or (after.name is none and not could_delete) {
    return none
  }

  if could_create and (before.name is none or before.is_at_epoch) { return :create }
  if could_delete and (after.name is none or after.is_at_epoch) { return :delete }
  :modify
}

// Finds a name for a side that has none. git has both on its "diff --git" line.
fn names_of(before: List<u8>?, after: List<u8>?, git_names: List<u8>?) -> (List<u8>, List<u8>)? {
  if before is some(old_name) and after is some(new_name) { return (old_name, new_name) }
  known = try (before else after)
  both = git_names else return (known, known)
  if before is none {
    (copy (try both.strip_suffix(concat([" ", known]))), known)
  } else {
    (known, copy (try both.strip_prefix(concat([known, " "]))))
  }
}

fn Reader.read_hunks(edit self) -> Patch fails ParseError {
  var hunks = List<Hunk>(), starts = List<Size>()
  while @is_at("@@") {
    starts.push(@at)
    hunks.push(@read_hunk())
  }

  // What's left of a hunk's header would otherwise be skipped as a message, and so would the hunk.
  if @is_at_damaged_hunk() { fail error_at(@at, :bad_hunk_header) }
  Patch(hunks) catch e { fail error_at(starts[e.hunk], :invalid_hunk(e.flaw)) }
}

fn Reader.read_hunk(edit self) -> Hunk fails ParseError {
  start = @at
  (before, after) = parse_header(@lines[start]) else fail error_at(start, :bad_hunk_header)
  @at += 1

  var lines = List<Line>(), old_left = before.count, new_left = after.count
  while old_left > 0 or new_left > 0 {
    line = @read_line() else fail error_at(start, :wrong_counts)
    if line.kind.is_in_old { old_left -= 1 }
    if line.kind.is_in_new { new_left -= 1 }
    if old_left < 0 or new_left < 0 { fail error_at(start, :wrong_counts) }
    lines.push(line)
  }

  // If the counts were too low, the rest of the change would be lost.
  while @is_at("\n") or @is_at("\r\n") { @at += 1 }
  if @is_at_hunk_line() { fail error_at(start, :wrong_counts) }
  Hunk { old_offset: before.offset, new_offset: after.offset, lines }
}

fn Reader.is_at_hunk_line(self) -> Bool {
  (has_mark(@peek()) or @is_at("\\ ")) and not @is_at_signature() and not @is_at_names()
}

fn has_mark(line: [u8]) -> Bool { LineKind.all.any(kind => line.first() == kind.mark) }

fn is_signature_mark(line: [u8]) -> Bool { line == "-- \n" or line == "-- \r\n" }

// "-- " ends a patch that's sent by mail. With no signature after it, it's the removal of "- ".
fn Reader.is_at_signature(self) -> Bool {
  if not is_signature_mark(@peek()) or @peek(1).is_empty() { return false }

  // An indented or empty line could be a signature's or a hunk's, so the first other one decides.
  next = @lines[@at + 1..].first_where(line => not line.starts_with(" ") and not is_blank(line))
    else return true
  not ["+", "-", "\\ ", "diff "].any(prefix => next.starts_with(prefix))
}

fn Reader.is_at_damaged_hunk(self) -> Bool {
  @peek().contains("@@") and has_mark(@peek(1)) and not @is_at_names() and not @is_at_names(1)
}

// Returns none if the next line can't be part of a hunk.
fn Reader.read_line(edit self) -> Line? fails ParseError {
  raw = try @lines.get(@at)

  // Editors and mailers strip the space from an empty line of context.
  var line = if raw == "\n" or raw == "\r\n" {
    Line { kind: :context, text: raw }
  } else {
    Line { kind: try LineKind.all.first_where(kind => kind.mark == raw[0]), text: raw[1..] }
  }

  @at += 1

  // This is "\ No newline at end of file", whose words depend on the writer's language.
  if @is_at("\\") {
    _ = line.text.pop()
    @at += 1
  }

  line
}

type Range { offset: Int, count: Int }

// Reads "@@ -1,4 +1,5 @@", and ignores any heading after it.
fn parse_header(line: [u8]) -> (Range, Range)? {
  ["@@", before, after, "@@", ..] = line.words().list() else return none
  (try parse_range(try before.strip_prefix("-")), try parse_range(try after.strip_prefix("+")))
}

fn parse_range(text: [u8]) -> Range? {
  (first, second) = text.cut(',')
  number = try first.parse_digits(10)
  count = if second is some(digits) { try digits.parse_digits(10) } else { 1 }

  // A range gives the number of its first line, or if it's empty, that of the line before it.
  Range { offset: if count == 0 { number } else { number - 1 }, count }
}
