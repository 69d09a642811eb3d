// Reads a unified diff. This file goes from one file's patch to the next, and its parts in
// reading/ read what it meets on the way.

part reading/between_files, reading/notices
part reading/file_patches, reading/git_headers, reading/hunk_lines
part reading/binary_data, reading/whole_changes

import ./context { reaches_end_of_file }
import ./files {
  Action, File, GitHeader, Index, Transition, WholeChange, binary_heading, commit_prefix, link_mode,
  submodule_mode,
}
import ./hunks { Hunk, Line, LineKind, Newline, has_newline }
import ./names { are_names_for, split_names, unquoted }
import ./parse_errors { ParseError, Problem, error_at }
import ./patches { Patch, are_for_different_files }
import ./repeats { SeenNames }
import ./timestamps { cut_stamp, is_epoch }

const line_endings = ascii_set("\r\n")

// `at` is the index of the next line to read.
type Reader { lines: List<[u8]>, at: Size = 0 }

fn Reader.new(text: [u8]) -> Reader fails ParseError {
  lines = text.split_inclusive('\n')
  if not text.is_empty() and not has_newline(text) { fail error_at(lines.size - 1, :cut_short) }
  Reader { lines }
}

internal fn read_patch(text: [u8]) -> Patch fails ParseError {
  var reader = Reader(text)
  if reader.is_blank_from_here() or reader.is_at("@@") {
    patch = reader.read_hunks()
    if not reader.is_blank_from_here() { fail error_at(reader.at, :unexpected_line) }
    return patch
  }

  if not reader.find_file() { fail error_at(0, :no_patch) }
  patch = reader.read_file()
  if not reader.find_file() { return patch }

  // A second patch is refused either way, but Patch.parse_files is no help if it's for this file.
  start = reader.at
  second = reader.read_file() catch _ { fail error_at(start, :several_files) }
  var seen = SeenNames()
  are_different = seen.add(patch) and seen.add(second)
  fail error_at(start, if are_different { :several_files } else { :repeated_file })
}

internal fn read_patches(text: [u8]) -> List<Patch> fails ParseError {
  claim if succeeds { are_for_different_files(result) }

  var reader = Reader(text), patches = List<Patch>(), seen = SeenNames()
  if reader.is_at("@@") { return [read_patch(text)] }
  while reader.find_file() {
    invariant every earlier in patches { seen.has(earlier) }

    start = reader.at
    patch = reader.read_file()

    // The parts of a file's second patch would expect all of its first, and not just a chosen part.
    if not seen.add(patch) { fail error_at(start, :repeated_file) }
    patches.push(patch)
  }

  if patches.is_empty() and not is_blank(text) { fail error_at(0, :no_patch) }
  patches
}

// Returns the next line, or a later one. It's empty past the end of the text.
fn Reader.peek(self, ahead: Size = 0) -> [u8] { @lines.get(@at + ahead) else "".bytes }

fn Reader.is_at(self, prefix: [u8]) -> Bool { @peek().starts_with(prefix) }

fn is_blank(text: [u8]) -> Bool { text.trim().is_empty() }

fn Reader.is_blank_from_here(self) -> Bool { @lines[@at..].all(line => is_blank(line)) }

fn Reader.is_at_names(self, ahead: Size = 0) -> Bool {
  @peek(ahead).starts_with("--- ") and @peek(ahead + 1).starts_with("+++ ")
}

fn Reader.is_at_file(self, ahead: Size = 0) -> Bool {
  @peek(ahead).starts_with("diff --git ") or @is_at_names(ahead)
}

// If the next line has this prefix, returns the rest of it without its ending.
fn Reader.read_field(edit self, prefix: [u8]) -> List<u8>? {
  rest = try (try @lines.get(@at)).strip_prefix(prefix)
  field = copy rest.trim_end_chars(line_endings)
  @at += 1
  field
}
