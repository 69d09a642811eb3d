// Reads a unified diff.

import ./hunks { Hunk, Line, LineKind, has_newline }
import ./patches { Flaw, Patch }

pub type Problem = bad_hunk_header | wrong_counts | cut_short | unexpected_line | invalid_hunk(Flaw)

// Lines are counted from 1.
pub data ParseError { line_number: Size, problem: Problem }

ParseError is Shown {
  fn text(self) -> Text {
    reason = match @problem {
      :bad_hunk_header => "this hunk header can't be read"
      :wrong_counts => "this hunk's counts don't match its lines"
      :cut_short => "the patch stops in the middle of a line"
      :unexpected_line => "this line doesn't belong here"
      :invalid_hunk(flaw) => flaw.description
    }

    "line {@line_number}: {reason}"
  }
}

// `at` is the index of the next line to read.
type Reader { lines: List<[u8]>, at: Size = 0 }

internal fn read_patch(text: [u8]) -> Patch fails ParseError {
  var reader = Reader { lines: text.split_inclusive('\n') }
  patch = reader.read_hunks()
  if reader.lines[reader.at..].any(line => not line.trim().is_empty()) {
    fail error_at(reader.at, :unexpected_line)
  }

  patch
}

fn error_at(index: Size, problem: Problem) -> ParseError {
  ParseError { line_number: index + 1, problem }
}

fn Reader.is_at(self, prefix: [u8]) -> Bool {
  @lines.get(@at) is some(line) and line.starts_with(prefix)
}

fn Reader.read_hunks(edit self) -> Patch fails ParseError {
  var hunks = List<Hunk>(), starts = List<Size>()
  while @is_at("@@") {
    starts.push(@at)
    hunks.push(@read_hunk())
  }

  Patch(hunks) catch e { fail error_at(starts[e.hunk], :invalid_hunk(e.flaw)) }
}

fn Reader.read_hunk(edit self) -> Hunk fails ParseError {
  start = @at
  (before, after) = parse_header(@lines[start]) else fail error_at(start, :bad_hunk_header)
  @at += 1

  var lines = List<Line>(), old_left = before.count, new_left = after.count
  while old_left > 0 or new_left > 0 {
    line = @read_line() else fail error_at(start, :wrong_counts)
    if line.kind.is_in_old { old_left -= 1 }
    if line.kind.is_in_new { new_left -= 1 }
    if old_left < 0 or new_left < 0 { fail error_at(start, :wrong_counts) }
    lines.push(line)
  }

  // If the counts were too low, the rest of the change would be lost.
  if @is_at("+") or @is_at("-") or @is_at(" ") { fail error_at(start, :wrong_counts) }
  Hunk { old_offset: before.offset, new_offset: after.offset, lines }
}

// Returns none if the next line can't be part of a hunk.
fn Reader.read_line(edit self) -> Line? fails ParseError {
  raw = try @lines.get(@at)
  if not has_newline(raw) { fail error_at(@at, :cut_short) }

  // Editors and mailers strip the space from an empty line of context.
  var line = if raw == "\n" or raw == "\r\n" {
    Line { kind: :context, text: raw }
  } else {
    Line { kind: try LineKind.all.first_where(kind => kind.mark == raw[0]), text: raw[1..] }
  }

  @at += 1

  // This is "\ No newline at end of file", whose words depend on the writer's language.
  if @is_at("\\") {
    _ = line.text.pop()
    @at += 1
  }

  line
}

type Range { offset: Int, count: Int }

// Reads "@@ -1,4 +1,5 @@", and ignores any heading after it.
fn parse_header(line: [u8]) -> (Range, Range)? {
  ["@@", before, after, "@@", ..] = line.words().list() else return none
  (try parse_range(try before.strip_prefix("-")), try parse_range(try after.strip_prefix("+")))
}

fn parse_range(text: [u8]) -> Range? {
  (first, second) = text.cut(',')
  number = try first.parse_digits(10)
  count = if second is some(digits) { try digits.parse_digits(10) } else { 1 }

  // A range gives the number of its first line, or if it's empty, that of the line before it.
  Range { offset: if count == 0 { number } else { number - 1 }, count }
}
