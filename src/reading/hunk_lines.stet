// Reads a file's hunks, and checks that their counts leave no change behind.

part of reading

fn Reader.read_hunks(edit self) -> Patch fails ParseError {
  var hunks = List<Hunk>(), starts = List<Size>()
  while @is_at("@@") {
    starts.push(@at)
    hunks.push(@read_hunk())
  }

  // What's left of a hunk's header would otherwise be skipped as a message, and so would the hunk.
  if @is_at_damaged_hunk() { fail error_at(@at, :bad_hunk_header) }
  Patch(hunks) catch e { fail error_at(starts[e.hunk], :invalid_hunk(e.flaw)) }
}

fn Reader.read_hunk(edit self) -> Hunk fails ParseError {
  start = @at
  (before, after) = parse_header(@lines[start]) else fail error_at(start, :bad_hunk_header)
  @at += 1

  var lines = List<Line>(), old_left = before.count, new_left = after.count
  while old_left > 0 or new_left > 0 {
    line = @read_line() else fail error_at(start, :wrong_counts)
    if line.kind.is_in_old { old_left -= 1 }
    if line.kind.is_in_new { new_left -= 1 }
    if old_left < 0 or new_left < 0 { fail error_at(start, :wrong_counts) }
    lines.push(line)
  }

  // If the counts were too low, the rest of the change would be lost.
  while @is_at("\n") or @is_at("\r\n") { @at += 1 }
  if @is_at_hunk_line() { fail error_at(start, :wrong_counts) }
  Hunk { old_offset: before.offset, new_offset: after.offset, lines }
}

fn Reader.is_at_hunk_line(self) -> Bool {
  (has_mark(@peek()) or @is_at("\\ ")) and not @is_at_signature() and not @is_at_names()
}

fn has_mark(line: [u8]) -> Bool { LineKind.all.any(kind => line.first() == kind.mark) }

fn is_signature_mark(line: [u8]) -> Bool { line == "-- \n" or line == "-- \r\n" }

// "-- " ends a patch that's sent by mail. With no signature after it, it's the removal of "- ".
fn Reader.is_at_signature(self) -> Bool {
  if not is_signature_mark(@peek()) or @peek(1).is_empty() { return false }

  // An indented or empty line could be a signature's or a hunk's, so the first other one decides.
  next = @lines[@at + 1..].first_where(line => not line.starts_with(" ") and not is_blank(line))
    else return true
  not ["+", "-", "\\ ", "diff "].any(prefix => next.starts_with(prefix))
}

fn Reader.is_at_damaged_hunk(self) -> Bool {
  @peek().contains("@@") and has_mark(@peek(1)) and not @is_at_names() and not @is_at_names(1)
}

// Returns none if the next line can't be part of a hunk.
fn Reader.read_line(edit self) -> Line? fails ParseError {
  raw = try @lines.get(@at)

  // Editors and mailers strip the space from an empty line of context.
  var line = if raw == "\n" or raw == "\r\n" {
    Line { kind: :context, text: raw }
  } else {
    Line { kind: try LineKind.all.first_where(kind => kind.mark == raw[0]), text: raw[1..] }
  }

  @at += 1

  // This is "\ No newline at end of file", whose words depend on the writer's language.
  if @is_at("\\") {
    _ = line.text.pop()
    @at += 1
  }

  line
}

type Range { offset: Int, count: Int }

// Reads "@@ -1,4 +1,5 @@", and ignores any heading after it.
fn parse_header(line: [u8]) -> (Range, Range)? {
  ["@@", before, after, "@@", ..] = line.words().list() else return none
  (try parse_range(try before.strip_prefix("-")), try parse_range(try after.strip_prefix("+")))
}

fn parse_range(text: [u8]) -> Range? {
  (first, second) = text.cut(',')
  number = try first.parse_digits(10)
  count = if second is some(digits) { try digits.parse_digits(10) } else { 1 }

  // A range gives the number of its first line, or if it's empty, that of the line before it.
  Range { offset: if count == 0 { number } else { number - 1 }, count }
}
