// Reads past the text between files, such as a commit message.

part of reading

// Skips text such as a commit message, and returns whether a file follows it. It won't skip a
// change, since that would be missing from every part.
fn Reader.find_file(edit self) -> Bool fails ParseError {
  var message_end: Size = 0
  while @at < @lines.size {
    if @is_at_file() { return true }
    if @is_at("@@ -") { fail error_at(@at, :unexpected_line) }
    if @is_at_lost_change() { fail error_at(@at - 1, :bad_file_header) }
    if @at >= message_end {
      if notice_in(@peek()) is some(problem) { fail error_at(@at, problem) }
      if @end_of_message() is some(end) { message_end = end }
    }

    @at += 1
  }

  false
}

// Whether this is a change whose "diff --git" line is damaged, so that it would be skipped.
// A message may quote such lines too, so what's left of that line has to be above them.
fn Reader.is_at_lost_change(self) -> Bool {
  field = field_of(@peek()) else return false
  above = @lines.get(@at - 1) else return false
  if not (above.starts_with("diff ") or above.contains("--git ")) { return false }

  // Hunks are found by their --- and +++ lines, so they aren't lost.
  match field {
    :index => @peek(1).starts_with(binary_heading)
    :new_file | :deleted_file | :dissimilarity => not (@is_at_names(1) or @is_at_names(2))
    else => true
  }
}

// A mail is known by the line that `git format-patch` puts above it, or else by its subject.
type MailStart = envelope | subject

fn mail_start_in(line: [u8]) -> MailStart? {
  if line.starts_with("From ") and line.trim_end().ends_with(" Mon Sep 17 00:00:00 2001") {
    return :envelope
  }

  if line.starts_with("Subject:") { :subject } else { none }
}

// If a mail starts at the next line, returns the index of the "---" that ends its message. A mail
// may have none, as with `format-patch -p`, and one from its hunks or the next mail won't do.
fn Reader.end_of_message(self) -> Size? {
  start = try mail_start_in(@peek())
  for ahead in 1..@lines.size - @at {
    line = @peek(ahead)
    if line.trim_end() == "---" { return @at + ahead }
    if @is_at_file(ahead) or is_signature_mark(line) or mail_start_in(line) == start { break }
  }

  none
}
