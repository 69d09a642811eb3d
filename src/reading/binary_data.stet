// Reads a binary file's data, as far as can be done without decoding it.

part of reading

// git writes a block that gives the new contents, and then one that gives the old ones back.
fn Reader.read_binary_data(edit self) -> Transition? fails ParseError {
  _ = try @read_field(binary_heading)
  after = @read_block()
  before = @read_block()
  Transition { before, after }
}

// Returns a block's lines, each with an LF, but not the empty line that closes it.
fn Reader.read_block(edit self) -> List<u8> fails ParseError {
  start = @at
  var block = List<u8>()
  loop {
    if @at == @lines.size { fail error_at(@at - 1, :bad_binary_data) }
    line = @lines[@at].trim_end_chars(line_endings)
    if line.is_empty() and @at > start + 1 { break }

    is_sound = if @at == start { is_block_start(line) } else { has_stated_length(line) }
    if not is_sound { fail error_at(@at, :bad_binary_data) }
    block.extend(line)
    block.push('\n')
    @at += 1
  }

  @at += 1
  block
}

fn is_block_start(line: [u8]) -> Bool {
  size = line.strip_prefix("literal ") else line.strip_prefix("delta ") else return false
  size.trim_end().parse_digits(10) is not none
}

// A line starts with a letter that counts its bytes, and has five characters for every four.
fn has_stated_length(line: [u8]) -> Bool {
  letter = line.first() else return false
  count = match letter {
    'A'..='Z' => Int(letter - 'A') + 1
    'a'..='z' => Int(letter - 'a') + 27
    else => return false
  }

  line.size == 1 + count.ceil_div(4) * 5
}
