import patchpick { Hunk, Line, LineKind, Patch, Picker }

// Builds a hunk from words such as "-a +b c". A word that ends in $ is a line with no newline.
pub fn hunk(old_offset: Int, new_offset: Int, words: Str) -> Hunk {
  Hunk { old_offset, new_offset, lines: words.words().map(word => line(word)) }
}

fn line(word: Str) -> Line {
  kind: LineKind = if word[0] == '-' {
    :removed
  } else if word[0] == '+' {
    :added
  } else {
    :context
  }

  Line { kind, text: file(if kind == :context { word } else { word[1..] }) }
}

// Builds a file from words in the same way.
pub fn file(words: Str) -> List<u8> {
  var bytes = List<u8>()
  for word in words.words() {
    if word.strip_suffix("$") is some(last) { bytes.extend(last) } else { bytes.extend("{word}\n") }
  }

  bytes
}

pub fn with_crlf(text: [u8]) -> List<u8> { text.replace("\n", "\r\n") }

// There are few of these, so that generated files have many lines in common.
pub type Word = a | b | c | d

pub data Sample { words: List<Word>, lacks_newline: Bool }

pub fn Sample.bytes(self) -> List<u8> {
  var bytes = file(@words.map(word => word.name).join(" "))
  if @lacks_newline { _ = bytes.pop() }
  bytes
}

pub type Context = Int where 0 <= it <= 4

pub fn shown_hunks(picker: Picker) -> List<Hunk> {
  var hunks = List<Hunk>()
  for i in 0..picker.hunk_count() { hunks.push(picker.hunk(i)) }
  hunks
}

// Picks the changed lines whose flags are set, in order. Any that have no flag wait.
pub fn picking_by(take patch: Patch, flags: [Bool]) -> Picker {
  var picker = Picker(patch), next = 0
  for at, each in shown_hunks(picker) {
    for i, shown in each.lines {
      if shown.kind == :context { continue }
      picker.pick_line(at, i, flags.get(next) else false)
      next += 1
    }
  }

  picker
}

// Starts on a patch of one hunk, at the top of a file, and picks the lines with these indexes.
pub fn picking(words: Str, lines: [Int]) -> Picker {
  var picker = Picker(Patch([hunk(0, 0, words)]))
  for line in lines { picker.pick_line(0, line) }
  picker
}
