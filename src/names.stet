// Takes apart a diff's names. A name is a path after a prefix such as a/, and may be in quotes.
// spelling.stet decides which of a part's names get them.

import ./files { Transition }

// Inside quotes, each of these bytes is written as a backslash and the letter at the same index.
const escaped_bytes: List<u8> = [7, 8, '\t', '\n', 11, 12, '\r', '"', '\\']
const escape_letters = "abtnvfr\"\\"

internal fn has_quotes(name: [u8]) -> Bool { name.starts_with("\"") }

// Returns the bytes that a name stands for. Like git, it takes a badly quoted one as it is.
internal fn unquoted(name: [u8]) -> List<u8> {
  if read_quoted(name) is some((bytes, end)) and end == name.size { bytes } else { copy name }
}

// Reads the quoted name that a text starts with, and returns its bytes and the index after it.
internal fn read_quoted(text: [u8]) -> (List<u8>, Size)? {
  if not has_quotes(text) { return none }

  var bytes = List<u8>(), at = 1
  loop {
    byte = try text.get(at)
    if byte == '"' { return (bytes, at + 1) }
    if byte != '\\' {
      bytes.push(byte)
      at += 1
    } else if escape_letters.bytes.find(try text.get(at + 1)) is some(i) {
      bytes.push(escaped_bytes[i])
      at += 2
    } else {
      octal = try text.slice(at + 1, at + 4)
      bytes.push(try u8.of(try octal.parse_digits(8)))
      at += 4
    }
  }
}

// Returns a name's path. Nothing marks where a prefix ends, so this is as many folders as the
// file's other name also ends with, or all of the name if they have nothing in common.
internal fn path_in(name: [u8], other_name: [u8]) -> List<u8> {
  (full, other_full) = (unquoted(name), unquoted(other_name))
  (steps, other_steps) = (full.split('/').list(), other_full.split('/').list())
  var shared = 0
  while shared < min(steps.size, other_steps.size)
      and steps[steps.size - 1 - shared] == other_steps[other_steps.size - 1 - shared] {
    shared += 1
  }

  if shared == 0 { copy full } else { steps.last_items(shared).join("/") }
}

internal fn quoted(bytes: [u8], escapes_non_ascii: Bool = true) -> List<u8> {
  var name: List<u8> = ['"']
  for byte in bytes {
    if escaped_bytes.find(byte) is some(i) {
      name.extend(['\\', escape_letters[i]])
    } else if byte is ' '..='~' or (byte > 127 and not escapes_non_ascii) {
      name.push(byte)
    } else {
      name.extend("\\{Int(byte).to_radix(8, 3)}")
    }
  }

  name.push('"')
  name
}

// Returns what comes before a path in a name, or none if the name doesn't end with it.
internal fn prefix_in(name: [u8], path: [u8]) -> List<u8>? {
  full = unquoted(name)
  copy (try full.strip_suffix(path))
}

// Whether each name is a prefix and then the rename's path.
internal fn are_names_for(rename: Transition, old_name: [u8], new_name: [u8]) -> Bool {
  old_prefix = prefix_in(old_name, rename.before) else return false
  new_prefix = prefix_in(new_name, rename.after) else return false
  could_be_prefix(old_prefix, new_prefix) and could_be_prefix(new_prefix, old_prefix)
}

// A prefix is whole folders, or else a word such as "old_" if the other name has a prefix too. So
// "a/xf" isn't a name for the path f.
fn could_be_prefix(prefix: [u8], other: [u8]) -> Bool {
  prefix.is_empty() or prefix.ends_with("/") or not (prefix.has('/') or other.is_empty())
}

// Whether the two prefixes have the same number of folders, and more than one.
internal fn have_deep_prefixes(rename: Transition, old_name: [u8], new_name: [u8]) -> Bool {
  1 < depth_of(old_name) - depth_of(rename.before) == depth_of(new_name) - depth_of(rename.after)
}

fn depth_of(name: [u8]) -> Int { name.count(byte => byte == '/') }

// Separates the two names on a "diff --git" line, either of which may have spaces.
internal fn split_names(both: [u8], rename: Transition?) -> (List<u8>, List<u8>)? {
  at = try (space_beside_quotes(both)
    else if rename is some(paths) {
      space_in_rename(both, paths)
    } else {
      space_after_same_path(both)
    })

  if both.get(at) != ' ' { return none }
  (copy both[..at], copy both[at + 1..])
}

fn space_beside_quotes(both: [u8]) -> Int? {
  if read_quoted(both) is some((_, end)) { end } else { both.find_bytes(" \"") }
}

// If the old path is there more than once, this leaves the two prefixes closest in size.
fn space_in_rename(both: [u8], rename: Transition) -> Int? {
  head = try both.strip_suffix(rename.after)
  prefixes_size = head.size - rename.before.size - 1
  starts = head.find_all_bytes(concat([rename.before, " "]))
  (try starts.min_by(start => (2 * start - prefixes_size).abs())) + rename.before.size
}

// The first name ends as the second does. If it could do so in several places, the right one
// leaves them equally deep, since `git apply` takes as many folders off each. Where that doesn't
// decide, each name gets half of the spaces.
fn space_after_same_path(both: [u8]) -> Int? {
  spaces = both.find_all_bytes(" ")
  middle: Int? = if spaces.size % 2 == 1 { spaces[spaces.size / 2] } else { none }
  steps = both.split('/').list()
  ending = concat([steps[steps.size - 1], " "])
  var choices = List<(Int, Int)>(), start = 0
  for depth, step in steps {
    unevenness = (2 * depth + 1 - steps.size).abs()
    if step.starts_with(ending) { choices.push((start + ending.size - 1, unevenness)) }
    start += step.size + 1
  }

  best = choices.min_by(((at, unevenness)) => (unevenness, middle != at)) else return middle
  best.0
}
