// How a file's bytes are cut into lines, and put together again.

// Whether this is one line, with or without its newline.
pub spec fn is_line(text: [u8]) -> Bool { text.size > 0 and not text[..text.size - 1].has('\n') }

pub spec fn is_ended(text: [u8]) -> Bool { text.last() == '\n' }

// Whether each of these is a line with a newline. The last needs none if the file may end there.
pub spec fn are_lines(texts: [List<u8>], may_end: Bool) -> Bool {
  every i, text in texts {
    is_line(text) and (is_ended(text) or (may_end and i == texts.size - 1))
  }
}

pub spec fn is_file(texts: [List<u8>]) -> Bool { are_lines(texts, true) }

pub spec fn bytes_of(lines: [List<u8>]) -> [u8] { lines.flat_map(text => text) }

// A file's lines. `one_way_to_cut` shows that no other list meets this claim.
pub spec fn lines_of(file: [u8]) -> [List<u8>] {
  claim is_file(result) and bytes_of(result) == file

  if file.size == 0 { return [] }
  start = (file[..file.size - 1].find_last_where(byte => byte == '\n') else -1) + 1
  lines_of(file[..start]) + [file[start..]]
}

pub proof fn one_way_to_cut(lines: [List<u8>]) {
  require is_file(lines)
  claim lines_of(bytes_of(lines)) == lines

  if lines.size > 0 { one_way_to_cut(lines[..lines.size - 1]) }
}

internal fn cut_into_lines(file: [u8]) -> List<List<u8>> {
  claim result == lines_of(file)

  var lines = List<List<u8>>(), done = 0
  while done < file.size {
    invariant 0 <= done <= file.size and bytes_of(lines) == file[..done]
    invariant are_lines(lines, done == file.size)

    end = if file[done..].find('\n') is some(at) { done + at + 1 } else { file.size }
    lines.push(copy file[done..end])
    done = end
  }

  proof one_way_to_cut(lines)
  lines
}

internal proof fn lines_join(a: [List<u8>], b: [List<u8>], may_end: Bool) {
  claim are_lines(a + b, may_end)
    == (are_lines(a, may_end and b.size == 0) and are_lines(b, may_end))
}
