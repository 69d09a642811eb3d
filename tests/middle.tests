// A slow model of the file that the chosen patch should give, written from the rules in NOTES.md.

import patchpick { Line }

// A line of the whole file, as the patch has it, and whether it's picked.
pub data Marked { line: Line, is_picked: Bool = false }

pub fn middle_of(marked: [Marked]) -> List<u8> {
  texts = texts_around_last_line(marked) else texts_left(marked)
  var bytes = List<u8>()
  for text in texts {
    if not bytes.is_empty() and not bytes.ends_with("\n") { bytes.push('\n') }
    bytes.extend(text)
  }

  bytes
}

fn texts_left(marked: [Marked]) -> List<List<u8>> {
  var texts = List<List<u8>>(), removed = List<Marked>(), added = List<Marked>()
  for each in marked {
    if each.line.kind == :context or (each.line.kind == :removed and not added.is_empty()) {
      texts.append(replaced(replace(edit removed, []), replace(edit added, [])))
    }

    match each.line.kind {
      :context => texts.push(each.line.text)
      :removed => removed.push(each)
      :added => added.push(each)
    }
  }

  texts + replaced(removed, added)
}

// Returns what's left of one run of changes.
fn replaced(removed: [Marked], added: [Marked]) -> List<List<u8>> {
  var waiting = added.chunks_by(each => each.is_picked).filter(run => run[0].is_picked).reversed()
  var texts = List<List<u8>>()
  for run in removed.chunks_by(each => each.is_picked) {
    if not run[0].is_picked {
      texts.append(texts_of(run))
    } else if waiting.pop() is some(replacement) {
      texts.append(texts_of(replacement))
    }
  }

  texts + waiting.reversed().flat_map(run => texts_of(run))
}

fn texts_of(run: [Marked]) -> List<List<u8>> { run.map(each => each.line.text) }

// To a user, "-b$ … +b" or "-b … +b$" is one line, with some changes above it and the rest below.
fn texts_around_last_line(marked: [Marked]) -> List<List<u8>>? {
  var pairs = List<(Int, Int)>()
  for i, was in marked {
    for j in i + 1..marked.size {
      now = marked[j]
      if was.line.kind != :removed or now.line.kind == :context { break }
      if now.line.kind == :added and differ_by_newline(was.line.text, now.line.text) {
        pairs.push((i, j))
      }
    }
  }

  // If both files' last lines are such a line, it's the one whose missing newline is listed first.
  (i, j) = try pairs.min_by(((a, b)) => if marked[a].line.text.ends_with("\n") { b } else { a })
  (was, now, between) = (marked[i], marked[j], marked[i + 1..j])
  above = marked[..i].list() + between.filter(each => each.line.kind == :added)
  below = between.filter(each => each.line.kind == :removed) + marked[j + 1..].list()
  is_appending = below.any(each => each.line.kind == :added and each.is_picked)
  comes_along = is_appending and not was.is_picked and not now.is_picked
  own = if comes_along { texts_of([now]) } else { texts_left([was, now]) }
  texts_left(above) + own + texts_left(below)
}

fn differ_by_newline(a: [u8], b: [u8]) -> Bool {
  rest = a.strip_prefix(b) else b.strip_prefix(a) else return false
  rest == "\n" or rest == "\r\n"
}
