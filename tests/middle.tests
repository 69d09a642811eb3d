// A slow model of the file that the chosen patch should give, written from the rules in NOTES.md.

import patchpick { Line }

// A line of the whole file, as the patch has it, and whether it's picked.
pub data Marked { line: Line, is_picked: Bool = false }

pub fn middle_of(marked: [Marked]) -> List<u8> {
  var texts = List<List<u8>>(), removed = List<Marked>(), added = List<Marked>()
  for each in with_last_line_kept(marked) {
    if each.line.kind == :context or (each.line.kind == :removed and not added.is_empty()) {
      texts.append(replaced(replace(edit removed, []), replace(edit added, [])))
    }

    match each.line.kind {
      :context => texts.push(each.line.text)
      :removed => removed.push(each)
      :added => added.push(each)
    }
  }

  texts.append(replaced(removed, added))
  var bytes = List<u8>()
  for text in texts {
    if not bytes.is_empty() and not bytes.ends_with("\n") { bytes.push('\n') }
    bytes.extend(text)
  }

  bytes
}

// Returns what's left of one run of changes.
fn replaced(removed: [Marked], added: [Marked]) -> List<List<u8>> {
  var waiting = added.chunks_by(each => each.is_picked).filter(run => run[0].is_picked).reversed()
  var texts = List<List<u8>>()
  for run in removed.chunks_by(each => each.is_picked) {
    if not run[0].is_picked {
      texts.append(texts_of(run))
    } else if waiting.pop() is some(replacement) {
      texts.append(texts_of(replacement))
    }
  }

  texts + waiting.reversed().flat_map(run => texts_of(run))
}

fn texts_of(run: [Marked]) -> List<List<u8>> { run.map(each => each.line.text) }

// To a user who picks a line after "-b$ +b", and neither of those, b is a line that stays.
fn with_last_line_kept(marked: [Marked]) -> List<Marked> {
  for at in 1..marked.size {
    (was, now) = (marked[at - 1], marked[at])
    if was.line.kind == :removed
        and now.line.kind == :added
        and now.line.text.strip_suffix("\n") == was.line.text[..]
        and not (was.is_picked or now.is_picked)
        and marked[at..].any(each => each.is_picked) {
      kept = Marked { line: Line { kind: :context, text: now.line.text } }
      return marked[..at - 1].list() + [kept] + marked[at + 1..].list()
    }
  }

  marked.list()
}
