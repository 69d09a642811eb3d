// Spells a header's names as their own bytes. A name keeps its quotes only where git, GNU patch or
// this package would take it for something else without them.

import ./files { File, Transition, WholeChange }
import ./names { quoted, read_quoted, split_names, unquoted }

// What GNU patch takes for white space.
const blanks = ascii_set_where(byte => byte is 9..=13 | ' ')

// Which tools refuse a given patch that has no hunks. Its parts need no quotes for their sake.
internal data Refusals { by_git: Bool = false, by_patch: Bool = false }

internal fn refusals_of(file: File, whole_change: WholeChange?) -> Refusals {
  bare_names = [file.old_name[..], file.new_name[..]].filter(name => not name.starts_with("\""))

  // A blank inside a name costs GNU patch the whole line, and one at its end costs just that name.
  is_cut_at_blank = bare_names.any(name => has_blank(name.trim_chars(blanks)))
    or bare_names.count(name => has_blank(name)) == 2
  by_patch = match whole_change {
    none | some(:empty_file) => is_cut_at_blank
    some(:binary(_) | :submodule(_)) => true
    some(:link(_)) => false
  }

  by_git = whole_change is not some(:link(_) | :submodule(_))
    and bare_names.size == 2
    and not is_clear_to_git(file, concat([file.old_name, " ", file.new_name]))
  Refusals { by_git, by_patch }.for_names(file.old_name, file.new_name)
}

// Forgets a refusal that makes no difference to these names, so that the same patches are equal.
internal fn Refusals.for_names(self, old_name: [u8], new_name: [u8]) -> Refusals {
  by_patch = @by_patch and (has_blank(unquoted(old_name)) or has_blank(unquoted(new_name)))
  Refusals { ..self, by_patch }
}

// Returns what follows "rename from" or "rename to".
internal fn plain_path(path: [u8]) -> List<u8> { with_quotes_if(not fits_a_line(path), path) }

// Returns the old and new name for a header that has --- and +++ lines.
internal fn plain_names_with_hunks(file: File) -> (List<u8>, List<u8>) {
  (before, after) = (unquoted(file.old_name), unquoted(file.new_name))
  is_misleading = file.is_git and file.action != :modify and suggests_other_names(before, after)
  (
    respelled(file.old_name, before, is_misleading),
    respelled(file.new_name, after, is_misleading or (not file.is_git and extends(after, before))),
  )
}

// A name that has no quotes to start with is no worse for staying that way.
fn respelled(name: [u8], bytes: [u8], is_misleading: Bool) -> List<u8> {
  is_unclear = is_misleading
    or not fits_a_line(bytes)
    or bytes.has('\t')
    or bytes.cut(' ').0 == "/dev/null"
    or is_cut_by_patch(bytes)
  with_quotes_if(name != bytes and is_unclear, bytes)
}

// Returns the old and new name for a header that has only its "diff --git" line to give them, and
// any lines for `rename`.
internal fn plain_names_alone(file: File, rename: Transition?) -> (List<u8>, List<u8>) {
  (before, after) = (unquoted(file.old_name), unquoted(file.new_name))
  (old_name, new_name) = (as_a_word(before, file.refusals), as_a_word(after, file.refusals))
  both = concat([old_name, " ", new_name])
  if (file.refusals.by_git or is_clear_to_git(file, both))
      and split_names(both, rename) == (old_name, new_name) {
    return (old_name, new_name)
  }

  (with_quotes_if(true, before), with_quotes_if(true, after))
}

// On a "diff --git" line, GNU patch ends a name at its first blank.
fn as_a_word(bytes: [u8], refusals: Refusals) -> List<u8> {
  with_quotes_if(not fits_a_line(bytes) or (has_blank(bytes) and not refusals.by_patch), bytes)
}

// With no hunks and no rename, git has to find the path in the "diff --git" line. It can't if the
// line ends in CR LF, or a name with no quotes has a quote or a folder that ends in a blank.
fn is_clear_to_git(file: File, both: [u8]) -> Bool {
  file.rename is not none
    or not (file.newline == :crlf or both.has('"') or both.contains(" /") or both.contains("\t/"))
}

fn with_quotes_if(needs_quotes: Bool, bytes: [u8]) -> List<u8> {
  if needs_quotes { quoted(bytes, escapes_non_ascii: false) } else { copy bytes }
}

// Whether a reader would get to the end of the name, and not take it for a quoted one.
fn fits_a_line(name: [u8]) -> Bool {
  not (name.is_empty() or name.starts_with("\"") or name.any(byte => byte is 0 | '\n' | '\r'))
}

fn has_blank(name: [u8]) -> Bool { name.find_in(blanks) is not none }

// On a --- or +++ line, GNU patch drops the blanks around a name. It ends the name at one inside
// it too, unless a tab follows, as it does if the name has a space.
fn is_cut_by_patch(name: [u8]) -> Bool {
  name.trim_chars(blanks) != name or (has_blank(name) and not name.has(' '))
}

// A new or deleted file has one of its names only on the "diff --git" line, where quotes inside a
// name can pass for the second name's. git believes that if what's in them also comes earlier, and
// GNU patch does if they hold all but the line's first word.
fn suggests_other_names(before: [u8], after: [u8]) -> Bool {
  both = concat([before, " ", after])
  start = both.find('"') else return false
  (inside, size) = read_quoted(both[start..]) else return false
  is_repeat = both[..start].contains(concat([inside.cut_last('/').1 else inside[..], " "]))
  is_second_word = both[..start].words().count() == 1 and both[..start].ends_with(" ")
  is_repeat or (is_second_word and start + size == both.size)
}

// Given f and f.new in a diff that isn't its own, git patches f, unless f.new has quotes.
fn extends(after: [u8], before: [u8]) -> Bool {
  (steps, new_steps) = (before.split('/').list(), after.split('/').list())
  if new_steps.size < steps.size { return false }
  (last, rest) = (steps[steps.size - 1], new_steps[steps.size - 1..].join("/"))
  rest.starts_with(last) and rest != last
}
