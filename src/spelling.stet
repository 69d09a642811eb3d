// Decides how a part spells each of its names, and so which of them have quotes. NOTES.md has the
// same rules in words.

import ./files { File, Transition, WholeChange }
import ./names { has_quotes, prefix_in, quoted, read_quoted, split_names, unquoted }

// What GNU patch takes for white space.
const blanks = ascii_set_where(byte => byte is 9..=13 | ' ')

// A header's two names, and the paths on its "rename" lines, as they're written.
internal data Spelling { old_name: List<u8>, new_name: List<u8>, rename: Transition? }

internal fn Spelling.of(file: File, has_hunks: Bool, plain_names: Bool) -> Spelling {
  rename = rename_paths(file, has_hunks)
  (old_name, new_name) = match (plain_names, has_hunks) {
    (false, true) => (file.old_name, file.new_name)
    (false, false) => usual_names_alone(file)
    (true, true) => plain_names_with_hunks(file)
    (true, false) => plain_names_alone(file, rename)
  }

  Spelling {
    old_name,
    new_name,
    rename: rename.map(paths => Transition {
      before: rename_path(paths.before, plain_names),
      after: rename_path(paths.after, plain_names),
    }),
  }
}

// These return what follows --- and +++.
internal fn Spelling.old_side(self, file: File) -> List<u8> {
  side(file, @old_name, file.action != :create)
}

internal fn Spelling.new_side(self, file: File) -> List<u8> {
  side(file, @new_name, file.action != :delete)
}

fn side(file: File, name: [u8], exists: Bool) -> List<u8> {
  // Without a tab after it, `patch` would end the name at its first space.
  if exists {
    return concat([name, if name.has(' ') { "\t" } else { "" }])
  }

  if file.is_git or file.old_name == file.new_name { return copy "/dev/null".bytes }

  // The file may go by either name, so this keeps both, and says that it's missing as diff -N does.
  concat([name, "\t1970-01-01 00:00:00 +0000"])
}

// Returns the paths for a header's "rename" lines. If a deep rename has no --- and +++ lines to go
// by, `git apply -p2` needs all but the first folder of each prefix on them.
fn rename_paths(file: File, has_hunks: Bool) -> Transition? {
  if has_hunks or not file.is_deep_rename { return file.rename }
  Transition {
    before: without_first_folder(file.old_name),
    after: without_first_folder(file.new_name),
  }
}

fn without_first_folder(name: [u8]) -> List<u8> {
  full = unquoted(name)
  copy (full.cut('/').1 else panic("a deep prefix has folders"))
}

fn rename_path(path: [u8], plain_names: Bool) -> List<u8> {
  if plain_names { with_quotes_if(not fits_a_line(path), path) } else { as_git_spells(path) }
}

// The usual spelling. A name stays as the given diff had it, and gains quotes only where a tool
// would misread it in a part.

// git puts a name in quotes only if it has a byte to escape.
fn as_git_spells(bytes: [u8]) -> List<u8> {
  name = quoted(bytes)
  if name.has('\\') { name } else { copy bytes }
}

// Returns the name that a file has at another path, with the same prefix.
internal fn moved(name: [u8], path: [u8], new_path: [u8]) -> List<u8> {
  prefix = prefix_in(name, path) else panic("a rename's names were checked when it was read")
  full = concat([prefix, new_path])
  if patch_would_drop_space(full) { quoted(full) } else { as_git_spells(full) }
}

// Returns the name for a side that the given diff called /dev/null, and so no tool had to read.
// It has to be as safe as the other name, which the tools did read.
internal fn in_place_of_dev_null(name: [u8], other_name: [u8]) -> List<u8> {
  if patch_would_drop_space(name) and has_quotes(other_name) { quoted(name) } else { copy name }
}

// GNU patch drops a space from the end of a name that has no quotes.
fn patch_would_drop_space(name: [u8]) -> Bool { name.ends_with(" ") }

// Returns the old and new name for a header that has no --- and +++ lines.
fn usual_names_alone(file: File) -> (List<u8>, List<u8>) {
  if patch_would_cut_at_space(file) or git_would_keep_cr(file) or git_would_miss_new_name(file) {
    return (quoted(unquoted(file.old_name)), quoted(unquoted(file.new_name)))
  }

  (file.old_name, file.new_name)
}

// On a "diff --git" line, GNU patch ends a name that has no quotes at its first space.
fn patch_would_cut_at_space(file: File) -> Bool { file.old_name.has(' ') or file.new_name.has(' ') }

// git takes a CR at the end of that line for part of a name that has no quotes.
fn git_would_keep_cr(file: File) -> Bool { file.newline == :crlf }

// Unless there's a rename to go by, git can't read that line if only its first name has quotes.
fn git_would_miss_new_name(file: File) -> Bool {
  file.rename is none and has_quotes(file.old_name) and not has_quotes(file.new_name)
}

// Plain names. A name is its own bytes, and keeps its quotes only where git, GNU patch or this
// package would take it for something else without them.

// Returns the old and new name for a header that has --- and +++ lines.
fn plain_names_with_hunks(file: File) -> (List<u8>, List<u8>) {
  (before, after) = (unquoted(file.old_name), unquoted(file.new_name))
  is_misleading = file.is_git and file.action != :modify and suggests_other_names(before, after)
  (
    respelled(file.old_name, before, is_misleading),
    respelled(file.new_name, after, is_misleading or (not file.is_git and extends(after, before))),
  )
}

// A name that has no quotes to start with is no worse for staying that way.
fn respelled(name: [u8], bytes: [u8], is_misleading: Bool) -> List<u8> {
  with_quotes_if(name != bytes and (is_misleading or not fits_a_side(bytes)), bytes)
}

// Whether a name can follow --- or +++, where a tab starts a timestamp and /dev/null means no file.
fn fits_a_side(name: [u8]) -> Bool {
  fits_a_line(name)
    and not name.has('\t')
    and name.cut(' ').0 != "/dev/null"
    and not is_cut_by_patch(name)
}

// Returns the old and new name for a header that has only its "diff --git" line to give them, and
// any lines for `rename`.
fn plain_names_alone(file: File, rename: Transition?) -> (List<u8>, List<u8>) {
  (before, after) = (unquoted(file.old_name), unquoted(file.new_name))
  (old_name, new_name) = (as_a_word(before, file.refusals), as_a_word(after, file.refusals))
  both = concat([old_name, " ", new_name])
  if (file.refusals.by_git or is_clear_to_git(file, both))
      and split_names(both, rename) == (old_name, new_name) {
    return (old_name, new_name)
  }

  (with_quotes_if(true, before), with_quotes_if(true, after))
}

// On a "diff --git" line, GNU patch ends a name at its first blank.
fn as_a_word(bytes: [u8], refusals: Refusals) -> List<u8> {
  with_quotes_if(not fits_a_line(bytes) or (has_blank(bytes) and not refusals.by_patch), bytes)
}

// With no hunks and no rename, git has to find the path in the "diff --git" line. It can't if the
// line ends in CR LF, or a name with no quotes has a quote or a folder that ends in a blank.
fn is_clear_to_git(file: File, both: [u8]) -> Bool {
  file.rename is not none
    or not (git_would_keep_cr(file) or both.has('"') or both.contains(" /") or both.contains("\t/"))
}

fn with_quotes_if(needs_quotes: Bool, bytes: [u8]) -> List<u8> {
  if needs_quotes { quoted(bytes, escapes_non_ascii: false) } else { copy bytes }
}

// Whether a reader would get to the end of the name, and not take it for a quoted one.
fn fits_a_line(name: [u8]) -> Bool {
  not (name.is_empty() or has_quotes(name) or name.any(byte => byte is 0 | '\n' | '\r'))
}

fn has_blank(name: [u8]) -> Bool { name.find_in(blanks) is not none }

// On a --- or +++ line, GNU patch drops the blanks around a name. It ends the name at one inside
// it too, unless a tab follows, as it does if the name has a space.
fn is_cut_by_patch(name: [u8]) -> Bool {
  name.trim_chars(blanks) != name or (has_blank(name) and not name.has(' '))
}

// A new or deleted file has one of its names only on the "diff --git" line, where quotes inside a
// name can pass for the second name's. git believes that if what's in them also comes earlier, and
// GNU patch does if they hold all but the line's first word.
fn suggests_other_names(before: [u8], after: [u8]) -> Bool {
  both = concat([before, " ", after])
  start = both.find('"') else return false
  (inside, size) = read_quoted(both[start..]) else return false
  is_repeat = both[..start].contains(concat([inside.cut_last('/').1 else inside[..], " "]))
  is_second_word = both[..start].words().count() == 1 and both[..start].ends_with(" ")
  is_repeat or (is_second_word and start + size == both.size)
}

// Given f and f.new in a diff that isn't its own, git patches f, unless f.new has quotes.
fn extends(after: [u8], before: [u8]) -> Bool {
  (steps, new_steps) = (before.split('/').list(), after.split('/').list())
  if new_steps.size < steps.size { return false }
  (last, rest) = (steps[steps.size - 1], new_steps[steps.size - 1..].join("/"))
  rest.starts_with(last) and rest != last
}

// Which tools refuse a given patch that has no hunks. Its parts need no quotes for their sake.
internal data Refusals { by_git: Bool = false, by_patch: Bool = false }

internal fn refusals_of(file: File, whole_change: WholeChange?) -> Refusals {
  bare_names = [file.old_name[..], file.new_name[..]].filter(name => not has_quotes(name))

  // A blank inside a name costs GNU patch the whole line, and one at its end costs just that name.
  is_cut_at_blank = bare_names.any(name => has_blank(name.trim_chars(blanks)))
    or bare_names.count(name => has_blank(name)) == 2
  by_patch = match whole_change {
    none | some(:empty_file) => is_cut_at_blank
    some(:binary(_) | :submodule(_)) => true
    some(:link(_)) => false
  }

  by_git = whole_change is not some(:link(_) | :submodule(_))
    and bare_names.size == 2
    and not is_clear_to_git(file, concat([file.old_name, " ", file.new_name]))
  Refusals { by_git, by_patch }.for_names(file.old_name, file.new_name)
}

// Forgets a refusal that makes no difference to these names, so that the same patches are equal.
internal fn Refusals.for_names(self, old_name: [u8], new_name: [u8]) -> Refusals {
  by_patch = @by_patch and (has_blank(unquoted(old_name)) or has_blank(unquoted(new_name)))
  Refusals { ..self, by_patch }
}
