// Reads the lines that git writes between "diff --git" and a file's contents.

part of reading

table Field     | prefix: Str {
  old_mode      | "old mode "
  new_mode      | "new mode "
  new_file      | "new file mode "
  deleted_file  | "deleted file mode "
  rename_from   | "rename from "
  rename_to     | "rename to "
  copy_from     | "copy from "
  copy_to       | "copy to "
  similarity    | "similarity index "
  dissimilarity | "dissimilarity index "
  index         | "index "
}

type Fields = Map<Field, List<u8>>

fn field_of(line: [u8]) -> Field? {
  Field.all.first_where(field => line.starts_with(field.prefix))
}

// The header is blank if this isn't a git diff. Like git, this takes its lines in any order.
fn Reader.read_git_header(edit self) -> GitHeader fails Problem {
  names = @read_field("diff --git ")
  var fields = Fields()
  while field_of(@peek()) is some(field) {
    if fields.has(field) { fail :bad_file_header }
    fields[field] = @read_field(field.prefix) else panic("the line has that prefix")
  }

  if fields.has(:copy_from) or fields.has(:copy_to) { fail :copied_file }

  rename = rename_in(fields)
  mode_change = pair_in(fields, :old_mode, :new_mode, :half_mode)
  if mode_change is some(mode) and not (is_mode(mode.before) and is_mode(mode.after)) {
    fail :bad_file_header
  }

  // A file that's created or deleted has only one path and one mode.
  is_kept = rename is not none or mode_change is not none
  if [fields.has(:new_file), fields.has(:deleted_file), is_kept].count(is_so => is_so) > 1 {
    fail :bad_file_header
  }

  file_mode = fields.get(:new_file) else fields.get(:deleted_file)
  action: Action = if file_mode is none {
    :modify
  } else if fields.has(:new_file) {
    :create
  } else {
    :delete
  }

  index = index_in(fields)
  GitHeader {
    names,
    action,
    file_mode,
    rename,
    mode_change,
    has_new_contents: has_new_contents(fields, index),
    index,
    has_name_lines: @is_at_names(),
  }
}

// Whether the header says that the contents change. If none follow it, they've been lost.
fn has_new_contents(fields: Fields, index: Index?) -> Bool {
  if index?.hashes is some(hashes) { return hashes.before != hashes.after }
  fields.has(:index)
    or fields.has(:dissimilarity)
    or (fields.get(:similarity) is some(share) and share != "100%")
}

fn index_in(fields: Fields) -> Index? {
  (hashes, mode) = (try fields.get(:index)).cut(' ')
  (before, after) = hashes.cut_bytes("..")
  Index { hashes: Transition { before, after: try after }, mode }
}

fn rename_in(fields: Fields) -> Transition? fails Problem {
  if fields.has(:similarity) and not fields.has(:rename_from) { fail :half_rename }
  paths = try pair_in(fields, :rename_from, :rename_to, :half_rename)
  rename = Transition { before: unquoted(paths.before), after: unquoted(paths.after) }
  if rename.before.is_empty() or rename.after.is_empty() { fail :half_rename }
  rename
}

// Returns two fields that only come together, or fails with `half` if there's just one.
fn pair_in(fields: Fields, first: Field, second: Field, half: Problem) -> Transition?
    fails Problem {
  if fields.has(first) != fields.has(second) { fail half }

  // git would refuse a part that had nothing but a change to the same thing.
  (before, after) = (try fields.get(first), try fields.get(second))
  if before == after { fail :bad_file_header }
  Transition { before, after }
}

fn is_mode(text: [u8]) -> Bool { text.parse_digits(8) is not none }
