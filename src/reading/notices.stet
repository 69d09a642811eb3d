// Recognizes the lines that diff and git write in place of a change.

part of reading

// Returns why a diff that has this line can't be divided, or none if it's any other line.
fn notice_in(line: [u8]) -> Problem? {
  text = line.trim_end()
  if text.starts_with("Binary files ") and text.ends_with(" differ") { return :no_binary_data }
  if is_submodule_notice(text) { return :no_submodule_patch }
  if text.starts_with("Symbolic links ") and text.ends_with(" differ") { return :not_regular_files }
  if is_kind_notice(text) { :not_regular_files } else { none }
}

// "Submodule PATH OLD..NEW", with two dots or three, and then a remark in parentheses, a colon or
// both.
fn is_submodule_notice(text: [u8]) -> Bool {
  rest = text.strip_prefix("Submodule ") else return false
  if not (rest.ends_with(":") or rest.ends_with(")")) { return false }

  body = rest.strip_suffix(":") else rest
  head = if body.ends_with(")") { body.cut_last('(').0.trim_end() } else { body }
  (before, after) = (head.cut_last(' ').1 else return false).cut_bytes("..")
  is_hash(before) and after is some(hash) and is_hash(hash.strip_prefix(".") else hash)
}

fn is_hash(text: [u8]) -> Bool {
  not text.is_empty() and text.all(byte => byte.to_digit(16) is not none)
}

// "File OLD is a KIND while file NEW is a KIND"
fn is_kind_notice(text: [u8]) -> Bool {
  if not text.starts_with("File ") { return false }
  rest = text.cut_bytes(" is a ").1 else return false
  (rest.cut_bytes(" while file ").1 else return false).contains(" is a ")
}
