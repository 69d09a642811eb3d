// Divides a diff of any number of files.

import ./clashes { find_clash }
import ./files { File }
import ./folders { Prefixes }
import ./names { unquoted }
import ./parse_errors { ParseError }
import ./parts { Parts }
import ./patches { Patch }
import ./picker { Picker }

// Has a picker for each of a diff's files, in the diff's order.
pub data DiffPicker { files: List<Picker> }

// Each is a unified diff of the files that it changes, and is empty if there are none.
pub data DiffParts { chosen: List<u8>, remainder: List<u8>, undo: List<u8> }

// The chosen part would leave a file at `path`, and another at `inner_path`, which is inside it.
pub data PathClash { path: List<u8>, inner_path: List<u8> }

PathClash is Shown {
  fn text(self) -> Text {
    "these picks need both {@path.utf8_lossy()} and {@inner_path.utf8_lossy()} to exist at once"
  }
}

// Reads what Patch.parse_files does, and starts with nothing picked.
pub fn DiffPicker.parse(text: [u8]) -> DiffPicker fails ParseError {
  var files = List<Picker>()
  for patch in take Patch.parse_files(text) { files.push(Picker(patch)) }
  DiffPicker { files }
}

// Returns the three texts for what's picked so far. `context` is as it is for Picker.parts, and
// `plain_names` as it is for Patch.format.
pub fn DiffPicker.parts(self, context: Size? = none, plain_names: Bool = false) -> DiffParts
    fails PathClash {
  var chosen = DiffWriter {}, remainder = DiffWriter {}, undo = DiffWriter {}
  var middle = List<MiddleFile>()
  for picker in @files {
    parts = picker.parts(context)
    chosen.add(parts.chosen, plain_names)
    remainder.add(parts.remainder, plain_names)
    undo.add(parts.undo, plain_names)
    if MiddleFile.of(picker.whole, parts) is some(file) { middle.push(file) }
  }

  if (clash_by_name(middle) else clash_in_top_folders(middle, @files)) is some(clash) { fail clash }
  DiffParts { chosen: chosen.text, remainder: remainder.text, undo: undo.text }
}

// A file that exists after the chosen part, and before the remainder. `given` is its header in the
// whole diff. Its name and path are those that the remainder starts from, without quotes.
type MiddleFile { given: read File, is_renamed: Bool, name: List<u8>, path: List<u8> }

fn MiddleFile.of(whole: Patch, parts: Parts) -> MiddleFile? {
  from whole

  if not parts.has_file_in_middle() { return none }
  file = try parts.remainder.file
  MiddleFile {
    given: try whole.file,
    is_renamed: parts.chosen.has(:rename),
    name: unquoted(file.old_name),
    path: file.old_path(),
  }
}

// Only a rename shows where a prefix ends, so this compares the names, and not the paths.
fn clash_by_name(middle: [MiddleFile]) -> PathClash? {
  (outer, inner) = try find_clash(middle.map(file => file.name[..]))
  PathClash { path: middle[outer].path, inner_path: middle[inner].path }
}

// If the diff may compare two folders, this compares the files' paths inside them.
fn clash_in_top_folders(middle: [MiddleFile], pickers: [Picker]) -> PathClash? {
  prefixes = try Prefixes.with_top_folders(pickers)
  paths = middle.map(file => prefixes.path_of(file.given, file.is_renamed))
  (outer, inner) = try find_clash(paths.map(path => path[..]))
  PathClash { path: paths[outer], inner_path: paths[inner] }
}

// GNU patch takes a git header to go on until a hunk or a "diff --git" line, even an indented one.
// So this line ends the header for GNU patch, while git and this package skip it as a message.
// Three words follow "--git", where a real line has two names, so that they aren't read as files.
const end_of_header = " diff --git header ends here\n"

// What a patch ends with, and what has to come between that and a diff that isn't git's. That
// diff's --- and +++ would otherwise be read as the rest of the git header above them.
table Ending   | separator: Str {
  hunk         | ""
  whole_change | "\n"
  header       | "\n{end_of_header}"
}

fn Ending.of(patch: Patch) -> Ending {
  if not patch.hunks.is_empty() { return :hunk }
  match patch.file?.whole_change {
    none | some(:empty_file) => :header
    some(:binary(_) | :link(_) | :submodule(_)) => :whole_change
  }
}

// Joins patches into one text. An empty text needs no separator, like one that ends with a hunk.
type DiffWriter { text: List<u8> = [], ending: Ending = :hunk }

fn DiffWriter.add(edit self, patch: Patch, plain_names: Bool) {
  if patch.is_empty() { return }
  if patch.file?.is_git != true { @text.extend(@ending.separator) }
  @text.append(patch.format(plain_names))
  @ending = Ending.of(patch)
}
