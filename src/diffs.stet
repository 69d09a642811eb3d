// Divides a diff of any number of files.

import ./clashes { find_clash }
import ./folders { TopFolders }
import ./names { unquoted }
import ./parse_errors { ParseError }
import ./patches { Patch }
import ./picker { Picker }

// Has a picker for each of a diff's files, in the diff's order.
pub data DiffPicker { files: List<Picker> }

// Each is a unified diff of the files that it changes, and is empty if there are none.
pub data DiffParts { chosen: List<u8>, remainder: List<u8>, undo: List<u8> }

// The chosen part would leave a file at `path`, and another at `inner_path`, which is inside it.
pub data PathClash { path: List<u8>, inner_path: List<u8> }

PathClash is Shown {
  fn text(self) -> Text {
    "these picks need both {@path.utf8_lossy()} and {@inner_path.utf8_lossy()} to exist at once"
  }
}

// Reads what Patch.parse_files does, and starts with nothing picked.
pub fn DiffPicker.parse(text: [u8]) -> DiffPicker fails ParseError {
  var files = List<Picker>()
  for patch in take Patch.parse_files(text) { files.push(Picker(patch)) }
  DiffPicker { files }
}

// Returns the three texts for what's picked so far. `context` is as it is for Picker.parts, and
// `plain_names` as it is for Patch.format.
pub fn DiffPicker.parts(self, context: Size? = none, plain_names: Bool = false) -> DiffParts
    fails PathClash {
  var chosen = DiffWriter {}, remainder = DiffWriter {}, undo = DiffWriter {}
  var names = List<List<u8>>(), paths = List<List<u8>>(), paths_in_top = List<List<u8>>()
  top_folders = TopFolders.of(@files)
  for picker in @files {
    parts = picker.parts(context)
    chosen.add(parts.chosen, plain_names)
    remainder.add(parts.remainder, plain_names)
    undo.add(parts.undo, plain_names)

    // Only a rename shows where a prefix ends, so the old names are compared, and not the paths.
    if parts.remainder.file is some(file) and parts.has_file_in_middle() {
      names.push(unquoted(file.old_name))
      paths.push(file.old_path())
      if top_folders is some(top) and picker.whole.file is some(given) {
        paths_in_top.push(top.path_of(given, parts.chosen.has(:rename)))
      }
    }
  }

  refuse_clash(names, paths)
  refuse_clash(paths_in_top, paths_in_top)
  DiffParts { chosen: chosen.text, remainder: remainder.text, undo: undo.text }
}

// `paths` has what the error calls each name.
fn refuse_clash(names: [List<u8>], paths: [List<u8>]) fails PathClash {
  (outer, inner) = find_clash(names) else return
  fail PathClash { path: paths[outer], inner_path: paths[inner] }
}

// GNU patch reads a git header on to the next hunk or "diff --git" line, even an indented one. git
// and this package take an indented line for a message. No tool can take three words for two names.
const end_of_header = " diff --git header ends here\n"

type DiffWriter {
  text: List<u8> = [],
  ends_without_hunks: Bool = false,
  ends_in_header: Bool = false,
}

fn DiffWriter.add(edit self, patch: Patch, plain_names: Bool) {
  if patch.is_empty() { return }

  // A plain diff's --- and +++ would otherwise be read as the rest of the git header above them.
  if @ends_without_hunks and patch.file?.is_git != true {
    @text.push('\n')
    if @ends_in_header { @text.extend(end_of_header) }
  }

  @text.append(patch.format(plain_names))
  @ends_without_hunks = patch.hunks.is_empty()
  @ends_in_header = @ends_without_hunks and patch.file?.whole_change is none | some(:empty_file)
}
