// What a patch's header says about its file.

import ./hunks { Newline }
import ./names { have_deep_prefixes, path_in }
import ./spelling { Refusals, in_place_of_dev_null, moved, refusals_of }

internal const binary_heading = "GIT binary patch"
internal const link_mode = "120000"
internal const submodule_mode = "160000"

// git shows a submodule as a file of one line, which is this and then its commit.
internal const commit_prefix = "Subproject commit "

pub type Action = modify | create | delete

// What something is before a patch, and what it is afterward.
pub data Transition { before: List<u8>, after: List<u8> }

fn Transition.reversed(self) -> Transition { Transition { before: @after, after: @before } }

// The changes that a file can have besides its lines. Each is picked or left as one.
pub type FileChange = rename | mode | whole_change

// A change to a file's contents that can't be divided. A link's has its old and new target, and a
// submodule's has its old and new commit. A binary file's has git's two blocks of data, still
// encoded, which give the old contents and the new ones.
pub type WholeChange = empty_file | binary(Transition) | link(Transition) | submodule(Transition)

fn WholeChange.reversed(self) -> WholeChange {
  match self {
    :empty_file => :empty_file
    :binary(blocks) => :binary(blocks.reversed())
    :link(targets) => :link(targets.reversed())
    :submodule(commits) => :submodule(commits.reversed())
  }
}

// git's "index" line, which has the hashes of a file's contents, and its mode if that stays.
internal data Index { hashes: Transition, mode: List<u8>? }

// `names` is the rest of the "diff --git" line. `has_name_lines` says whether --- and +++ follow.
internal data GitHeader {
  names: List<u8>?,
  action: Action,
  file_mode: List<u8>?,
  rename: Transition?,
  mode_change: Transition?,
  index: Index?,
  has_new_contents: Bool,
  has_name_lines: Bool,
}

// The names are as the header spells them, with any a/ or b/ and any quotes. Neither is /dev/null,
// since a file that the whole patch creates is one that its remainder may modify. `git_mode` is
// the mode, such as 100755, that git gave for a file that's created or deleted. A rename's paths
// have no prefix or quotes.
pub type File {
  pub readonly old_name: List<u8>,
  pub readonly new_name: List<u8>,
  pub readonly action: Action,
  pub readonly rename: Transition?,
  pub readonly mode_change: Transition?,
  pub readonly whole_change: WholeChange? = none,
  internal is_git: Bool,
  internal git_mode: List<u8>?,

  // A patch that has hunks drops this line, since its hashes would be wrong for the parts.
  internal index: Index? = none,

  // `git apply -p2` takes a folder off a rename's lines, though `git diff` puts none on. So with
  // prefixes that deep, it only followed the given rename by its --- and +++ lines.
  internal is_deep_rename: Bool,

  // If the header's lines end in CR LF, GNU patch takes a CR off each line of the hunks.
  internal newline: Newline,
  internal refusals: Refusals = Refusals {},
}

File is Equal

internal fn File.of(
  take old_name: List<u8>,
  take new_name: List<u8>,
  action: Action,
  header: GitHeader,
  newline: Newline,
) -> File {
  is_deep_rename = header.has_name_lines
    and header.rename is some(rename)
    and have_deep_prefixes(rename, old_name, new_name)
  File {
    old_name,
    new_name,
    action,
    rename: header.rename,
    mode_change: header.mode_change,
    is_git: header.names is not none,
    git_mode: header.file_mode,
    is_deep_rename,
    newline,
  }
}

internal fn File.without_hunks(
  take self,
  take whole_change: WholeChange?,
  take index: Index?,
) -> File {
  refusals = refusals_of(self, whole_change)
  File { ..self, whole_change, index, refusals }
}

internal fn File.has(self, change: FileChange) -> Bool {
  match change {
    :rename => @rename is not none
    :mode => @mode_change is not none
    :whole_change => @whole_change is not none
  }
}

// The file's path before the patch and after it, without a prefix or quotes.
pub fn File.old_path(self) -> List<u8> { @rename?.before else path_in(@old_name, @new_name) }
pub fn File.new_path(self) -> List<u8> { @rename?.after else path_in(@new_name, @old_name) }

// How far a file has got from its old state to its new one, and which changes have been made.
type Stage { exists: Bool, is_renamed: Bool, has_new_mode: Bool, has_whole_change: Bool }

fn Stage.new(exists: Bool, is_made: fn(FileChange) -> Bool) -> Stage {
  Stage {
    exists,
    is_renamed: is_made(:rename),
    has_new_mode: is_made(:mode),
    has_whole_change: is_made(:whole_change),
  }
}

// Returns the headers for the chosen part, the remainder and the undo. A new file is created by
// the first part that has any of it, and an old one is deleted by the last.
internal fn File.divided(
  self,
  picked: Set<FileChange>,
  has_chosen_lines: Bool,
  has_remaining_lines: Bool,
) -> (File, File, File) {
  has_chosen = has_chosen_lines or (@has(:whole_change) and picked.has(:whole_change))
  before = Stage(@action != :create, _ => false)
  after = Stage(@action != :delete, _ => true)
  exists = if has_chosen { has_remaining_lines or after.exists } else { before.exists }
  middle = Stage(exists, change => picked.has(change))
  (@between(before, middle), @between(middle, after), @between(middle, before))
}

fn File.between(self, from: Stage, to: Stage) -> File {
  action: Action = if from.exists == to.exists {
    :modify
  } else if to.exists {
    :create
  } else {
    :delete
  }

  (old_name, new_name) = (@old_name_at(from), @new_name_at(to))
  refusals = @refusals.for_names(old_name, new_name)
  File {
    old_name,
    new_name,
    action,
    rename: step(@rename, from.is_renamed, to.is_renamed, Transition.reversed),
    mode_change: step(@mode_change, from.has_new_mode, to.has_new_mode, Transition.reversed),
    whole_change: step(
      @whole_change, from.has_whole_change, to.has_whole_change, WholeChange.reversed,
    ),
    is_git: @is_git,
    git_mode: if action == :modify { none } else { @git_mode },
    index: @index_between(from, to),
    is_deep_rename: @is_deep_rename and from.is_renamed != to.is_renamed,
    newline: @newline,
    refusals,
  }
}

fn File.index_between(self, from: Stage, to: Stage) -> Index? {
  index = try @index

  // Unless they're told that it's a link, GNU patch won't move one, and git won't put a folder
  // where it was.
  moves_link = index.mode == link_mode.bytes and from.is_renamed != to.is_renamed
  if from.has_whole_change == to.has_whole_change and not moves_link { return none }
  Index { ..index, hashes: Transition { before: index.hash_at(from), after: index.hash_at(to) } }
}

fn Index.hash_at(self, stage: Stage) -> List<u8> {
  if stage.has_whole_change { @hashes.after } else { @hashes.before }
}

// Each side of a part keeps its prefix, and has the path that the file has by then.
fn File.old_name_at(self, stage: Stage) -> List<u8> {
  if @action == :create and stage.exists { return in_place_of_dev_null(@old_name, @new_name) }
  rename = @rename else return @old_name
  if stage.is_renamed { moved(@old_name, rename.before, rename.after) } else { @old_name }
}

fn File.new_name_at(self, stage: Stage) -> List<u8> {
  if @action == :delete and stage.exists { return in_place_of_dev_null(@new_name, @old_name) }
  rename = @rename else return @new_name
  if stage.is_renamed { @new_name } else { moved(@new_name, rename.after, rename.before) }
}

// Returns what a part does about a change, given whether it's made before that part and after it.
fn step<T: Copy>(change: T?, was_made: Bool, is_made: Bool, reversed: fn(T) -> T) -> T? {
  if was_made == is_made { none } else if is_made { change } else { reversed(try change) }
}
