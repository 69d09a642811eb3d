// What a patch's header says about its file.

import ./hunks { Newline }
import ./names { path_in }

pub type Action = modify | create | delete

// The names are as the header spells them, with any a/ or b/ and any quotes. Neither is /dev/null,
// since a file that the whole patch creates is one that its remainder may modify. `git_mode` is
// the mode, such as 100755, that git gave for a file that's created or deleted.
pub type File {
  pub readonly old_name: List<u8>,
  pub readonly new_name: List<u8>,
  pub readonly action: Action,
  internal is_git: Bool,
  internal git_mode: List<u8>?,

  // If the header's lines end in CR LF, GNU patch takes a CR off each line of the hunks.
  internal newline: Newline,
}

File is Equal

internal fn File.of(
  take old_name: List<u8>,
  take new_name: List<u8>,
  action: Action,
  is_git: Bool,
  take git_mode: List<u8>?,
  newline: Newline,
) -> File {
  File { old_name, new_name, action, is_git, git_mode, newline }
}

// The file's path before the patch and after it, without a prefix or quotes.
pub fn File.old_path(self) -> List<u8> { path_in(@old_name, @new_name) }
pub fn File.new_path(self) -> List<u8> { path_in(@new_name, @old_name) }

// Returns the headers for the chosen part, the remainder and the undo. A new file is created by
// the first part that has any of it, and an old one is deleted by the last.
internal fn File.divided(self, has_chosen: Bool, has_remainder: Bool) -> (File, File, File) {
  before = @action != :create
  after = @action != :delete
  middle = if not has_chosen { before } else if not has_remainder { after } else { true }
  (@between(before, middle), @between(middle, after), @between(middle, before))
}

fn File.between(self, exists_before: Bool, exists_after: Bool) -> File {
  if exists_before == exists_after { return File { ..self, action: :modify, git_mode: none } }
  File { ..self, action: if exists_after { :create } else { :delete } }
}
