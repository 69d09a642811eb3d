// Why a diff is refused, and how that's put to a user.

import ./patches { Flaw }

pub type Problem =
  | no_patch
  | several_files
  | repeated_file
  | bad_file_header
  | copied_file
  | half_rename
  | rename_disagrees
  | half_mode
  | bad_link_or_submodule
  | no_binary_data
  | bad_binary_data
  | no_submodule_patch
  | not_regular_files
  | not_whole_file
  | bad_hunk_header
  | wrong_counts
  | cut_short
  | unexpected_line
  | invalid_hunk(Flaw)

// Lines are counted from 1.
pub data ParseError { line_number: Size, problem: Problem }

ParseError is Shown {
  fn text(self) -> Text {
    reason = match @problem {
      :no_patch => "this isn't a unified diff"
      :several_files => "another file starts here, so use Patch.parse_files"
      :repeated_file => "this file already has a patch, so each commit has to be divided by itself"
      :bad_file_header => "this file header can't be read, or has no hunks"
      :copied_file => "a copy can't be divided, so make the diff without -C"
      :half_rename => "this rename lacks its \"rename from\" or its \"rename to\""
      :rename_disagrees => "this rename's lines disagree with the patch's other names"
      :half_mode => "this file has only one of \"old mode\" and \"new mode\""
      :bad_link_or_submodule =>
        "this doesn't hold all of a link's old and new target, or a submodule's commits"
      :no_binary_data => "this binary file's data isn't in the diff, so use git diff --binary"
      :bad_binary_data =>
        "this binary data is damaged: it lacks a direction or a closing empty line, "
          + "or has a line of the wrong length"
      :no_submodule_patch =>
        "this submodule's change isn't in the diff, so use git diff --submodule=short"
      :not_regular_files =>
        "this change to a link or to a file's kind isn't in the diff, so use git diff --binary, "
          + "with --no-index for two folders"
      :not_whole_file => "this creates or deletes a file, but doesn't hold all of it"
      :bad_hunk_header => "this hunk header can't be read"
      :wrong_counts => "this hunk's counts don't match its lines"
      :cut_short => "the patch stops in the middle of a line"
      :unexpected_line => "this line doesn't belong here"
      :invalid_hunk(flaw) => flaw.description
    }

    "line {@line_number}: {reason}"
  }
}

// `index` counts lines from 0.
internal fn error_at(index: Size, problem: Problem) -> ParseError {
  ParseError { line_number: index + 1, problem }
}
