// Splits a patch into a part for now and a part for later, down to single lines.

pub module

import ./src/diffs
import ./src/files
import ./src/hunks
import ./src/parse_errors
import ./src/parts
import ./src/patches
import ./src/picker

pub type LineKind = hunks.LineKind
pub type Line = hunks.Line
pub type Hunk = hunks.Hunk

pub type Patch = patches.Patch
pub type File = files.File
pub type Action = files.Action
pub type FileChange = files.FileChange
pub type Transition = files.Transition
pub type WholeChange = files.WholeChange
pub type Flaw = patches.Flaw
pub type InvalidHunk = patches.InvalidHunk
pub type DoesNotApply = patches.DoesNotApply
pub type CannotApply = patches.CannotApply
pub type ParseError = parse_errors.ParseError
pub type Problem = parse_errors.Problem

pub type Picker = picker.Picker
pub type PickError = picker.PickError
pub type Parts = parts.Parts

pub type DiffPicker = diffs.DiffPicker
pub type DiffParts = diffs.DiffParts
pub type PathClash = diffs.PathClash
