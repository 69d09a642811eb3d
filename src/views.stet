// The hunks that a user sees. Splitting only changes these, so it can't change what a patch does.

import ./context { next_change }
import ./hunks { Hunk, Line }

// Lines `start..end` of the whole patch's hunk number `source`. The views that one was split into
// share the context between them, but each changed line is in just one.
internal data View { source: Size, start: Size, end: Size, old_offset: Int, new_offset: Int }

internal fn View.of_hunk(source: Size, hunk: Hunk) -> View {
  View {
    source,
    start: 0,
    end: hunk.lines.size,
    old_offset: hunk.old_offset,
    new_offset: hunk.new_offset,
  }
}

internal fn View.hunk(self, hunks: [Hunk]) -> Hunk {
  lines = hunks[@source].lines[@start..@end]
  Hunk { old_offset: @old_offset, new_offset: @new_offset, lines }
}

// Returns a view for each run of changed lines, with all of the context on both sides of it.
internal fn View.split(self, hunks: [Hunk]) -> List<View> {
  lines = hunks[@source].lines[..@end]
  var views = List<View>(), view = copy self
  loop {
    run_end = next_context(lines, next_change(lines, view.start))
    view.end = next_change(lines, run_end)
    views.push(view)
    if view.end == @end { return views }

    view.old_offset += lines[view.start..run_end].count(line => line.kind.is_in_old)
    view.new_offset += lines[view.start..run_end].count(line => line.kind.is_in_new)
    view.start = run_end
  }
}

fn next_context(lines: [Line], start: Size) -> Size {
  var at = start
  while at < lines.size and lines[at].kind != :context { at += 1 }
  at
}
