// The hunks that a user sees. Splitting only changes these, so it can't change what a patch does.

import ./context { next_change }
import ./hunks { Hunk, Line }

// Lines `start..end` of the whole patch's hunk number `source`. The views that one was split into
// share the context between them, but each changed line is in just one.
internal data View { source: Size, start: Size, end: Size, old_offset: Int, new_offset: Int }

internal fn View.of_hunk(source: Size, hunk: Hunk) -> View {
  View {
    source,
    start: 0,
    end: hunk.lines.size,
    old_offset: hunk.old_offset,
    new_offset: hunk.new_offset,
  }
}

internal fn View.hunk(self, hunks: [Hunk]) -> Hunk {
  lines = hunks[@source].lines[@start..@end]
  Hunk { old_offset: @old_offset, new_offset: @new_offset, lines }
}

// Returns a view for each run of changed lines, with all of the context on both sides of it.
internal fn View.split(self, hunks: [Hunk]) -> List<View> {
  proved require @is_within(hunks)
  claim every view in result {
    view.source == @source and @start <= view.start <= view.end <= @end
  }

  claim every at, line in hunks[@source].lines {
    if line.kind != :context {
      times_shown(result, @source, at) == if @shows(@source, at) { 1 } else { 0 }
    }
  }

  lines = hunks[@source].lines[..@end]
  var views = List<View>(), view = copy self
  loop {
    invariant view.source == @source and @start <= view.start <= @end

    invariant every at, line in hunks[@source].lines {
      if line.kind != :context {
        times_shown(views, @source, at) == if @start <= at < view.start { 1 } else { 0 }
      }
    }

    run_end = next_context(lines, next_change(lines, view.start))
    view.end = next_change(lines, run_end)
    views.push(view)
    if view.end == @end { return views }

    view.old_offset += lines[view.start..run_end].count(line => line.kind.is_in_old)
    view.new_offset += lines[view.start..run_end].count(line => line.kind.is_in_new)
    view.start = run_end
  }
}

fn next_context(lines: [Line], start: Size) -> Size {
  var at = start
  while at < lines.size and lines[at].kind != :context { at += 1 }
  at
}

internal spec fn View.is_within(self, hunks: [Hunk]) -> Bool {
  @source < hunks.size and @start <= @end <= hunks[@source].lines.size
}

internal spec fn View.lines_in(self, hunks: [Hunk]) -> [Line] {
  if @is_within(hunks) { hunks[@source].lines[@start..@end] } else { [] }
}

internal spec fn View.shows(self, source: Int, at: Int) -> Bool {
  source == @source and @start <= at < @end
}

internal spec fn times_shown(views: [View], source: Int, at: Int) -> Int {
  views.count(view => view.shows(source, at))
}

internal spec fn show_each_change_once(views: [View], hunks: [Hunk]) -> Bool {
  every source, hunk in hunks {
    every at, line in hunk.lines { line.kind == :context or times_shown(views, source, at) == 1 }
  }
}
