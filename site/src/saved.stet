// The analyst's work, as it's kept in the browser. Every change to it can be undone.
import storage
import extra/undo { History }

import ./work/example
import ./work/workspace { Workspace }

var history = History<Workspace>.new(max_steps: 100)

// Undo would erase what another tab has saved, so that clears the history.
live slot =
  storage.slot("workspace", example.work, area: :unsent, on.outside_change: @history.clear())

pub live work = @slot.value
pub live is_unreadable = @slot.is_unreadable
pub live has_failed = @slot.has_failed
pub live can_undo = @history.can_undo()
pub live can_redo = @history.can_redo()

pub fn change(make_change: pure fn(edit Workspace)) {
  before = copy @work
  @slot.change(make_change)
  if @work != before { @history.record(before) }
}

pub fn step_back() {
  var restored = copy @work
  if @history.undo(edit restored) { @slot.change(work => work.restore(restored)) }
}

pub fn step_forward() {
  var restored = copy @work
  if @history.redo(edit restored) { @slot.change(work => work.restore(restored)) }
}
