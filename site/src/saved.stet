// The analyst's work, as it's kept in the browser.
import storage

import ./work/example

live slot = storage.slot("workspace", example.work, area: :unsent)

pub live work = @slot.value
