// The tree's entries that were refused, and have had no good value since.
import widgets/toasts
import ../rules/entries { Entry }
import ./editing

pub var unmended = Set<Entry>()

pub live is_any = not @unmended.is_empty() or editing.mistyped?.is_of_tree() == true

pub fn refuse(entry: Entry) {
  if entry.is_of_tree() { @unmended.add(entry) }
  toasts.show("{entry.label} wasn't changed. Enter {entry.quantity.allowed()}.", kind: :warning)
}

pub fn forget(entries: [Entry]) {
  for entry in entries { _ = @unmended.swap_remove(entry) }
}
