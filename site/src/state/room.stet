// Tells whether the browser's storage has room, before anything that depends on it is changed.

// At its first save, a slot also stores a line of its own, which has the site's address twice.
const spare = 180

// Storage that's full holds something, while a browser that blocks saving shows the page nothing.
pub fn is_storage_in_use() -> Bool { not Storage.keys(:local).is_empty() }

// Whether slots could save each of these texts under its key, in this order.
pub fn would_fit(saves: [(Text, Text)]) -> Bool { try_out(saves + [("spare", " ".repeat(spare))]) }

// Browsers count room in different ways, so this saves them all, and then puts back what was there.
fn try_out(saves: [(Text, Text)]) -> Bool {
  (key, text) = saves.first() else return true
  before = Storage.get(:local, key)
  if not Storage.set(:local, key, text) { return false }
  do_others_fit = try_out(saves[1..])
  Storage.set(:local, key, before) and do_others_fit
}
