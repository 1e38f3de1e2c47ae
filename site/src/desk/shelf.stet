// Notes that an example, a link or another tab has replaced. They stay until they're opened again
// or deleted, and every tab has the same ones.
import storage
import ../notes { Notes }

live saved = storage.slot("earlier", List<Notes>())

// The latest come first.
pub live all = @saved.value

pub fn put(notes: Notes) {
  @saved.change(it => if not it.any(other => other.is_same_as(notes)) { it.insert(0, notes) })
}

pub fn remove(notes: Notes) {
  @saved.change(it => it.retain(other => not other.is_same_as(notes)))
}
