// Saved text that couldn't be read. It stays under its slot's key until the next save, when the
// slot sets it aside under "KEY.unread", or else "KEY.unread.2" and so on.
import storage
import ./saved { Part }

// Until it's set aside, the page shows the sample in its place.
pub data Unread { part: Part, text: Text, is_set_aside: Bool }

pub var texts = find_texts()

live other_tabs = storage.watch("", on.outside_change: look_again())

task follow_saves {
  restart on saved.unreadable, saved.book, saved.privileges, saved.habits, saved.days_off

  look_again()
}

fn look_again() { @texts = find_texts() }

fn find_texts() -> List<Unread> {
  var found = List<Unread>()
  for part in Part.all {
    for (key, text) in unread_keys(part) {
      found.push(Unread { part, text, is_set_aside: key != part.name })
    }
  }

  found
}

// Returns each key that holds an unread text just now, with that text.
fn unread_keys(part: Part) -> List<(Text, Text)> {
  var found = List<(Text, Text)>()
  for key in Storage.keys(:unsent) {
    is_set_aside = key.starts_with("{part.name}.unread")
    if not is_set_aside and not (key == part.name and saved.unreadable.has(part)) { continue }
    text = Storage.get(:unsent, key) else continue

    // The slot may not have heard yet that another tab has saved over it.
    if is_set_aside or not part.can_read(text) { found.push((key, text)) }
  }

  found
}

// This goes by the text, since a save may have moved it while she was being asked.
pub fn discard(unwanted: Unread) {
  for (key, text) in unread_keys(unwanted.part) {
    if text == unwanted.text { _ = Storage.set(:unsent, key, none) }
  }

  look_again()
}
