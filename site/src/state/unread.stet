// A saved plan that couldn't be read, which is offered for download until it's discarded.
import storage
import ./plan

// The next save moves such a plan to this key. It's written out, since Stet can only check that a
// slot is never lost if its key isn't computed.
live set_aside =
  storage.slot("flower-border.unread", "", from_text: read_as_it_is, to_text: as_it_is)

pub live exists = plan.is_unreadable or not @set_aside.value.is_empty()

fn as_it_is(text: Text) -> Text { text }
fn read_as_it_is(text: Str) -> Text? { text }

// Its text, whether or not it has been set aside yet.
pub fn saved_text() -> Text {
  if plan.is_unreadable { Storage.get(:local, plan.storage_key) else "" } else { @set_aside.value }
}

pub fn discard() { @set_aside.set("") }
