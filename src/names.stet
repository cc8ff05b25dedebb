// The names of parcels, species and people, and how they're compared.
import json { Json }
import unicode
import server/store

// Names are compared by this, which drops their case, spacing and invisible characters. Those go
// first, since one can keep a letter apart from its accent.
//
// Keys are saved, so before you change this, see upgrades.stet for all that has to follow.
pub fn key_of(name: Str) -> Text { single_spaced(unicode.name_key(visible(name))) }

fn visible(text: Str) -> Text {
  if text.is_ascii() { return text }
  unicode.split_where(text, unicode.is_default_ignorable).join("")
}

pub fn single_spaced(text: Str) -> Text { unicode.words(text).join(" ") }

// The name of a parcel or a species. Only its key is kept, so that "Saguaro" on a permission and
// "saguaro " from a crew are the same.
pub type Name { pub readonly key: Text }

pub Name is Shown {
  fn text(self) -> Text { @key }
}

pub Name is FromText {
  misfit = "must have 1 to 100 characters"

  fn read(text: Str) -> Name? {
    if text.char_count() > 100 { return none }

    // The key is what's shown, and may be sent back. It can be the longer, as ß becomes ss.
    key = key_of(text)
    if 1 <= key.char_count() <= 100 { Name { key } } else { none }
  }

  fn read_saved(text: Str) -> Name? { Name.saved(text) }
}

// A saved key is taken as it is, though it may be over the limit, or empty.
pub fn Name.saved(key: Str) -> Name { Name { key } }

pub Name is Json
pub Name is store.Row
pub Name is Equal

// A person's name, or a reason.
pub type Words = Text
  where not it.is_blank() and it.char_count() <= 500, "must have 1 to 500 characters"
