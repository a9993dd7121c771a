// A ledger as a file. A file may have been edited, so it's held to the same rules as the forms,
// apart from how far ahead a date may be.
import json { Json }
import ./amounts { Yen }
import ./gifts { Gift, Name }
import ./ledger { Ledger, is_sound, name_key }

pub type Flaw = early_return(Gift) | same_name(Name) | listed_twice(Yen)
pub type Unusable = not_a_backup | flawed(Flaw)

// The browser's own copy, which she can download when it can't be read, has the ledger in a field.
data BrowserCopy { book: Ledger }
BrowserCopy is Json

pub fn write(book: Ledger) -> Text {
  claim json.try_decode<Ledger>(result) == book

  json.encode(book)
}

pub fn read(text: Str) -> Ledger {
  claim succeeds == (decode(text) is some(book) and is_sound(book))
  claim if succeeds { is_sound(result) and decode(text) == result }

  book = decode(text) else fail Unusable.not_a_backup
  if first_flaw(book) is some(flaw) { fail Unusable.flawed(flaw) }
  book
}

fn decode(text: Str) -> Ledger? {
  claim if json.try_decode<Ledger>(text) is some(book) { result == book }

  json.try_decode<Ledger>(text) else json.try_decode<BrowserCopy>(text)?.book
}

pub fn first_flaw(book: Ledger) -> Flaw? {
  claim (result is none) == is_sound(book)

  for _, gift in book.gifts {
    if gift.reply is :returned(sent) and sent.date < gift.date { return :early_return(gift) }
  }

  var names = Set<Text>()
  for _, family in book.families {
    invariant every id, seen in book.families { _rest.has(id) or names.has(name_key(seen.name)) }
    invariant every name in names {
      any id, seen in book.families { not _rest.has(id) and name_key(seen.name) == name }
    }

    invariant every id, seen in book.families {
      every other_id, other in book.families {
        _rest.has(id)
          or _rest.has(other_id)
          or id == other_id
          or name_key(seen.name) != name_key(other.name)
      }
    }

    if not names.add(name_key(family.name)) { return :same_name(family.name) }
  }

  for number in book.avoided {
    if book.avoided.count(it => it == number) > 1 { return :listed_twice(number) }
  }

  none
}
