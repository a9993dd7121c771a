// The household's ledger, which is saved in the browser.
import json { Json }
import locale
import storage
import time { Date }
import widgets/toasts
import ./rules/ledger { Ledger, Refusal }
import ./rules/sample

data Saved { book: Ledger, is_sample: Bool }
Saved is Json

pub var today = current_date()

const storage_key = "envelope-ledger"

// The area is the one that outlasts a browser's crash.
live store = storage.slot(
  storage_key,
  Saved { book: sample.household(@today), is_sample: true },
  area: :unsent,
)

pub live book = @store.value.book
pub live is_sample = @store.value.is_sample

// `done` says what the change is, in the past tense.
pub fn change(done: Str, make_change: pure fn(edit Ledger) fails Refusal) {
  @store.change(saved => make_change(edit saved.book))
  toasts.show("{done}.", kind: :success)
}

fn current_date() -> Date { locale.local_date(Clock.now()) else time.date(Clock.now()) }

task follow_the_calendar {
  loop {
    await sleep(1m)
    @today = current_date()
  }
}
