// The household's ledger, which is saved in the browser.
import json { Json }
import locale
import page
import router
import storage
import time { Date }
import extra/undo
import widgets/toasts
import ./rules/amounts { Yen }
import ./rules/bookmarks { SeenGift }
import ./rules/entry { Entry }
import ./rules/family_entry { FamilyEntry }
import ./rules/gift_list
import ./rules/ledger { Ledger, Refusal }
import ./rules/return_entry { ReturnEntry }
import ./rules/returns
import ./rules/sample
import ./rules/sheet { Sheet }

data Saved { book: Ledger, is_sample: Bool }
Saved is Json

// A step of the history, with the change that led to it.
data Version { saved: Saved, done: Text }

type Step = undo | redo

const max_undo_steps = 50

// Another tab's change empties this, or Undo would erase that tab's work.
var history = undo.History<Version>.new(max_steps: max_undo_steps)
var last_done = ""

pub var today = current_date()

// The sample's dates don't follow `today`, or its gifts would change under an open form.
var opened_on = current_date()

const storage_key = "envelope-ledger"

// The area is the one that outlasts a browser's crash.
const storage_area: page.StorageArea = :unsent

live store = storage.slot(
  storage_key,
  Saved { book: sample.household(@opened_on), is_sample: true },
  area: storage_area,
  on.outside_change: @history.clear(),
)

pub live book = @store.value.book
pub live is_sample = @store.value.is_sample
pub live is_unreadable = @store.is_unreadable
pub live owed = returns.owed(@book)
pub live can_undo = @history.can_undo() and not @is_unreadable
pub live can_redo = @history.can_redo() and not @is_unreadable

pub fn save_gift(filled: Entry) {
  saved_on = current_date()
  change(
    if filled.original is none { "Recorded a gift" } else { "Corrected a gift" },
    it => filled.save(edit it, saved_on),
  )
}

pub fn remove_gift(shown: Entry) { change("Removed a gift", it => shown.remove(edit it)) }

// A list that adds nothing leaves no step for Undo, which still takes back the one that did.
pub fn bring_in(list: Sheet) {
  saved_on = current_date()
  before = save_if_safe(it => gift_list.bring_in(edit it, list, saved_on))
  added = @book.gifts.size - before.book.gifts.size
  if added == 0 { return announce("That list has nothing new.", :info) }
  remember(before, "Brought in {added.with_noun("gift", "gifts")}")
}

pub fn record_return(filled: ReturnEntry) {
  saved_on = current_date()
  change("Recorded a return gift", it => filled.save(edit it, saved_on))
}

pub fn waive_return(seen: SeenGift) {
  change("Waived a return gift", it => it.settle(seen.unchanged_id(it), :waived))
}

pub fn reopen(seen: SeenGift) {
  change("Took back a return", it => it.reopen(seen.unchanged_id(it)))
}

pub fn save_family(filled: FamilyEntry) {
  change(
    if filled.original is none { "Added a family" } else { "Changed a family" },
    it => filled.save(edit it),
  )
}

pub fn remove_family(shown: FamilyEntry) { change("Removed a family", it => shown.remove(edit it)) }

pub fn avoid(number: Yen) {
  change("Put {number.with_commas()} on the list", it => it.avoid(number))
}

pub fn allow(number: Yen) {
  change("Took {number.with_commas()} off the list", it => it.allow(number))
}

// This is the one way to save over a ledger that can't be read, so she has to have been asked.
pub fn replace_with(done: Str, other: Ledger) {
  was_readable = is_safe_to_save()
  before = @store.change(saved => replace(edit saved, Saved { book: other, is_sample: false }))
  remember(before, done)

  // What was on show was only the sample, and Undo would save that.
  if not was_readable { @history.clear() }
}

// What's saved, just as it is, for someone who may be able to mend it.
pub fn saved_text() -> Text? { Storage.get(storage_area, storage_key) }

// The sample stands in for a ledger that can't be read, and a save would put it in that one's
// place.
fn is_safe_to_save() -> Bool {
  @store.read_again()
  not @store.is_unreadable
}

// `done` says what the change is, in the past tense.
fn change(done: Str, make_change: pure fn(edit Ledger) fails Refusal) {
  remember(save_if_safe(make_change), done)
}

// Returns what was there before.
fn save_if_safe(make_change: pure fn(edit Ledger) fails Refusal) -> Saved {
  if not is_safe_to_save() { fail Refusal.unreadable }
  save_change(make_change)
}

// This is apart from its check so that app.stet can claim that the check comes first.
fn save_change(make_change: pure fn(edit Ledger) fails Refusal) -> Saved {
  @store.change(saved => {
    unchanged = copy saved
    make_change(edit saved.book)
    unchanged
  })
}

fn remember(before: Saved, done: Str) {
  @history.record(Version { saved: before, done: @last_done })
  @last_done = done
  announce("{done}.", :success)
}

// A change shows on the page even if the browser wouldn't save it.
fn announce(news: Str, kind: toasts.Kind) {
  if @store.has_failed {
    toasts.show(
      "{news} That isn't saved, so download a backup in Settings before you leave.",
      kind: :warning,
    )
  } else {
    toasts.show(news, kind: kind)
  }
}

task guard_unsaved_changes {
  run while @store.has_failed

  await router.ask_before_leaving(
    "Your latest changes aren't saved, and will be lost if this page is closed or reloaded. Go on?"
  )
}

pub fn undo_last() { take_step(:undo) }

pub fn redo_last() { take_step(:redo) }

fn take_step(step: Step) {
  if not is_safe_to_save() { return }
  var version = Version { saved: @store.value, done: @last_done }
  has_moved = if step == :undo { @history.undo(edit version) } else { @history.redo(edit version) }
  if not has_moved { return }
  news = if step == :undo { "Undone: {@last_done}." } else { "Redone: {version.done}." }
  go_to(version)
  announce(news, :info)
}

// After a failed save the slot takes in nothing from other tabs. `set` would then erase their work,
// and `change` won't.
fn go_to(version: Version) {
  @store.change(saved => saved = version.saved)
  @last_done = version.done
}

fn current_date() -> Date { locale.local_date(Clock.now()) else time.date(Clock.now()) }

task follow_the_calendar {
  loop {
    await sleep(1m)
    @today = current_date()
  }
}
