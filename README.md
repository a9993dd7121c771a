# What Goes in the Envelope

A gift money adviser for a Japanese household. It reads your ledger of weddings, births and
funerals, and suggests an amount for the next envelope, with the precedents behind it and any return
gift that you still owe. It runs in the browser, with no server, and the ledger stays on your device.

It's written in Stet, whose pages are experimental and have been tried mostly in Chromium.

    stet run --watch    # serves it at http://127.0.0.1:8080
    stet test           # runs the tests, some of them in Chromium
    stet prove          # proves the claims
    stet release        # writes the site to site/dist

## Using it

The first visit has a sample household to try, whose dates count back from the day that the page was
opened. "Start my own ledger" empties it. "Empty it" doesn't ask again if another tab has saved
since its question opened, so it erases that work too, which Undo brings back.

- **Advice** asks whose occasion it is, how they're related and who will attend. It shows the
  amount, the notes to use, and the envelope as it should be tied and inscribed.
- **Returns** lists the return gifts that you owe, with a budget and a date for each.
- **Ledger** has every gift, to record, correct, search and add up. It can also bring in a list from
  a spreadsheet.
- **Families** says who is whose brother or sister.
- **Settings** has your numbers to avoid, the going rates, and backups.

A name that's in the ledger brings that family's relation, unless you choose another for it. In the
forms and the question, a name without its space is another family, so 山田太郎 isn't 山田 太郎.

The question and a gift's form stay with their family if it's renamed, in any tab, even if another
then takes its old name. A name that isn't in the ledger yet goes to the first family to have it. If
their family is removed, or goes with Undo or Restore, they keep its last name, and take up a family
that then comes into the ledger under that name. One that was there already, and only takes over the
name, has to be typed or picked. Until then a gift is refused, since another family has that name.

After Undo or Restore, a family is known by its place in the ledger and the name that it was added
under, so two that share both are taken for one. The ledger and its backups keep that first name for
a family that has been renamed.

A wedding's question has a box, "Keep the notes odd", which other occasions hide and ignore. It
stays as you left it while you change the question or visit other screens. It isn't saved, so a
reload unticks it, and it's no step for Undo. You can still record whatever you really gave.

A family's new relation also reaches the gifts that were entered under its old one, which is how to
mend a wrong relation, and the form warns of it. Naming a sibling moves just that family, which
leaves its former brothers and sisters.

While a gift has a recorded return, a correction that changes its direction is refused whole, so
take the return back first. That goes by the ledger as it is when you save. A gift that's only
marked as needing no return can change direction. If you correct a gift to another family, its
return follows it, with no warning.

In the forms for a gift and for a return, an amount may be whole 万, 千 or both, as in 3万, 5千円 or
1万5千. Fractions and other mixtures, such as 1.5万 or 1万5000, are refused.

The forms for a gift and for a return refuse a date later than the same day next year, which from
29 February is 28 February. A saved ledger or a backup that has such a date still opens and
restores. Its gift can be given a good date, removed or marked as needing no return, and its return
can be taken back. Until then the date counts as it's written, and a gift that's dated so takes no
other correction.

Undo takes back your last 50 changes, until you reload or another tab saves. A form for a gift or a
family is refused if another tab has changed that one since it opened. A return's dialog goes on
showing its gift as it was, and if another tab has changed or removed that gift, it refuses Save,
"No return is needed" and "Take it back". A new name for the family is no change to the gift. Back
and a reload ask before they lose what's typed in a form, but Cancel and Escape don't.

While a dialog is open, only the newest message shows, in a strip below it.

If the browser won't save a change, the page says so, keeps it on the screen and in a backup, and
asks at each link and reload. The next save includes it, unless another tab has saved meanwhile.
Then this tab saves nothing more until it's reloaded, so as not to erase that tab's work.

A backup is refused, with the reason, if it has been edited to hold a return dated before its gift,
two families of one name, or a number listed twice. A ledger that was restored from such a file
before this was checked still opens, and Settings says what to mend. A field that's misspelled in a
backup is taken as left out, so a gift without its "reply" is unsettled.

If the saved ledger can't be read, the page shows the sample and refuses every change. In Settings
you can download what was saved, and then restore that file once it's mended by hand, restore a
backup, or erase the ledger. Undo can't take that back.

## Bringing in a list

In the Ledger, "Bring in a list" takes pasted rows or a CSV file in UTF-8.

    Date,Family,Relation,Direction,Occasion,Amount,Adults,Return,Return date,Note
    2015/6/7,山田 太郎,Friend,Received,Wedding,3万,1,,,Our wedding
    2018-04-02,山田 太郎,,Received,Birth,"10,000",,3000,2018-05-01,

The first row has the headings, in any order. Tabs separate the cells if that row has any, and
otherwise commas do, with the usual quoting. Empty rows are skipped. Case, full-width characters and
surrounding spaces don't matter.

| Heading | Required | A cell holds |
|-|-|-|
| Date | Yes | 2015-06-07, 2015/6/7 or 2015年6月7日, no later than the same day next year |
| Family | Yes | A name |
| Direction | Yes | Received or Given |
| Occasion | Yes | One of the page's, such as Wedding or Memorial service |
| Amount | Yes | 30000, ¥30,000, 3万, 5千円 or 1万5千 |
| Relation | | One of the page's, such as Friend. It's for that gift alone, and a blank means the family's |
| Adults, Children | | 0 to 20. If just one is blank, it's 0. They're kept only for a wedding or a memorial service |
| Note | | Any text |
| Return | | An amount, which records the return, or "Not needed" |
| Return date | | A date, only beside an amount and not before the gift. A blank means the gift's date |

Other columns are ignored, and named. A required heading that's missing, or a known one twice,
refuses the list. A row may stop short. A line break in a quoted cell becomes a space. "Not needed"
is kept for any gift, even one that wouldn't be owed.

**A quoted cell is a problem if it holds both a line break and four or more of the list's
separators,** since a stray quote, such as a ditto mark ("), may have joined rows. That goes for any
column, even an ignored one, and among the headings it refuses the list. It's shown at the row where
the cell opens. Until it's mended, the joined rows count as one in the numbers of those below.

- It needlessly refuses a real note or address of several lines that has four commas, where commas
  separate the cells. Put that on one line, or paste the rows with tabs.
- It misses stray quotes that are on one line, or have fewer than four separators between them.
  Ditto marks in two cells side by side become one cell, and the row's later cells move left. A row
  that stops short of a whole gift can still vanish into a note. Write a ditto mark as 〃.

**Where commas separate the cells, a row with more cells than the heading row is a problem,** even
if the extra ones are empty. Quote the cell that has a comma, or remove the spare comma. Where tabs
separate them, only text beyond the heading row's last cell is a problem.

- It needlessly refuses a good row that only ends in a spare comma.
- It misses an unquoted comma in a row that also stops short, since the row is then not too long.
  An amount of 10,000 becomes ¥10, with 000 under the next heading. Under Note and Return, a row
  that ends `Towels worth 2,500` records a return of ¥500. The preview shows those figures but may
  find no problem, so put such a cell in quotes.

A name finds its family as in the forms, counting those that earlier rows add. Failing that, spaces
are ignored, and more than one match is a problem. Otherwise it's a new family without siblings, and
its first row has to give its relation.

A row is already there if the ledger has a gift with its family, direction, occasion, date and
amount. Each such gift accounts for one row, the earliest, so two equal envelopes stay two.

The preview shows each row as a problem, new or already there, in that order. Any problem blocks the
whole list, even one in a row that would be already there. Confirming goes by the ledger as it is
then, and one Undo takes it all back. A list that adds nothing is no step for Undo. In the box of
rows, Escape and then Tab moves on, and Escape doesn't close the dialog.

Its limits:

- **Seats are guessed** at a wedding or a memorial service where Adults and Children are both blank:
  one adult if the amount is more than an adult's seat (¥20,000 at a wedding, ¥5,000 at a service),
  and otherwise nobody. So a couple is taken for one guest. Guessed seats count like any others, in
  the advice and in whether a return is owed. The ledger and the precedents mark them until you save
  that gift's form. They're guessed even beside a recorded return, which then isn't matched by later
  ones, so write 0 under Adults for someone who didn't come.
- **One name is one family, whatever its relations.** An aunt and a neighbor who are both "Sato"
  become one, with no warning, so give them different names.
- **Old returns are guessed.** With Return blank, a gift that would be owed but is over 365 days old
  comes in as needing no return, even if you never sent one.
- A row that's already there changes nothing, even if you've since filled in its return or its
  seats.
- If you correct a gift's family, direction, occasion, date or amount, or rename its family, do so
  in the spreadsheet too. Otherwise its row comes in again as new, as does that of a gift you
  removed.
- A full-width space beside a quoted name keeps the quotes, and makes a second family. That's a bug.

## How an amount is found

1. One side is what that family gave you. The other is what you gave their siblings, or that family
   itself, for someone related to you in the same way. Their gift isn't scaled when the relation
   differs, since it's one household repaying another.
2. Each side is the average of its latest three gifts at the same kind of occasion. If it has none,
   other occasions in the same mood stand in, scaled by the going rates. The moods are celebration,
   condolence and get-well. Of one day's gifts, the first three entered count. Two envelopes from a
   family on one day are averaged like any others, and not added.
3. At a wedding or a memorial service, each gift is adjusted for the seats taken then and now.
   However little that leaves, it counts for at least a third of itself. A gift from another
   occasion has its seats taken out first, down to a third at most, then is scaled, and then has
   your seats added.
4. The balance is halfway between the sides, unless you choose to match one. With neither side, it
   comes from gifts with others who are related in the same way, or else from the going rate.
5. The suggestion is the nearest amount that covers your seats and isn't on your list. It's a round
   figure, or the amount of a precedent. A tie goes up for a celebration, and otherwise down.
6. At a wedding with "Keep the notes odd" ticked, ¥20,000, ¥40,000, ¥60,000 or ¥80,000 gets one more
   ¥10,000 note, unless your list rules out the amount that would make. The reasons end by saying
   which happened, and the amount from step 5 is still a mark on the number line.

**Your list outranks "Keep the notes odd",** since no suggestion may be one that you avoid. So while
9 is on it, as it is at first, ¥80,000 stays ¥80,000. It doesn't move to some other odd amount.

A side, the balance, what a gift counts as and a worked-out figure that a return was moved from are
shown to the nearest ¥100 once they reach ¥1,000, with ¥50 going up, and with "about" if that
changed them. The sums use the exact figures. Recorded amounts, suggestions and a matched return's
figure are shown exactly.

A number under 1,000 on your list is avoided wherever its digits appear, so 4 rules out ¥14,000 and
¥40,000. A larger number rules out just that amount. The list starts as 4, 6 and 9.

A return matches the last one that you sent for the same amount and occasion. That goes by the
return's date, and on the same day by the gift's. One that went to a guest at the meal, or cost as
much as its gift, doesn't count. Nor does a token, which cost less than a quarter of its gift,
though it can be recorded and settles that gift. Exactly a quarter counts. With none to match, a
return is about half of the gift, easing to a third between ¥30,000 and ¥45,000. None is owed to
guests who came to the meal, or for starting school or coming of age.

The going rates, seat costs and due dates are this page's own rough figures. Custom varies by region
and religion, the condolence inscriptions are the Buddhist ones, and old gifts aren't adjusted for
inflation. The page is in English only. With touch, at 360 pixels or less, the occasions stick out of
their card, which is a bug.

## The rules that it keeps

These are proved, for the functions in site/src/rules/.

- **Suggested amounts are whole yen, and avoid your numbers.** That holds for envelopes, even with
  their notes kept odd, and for every return in the list of those owed. An envelope's amount is also
  a multiple of ¥1,000 and covers your seats, and a return costs less than the gift. You always
  get an amount if any round one meets these conditions.
- **"Keep the notes odd" adds one note, or does nothing to the amount.** It adds ¥10,000 just when a
  wedding's amount would be ¥20,000, ¥40,000, ¥60,000 or ¥80,000 and your list allows the result. It
  never changes the precedents, the balance or another occasion's advice.
- **Condolence gifts never guide a celebration.** The advice, precedents included, is just the same
  if every funeral and memorial gift is struck out of the ledger. A return is just the same if every
  gift at another kind of occasion is struck out.
- **A return settles one gift, and never creates an obligation.** It's refused if that gift is
  already settled or is dated later. It changes no other gift, adds none, and leaves nothing owed
  that wasn't owed before. Only a gift that you received is ever owed, so a return that someone
  sends you, noted beside your own gift, owes nothing either.
- **Your return is never matched to one that cost less than a quarter of its gift.** For any gift
  above ¥1 it aims at a quarter or more. The shop's prices and your list can still move it lower.
- **A return is recorded, waived or taken back only for a gift that's unchanged,** apart from its
  return, since it was seen. No handler skips that check. That the dialog holds on to the gift as it
  first showed it is only tested.
- **A gift's form saves to no family but the one that it holds,** while that's in the ledger, under
  whatever name. A question or a form that holds a family never passes, by a change to the ledger,
  to another that was there already, and a rename never loses it. That they hold the family that you
  named, and hear of each change, is only tested.
- **No correction turns a return that you got into one that you sent,** or the other way round. A
  gift can still be corrected to another family, and its return goes with it.
- **No form or list brings in a date later than the same day next year,** and no date up to that day
  is refused as too far ahead. Restore and Undo can bring back a later one.
- **A list comes in whole or not at all.** That's proved of the rows as the page reads them. Either
  the ledger is as it was, or each row has a gift of its own there, with that row's family,
  direction, occasion, date and amount. Only the gifts that were lacking are added, and none if a
  row was marked as joined or too long. Cutting the text into rows, marking those, reading each cell
  and finding a name's family are only tested.
- **Bringing in the same list twice adds nothing the second time,** on that day or any other, if the
  ledger hasn't been changed in between.
- **A list never alters a gift or a family that's already there,** or your numbers to avoid.
- A row's return is read as "Not needed" only if it says so, or its gift is over 365 days old. A
  newer gift is still owed nothing if its giver is guessed to have come to the meal.
- Every unsettled gift that calls for a return is listed once, soonest due first. Its return aims at
  the last one that you sent for the same amount and occasion, of those that count, and matches it
  if your list allows. With none, it aims at half, easing to a third. Of the shop prices that you
  allow and that are below the gift, none is nearer to that aim.
- When both sides have precedents, the balance lies between them. The suggestion is a round figure
  or a precedent's amount. Of the round amounts that you allow and that cover your seats, none is
  nearer to the balance, unless a note was added to keep the notes odd.
- Seats never take a precedent below a third of itself, before any scaling, and bringing more people
  never makes one count for less.
- Adding a number to avoid, or taking one off, does just that. No change to a gift, a return or a
  family touches the list, and nor does a fresh start.
- Every gift belongs to a family in the ledger, and a change that's refused changes nothing. Adding,
  editing or removing a family leaves every other family's entry and gifts as they were, and no
  change to a gift or a return alters a family that's already there.
- When a gift's form is saved, one gift is added or corrected, with the form's direction, occasion,
  date and amount, and its seats aren't marked as guessed. That it gets the form's seats, note and
  "already dealt with" is only tested.
- A gift's form never writes over or removes a gift that has changed since the form opened, unless
  only its return has. A family's form is refused if the name, relation or sibling that it opened
  with has changed.
- No change brings in a return dated before its gift, a second family of the same name, or a number
  listed twice. A ledger with none of these reads back from its backup as it was, and a backup with
  any of them is refused.

Where these say what a change leaves alone, that's proved of each single change to the ledger, such
as settling a gift, and of a whole list. That a form or a button makes just the change that you
asked for, and no other, is mostly only tested.

One rule is checked each time that the page saves: the saved ledger has to be readable, unless you
are restoring or erasing it. It's proved, in site/src/app.stet, that no other save skips that check.
That the check notices a damaged ledger is only tested.

The rest is only tested:

- Which gifts are picked as precedents, just what each counts as, where the balance falls and which
  way a tie goes. These are compared with a plain model of the six steps above, on generated
  ledgers.
- That the envelope, its notes, the reasons, the number line and the form for the gift all follow an
  added note, and that ticking the box leaves the returns alone and nothing to undo.
- Which amounts are round and which are shop prices, the due dates, and which of two returns sent on
  one day is matched.
- Which spellings are the same name, which family, relation and siblings a question or a form stands
  for, that a good form for a gift or a family is accepted, reading a typed amount, and the formal
  numerals. A question's family, relation and sibling are tried on generated histories of a ledger.
- That a good list is accepted, which problems are found, that each kind blocks it, the preview,
  and the relation, seats, note and return that a row's gift is saved with. Which family a row goes
  to, and which rows are new, are compared with a plain model that takes one row at a time.
- That a ledger or a backup from before seats were guessed, or first names kept, still opens. The
  compiler also checks the saved types against those in saved/.
- Saving, Undo, two tabs at once, and everything on the screen. That includes that it hands the
  rules the right ledger, list and date, which figures it rounds, that a saved ledger with a far-off
  date opens, that Restore goes through the check on backups, and that Undo and Restore bring back
  their own list.

## The code

- site/src/rules/ has the types and plain functions, with their claims and tests.
- site/src/household.stet has the saved ledger and its undo history.
- site/src/views/ has the screens, each with its own styles.
- site/src/tests/ has the page tests.

It uses Stet's look, data_table, combobox, dialog, toasts, tooltips, uploads, undo, icons and csv,
and code_view's field for a list's numbered rows. It leaves widgets/tabs, since the screens are
links that Back and a reload should keep, and the combobox's MultiSelect, since each avoided number
has a line that says what it rules out. The envelope's characters are drawn from strokes, so it
needs no Japanese font.
