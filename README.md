# What Goes in the Envelope

This page helps a Japanese household decide how much money to give at a wedding, a birth, a funeral
or another occasion. You keep a ledger of the envelopes that you've given and received. The page
balances what a family once gave you against what you gave their brothers and sisters, and suggests
an amount, with the precedents behind it and any return gift that you still owe.

It runs in the browser, with no server, and the ledger stays on your device.

## Getting an amount

You need Stet and node 22.15 or later. Run this in the project's folder, and open
http://127.0.0.1:8080.

    stet run --watch

Your first visit has a sample household to try things on.

1. The page opens on the wedding of your cousin Sota Mori, with two adults attending. It suggests
   **¥70,000**, and says why:

   > What they gave you points to ¥50,000, and what you gave their siblings to ¥70,000. Halfway is
   > ¥60,000. You avoid 6, so ¥60,000 goes up to ¥70,000.

   Sota came alone to your wedding and gave ¥30,000, which counts as ¥50,000 for two seats. The page
   also shows that you still owe him a return gift of ¥5,000.
2. Under "Whose occasion is it?", type Yuka Sato, and then choose Birth. It suggests **¥5,000**,
   which is what she gave you for a birth. It also shows which notes to use, and how to tie and
   inscribe the envelope.
3. Press "Record this gift" and then Save. The Ledger opens, with that gift at the top.

When you're ready, "Start my own ledger" clears the sample away. These are the five screens:

- **Advice** asks whose occasion it is, how they're related and who will attend.
- **Returns** lists the return gifts that you owe, with a budget and a date for each.
- **Ledger** lets you record, correct, search and add up gifts, or bring in a spreadsheet's list.
- **Families** says who is whose brother or sister.
- **Settings** has your numbers to avoid, the going rates, and backups.

## What is proved, and what is only tested

The page is written in Stet, whose compiler proves that these hold for any ledger:

- **Suggested amounts are whole yen, and avoid your numbers.** That goes for envelopes and for the
  returns that you owe. An envelope's amount is also a multiple of ¥1,000 and covers your seats at
  the meal, and you always get one if any round amount meets these conditions. A suggested return
  costs less than its gift.
- **Condolence gifts never guide a celebration.** The advice, precedents included, is just the same
  if every funeral and memorial gift is struck out of the ledger. A return is just the same if every
  gift at another kind of occasion is struck out.
- **A return settles one gift, and never creates an obligation.** It's refused if that gift is
  already settled or is dated later. It changes no other gift, adds none, and leaves nothing owed
  that wasn't owed before. Only a gift that you received is ever owed, so a return that someone
  sends you owes nothing either.
- **A change that's refused changes nothing,** and a list comes in whole or not at all.

Each section below ends by saying what else is proved about it. **Every other rule is only tested.**
That includes which gifts are picked as precedents and just what amount they lead to, how a list's
text is read, saving, Undo, and all that the screens show. The proofs are mostly about the functions
in site/src/rules/. That a screen hands them the right ledger and date, and that a button makes just
the change that you asked for, is only tested.

The rest of this file gives all the page's rules and limits, and then a guide to the code.

## How an amount is found

1. One side is what that family gave you. The other is what you gave their siblings, or that family
   itself, for someone related to you in the same way. Their gift isn't scaled when the relation
   differs, since it's one household repaying another.
2. Each side is the average of its latest three gifts at the same kind of occasion. If it has none,
   other occasions in the same mood stand in, scaled by the going rates. The moods are celebration,
   condolence and get-well. Of one day's gifts, the first three entered count, and two envelopes
   from one family are averaged and not added.
3. At a wedding or a memorial service, each gift is adjusted for the seats taken then and now.
   However little that leaves, it counts for at least a third of itself. A gift from another
   occasion has its seats taken out first, down to a third at most, then is scaled, and then has
   your seats added.
4. The balance is halfway between the sides, unless you choose to match one. With neither side, it
   comes from gifts with others who are related in the same way, or else from the going rate.
5. The suggestion is the nearest amount that covers your seats and that you don't avoid. It's a
   round figure, or the amount of a precedent. A tie goes up for a celebration, and otherwise down.
6. At a wedding with "Keep the notes odd" ticked, ¥20,000, ¥40,000, ¥60,000 or ¥80,000 gets one more
   ¥10,000 note, unless you avoid the amount that would make. So while you avoid 9, ¥80,000 stays
   ¥80,000. The reasons end by saying which happened, and the amount from step 5 is still a mark on
   the number line.

Other occasions hide and ignore "Keep the notes odd". It stays as you left it until you reload, and
it's no step for Undo.

Your numbers to avoid start as 4, 6 and 9. One that's under 1,000 is avoided wherever its digits
appear, so 4 rules out ¥14,000 and ¥40,000. A larger number rules out just that amount.

A side, the balance, what a gift counts as and a worked-out figure that a return was moved from are
shown to the nearest ¥100 once they reach ¥1,000, with ¥50 going up, and with "about" if that
changed them. The sums use the exact figures. Recorded amounts, suggestions and a matched return's
figure are shown exactly.

**Proved:** Seats never take a precedent below a third of itself, before any scaling, and bringing
more people never makes one count for less. When there are two sides, the balance lies between
them. The suggestion is a round figure or a precedent's amount, and step 5 passes over no nearer
round amount that it could have chosen. Step 6 adds a note in just those cases, and changes nothing
else. Adding a number to avoid, or taking one off, does just that. No change to a gift, a return or
a family touches those numbers, and nor does a fresh start.

## Return gifts

No return is owed to guests who came to the meal, or for starting school or coming of age.

A return aims at the last one that you sent for the same amount and occasion. That goes by the
return's date, and on the same day by the gift's. One that went to a guest at the meal, or cost as
much as its gift, doesn't count. Nor does a token, which cost less than a quarter of its gift,
though it settles that gift. With none to match, a return aims at half of the gift, easing to a
third between ¥30,000 and ¥45,000. It's then moved to the nearest shop price that you allow and that
is below the gift, unless it matches an earlier return that you still allow.

While a gift has a recorded return, a correction that changes its direction is refused whole, so
take the return back first. That goes by the ledger as it is when you save. A gift that's only
marked as needing no return can change direction. If you correct a gift to another family, its
return follows it, with no warning.

**Proved:** Every unsettled gift that calls for a return is listed once, soonest due first. Its
return is found as above, and for any gift above ¥1 it aims at a quarter or more. No correction
turns a return that you got into one that you sent, or the other way round. The due dates, the shop
prices and the choice between two returns of one day are only tested.

## Families

A name that's in the ledger brings that family's relation, unless you choose another for it. In the
forms and the question, a name without its space is another family, so 山田太郎 isn't 山田 太郎.

A family's new relation also reaches the gifts that were entered under its old one, which is how to
mend a wrong relation, and the form warns of it. Naming a sibling moves just that family, which
leaves its former brothers and sisters.

The question and a gift's form stay with their family if it's renamed, in any tab, even if another
then takes its old name. A name that isn't in the ledger yet goes to the first family to have it. If
their family is removed, or goes with Undo or Restore, they keep its last name, and take up a family
that then comes into the ledger under that name. One that was there already, and only takes over the
name, has to be typed or picked. Until then a gift is refused, since another family has that name.

After Undo or Restore, a family is known by its place in the ledger and the name that it was added
under, which the ledger and its backups keep. Two that share both are taken for one.

**Proved:** Every gift belongs to a family in the ledger. Adding, editing or removing a family
leaves every other family and its gifts as they were, and no change to a gift or a return alters a
family that's already there. A gift's form saves to no family but the one that it holds, while
that's in the ledger. A rename never loses a family that's held, and no change to the ledger passes
a question or a form to another that was there already. That they hold the family that you named,
and hear of each change, is only tested.

## Forms

In the forms for a gift and for a return, an amount may be whole 万, 千 or both, as in 3万, 5千円 or
1万5千. Fractions and other mixtures, such as 1.5万 or 1万5000, are refused.

Those forms refuse a date later than the same day next year, which from 29 February is 28 February.
A saved ledger or a backup that has such a date still opens, and Undo can bring one back. The date
then counts as it's written. Its gift can be given a good date, removed or marked as needing no
return, and its return can be taken back, but a gift that's dated so takes no other correction.

A form is refused if another tab has changed or removed its gift or family since it opened. For a
gift, a new return or a new name for its family doesn't count as a change. For a family, what counts
is the name, relation and sibling that the form opened with. A return's dialog goes on showing its
gift as it was, and refuses Save, "No return is needed" and "Take it back" alike.

Back and a reload ask before they lose what's typed in a form, but Cancel and Escape don't. While a
dialog is open, only the newest message shows, in a strip below it.

**Proved:** Saving a gift's form adds or corrects one gift, with the form's direction, occasion,
date and amount, and with its seats not marked as guessed. No form or list brings in a date that's
too far ahead, and no other date is refused as too far ahead. A form is refused if the gift or
family that it holds has changed, and no handler skips that check for a return. That a dialog holds
on to what it first showed is only tested.

## Bringing in a list

In the Ledger, "Bring in a list" takes pasted rows or a CSV file in UTF-8.

    Date,Family,Relation,Direction,Occasion,Amount,Adults,Return,Return date,Note
    2015/6/7,山田 太郎,Friend,Received,Wedding,3万,1,,,Our wedding
    2018-04-02,山田 太郎,,Received,Birth,"10,000",,3000,2018-05-01,

The first row has the headings, in any order. Tabs separate the cells if that row has any, and
otherwise commas do, with the usual quoting. Empty rows are skipped, a row may stop short, and a
line break in a quoted cell becomes a space. Case, full-width characters and surrounding spaces
don't matter. In the box of rows, Escape and then Tab moves on, and Escape doesn't close the dialog.

| Heading | Required | A cell holds |
|-|-|-|
| Date | Yes | 2015-06-07, 2015/6/7 or 2015年6月7日, no later than the same day next year |
| Family | Yes | A name |
| Direction | Yes | Received or Given |
| Occasion | Yes | One of the page's, such as Wedding or Memorial service |
| Amount | Yes | 30000, ¥30,000, 3万, 5千円 or 1万5千 |
| Relation | | One of the page's, such as Friend. It's for that gift alone, and a blank means the family's |
| Adults, Children | | 0 to 20. If just one is blank, it's 0. They're kept only for a wedding or a memorial service |
| Note | | Any text |
| Return | | An amount, which records the return, or "Not needed", which is kept for any gift |
| Return date | | A date, only beside an amount and not before the gift. A blank means the gift's date |

Other columns are ignored, and named. A required heading that's missing, or a known one twice,
refuses the list.

A name finds its family as in the forms, counting those that earlier rows add. Failing that, spaces
are ignored, and more than one match is a problem. Otherwise it's a new family without siblings, and
its first row has to give its relation.

A row is already there if the ledger has a gift with its family, direction, occasion, date and
amount. Each such gift accounts for one row, the earliest, so two equal envelopes stay two. Such a
row changes nothing, even if you've since filled in its return or its seats.

The preview shows each row as a problem, new or already there, in that order. Any problem blocks the
whole list, even one in a row that would be already there. Confirming goes by the ledger as it is
then, and one Undo takes it all back. A list that adds nothing is no step for Undo.

### Rows that may have been cut wrongly

**A quote that isn't closed** is a problem, and the rows after it aren't read.

**A quoted cell that holds both a line break and four or more of the list's separators** is a
problem, since a stray quote, such as a ditto mark ("), may have joined rows. That goes for any
column, even an ignored one, and among the headings it refuses the list. It's shown at the row where
the cell opens. Until it's mended, the joined rows count as one in the numbers of those below.

- This needlessly refuses a real note or address of several lines that has four commas, where commas
  separate the cells. Put that on one line, or paste the rows with tabs.
- It misses stray quotes that are on one line, or have fewer than four separators between them.
  Ditto marks in two cells side by side become one cell, and the row's later cells move left. A row
  that stops short of a whole gift can still vanish into a note. Write a ditto mark as 〃.

**A row with more cells than the heading row** is a problem where commas separate the cells, even if
the extra ones are empty. Quote the cell that has a comma, or remove the spare comma. Where tabs
separate them, only text beyond the heading row's last cell is a problem.

- This needlessly refuses a good row that only ends in a spare comma.
- It misses an unquoted comma in a row that also stops short, since the row is then not too long.
  An amount of 10,000 becomes ¥10, with 000 under the next heading. Under Note and Return, a row
  that ends `Towels worth 2,500` records a return of ¥500. The preview shows those figures but may
  find no problem, so put such a cell in quotes.

### What a list gets wrong or has to guess

- **Seats are guessed** at a wedding or a memorial service where Adults and Children are both blank.
  The guess is one adult if the amount is more than an adult's seat (¥20,000 at a wedding, ¥5,000 at
  a service), and otherwise nobody, so a couple is taken for one guest. Guessed seats count like any
  others, in the advice and in whether a return is owed. The ledger and the precedents mark them
  until you save that gift's form. They're guessed even beside a recorded return, which then isn't
  matched by later ones, so write 0 under Adults for someone who didn't come.
- **Old returns are guessed.** With Return blank, a gift that would be owed but is over 365 days old
  comes in as needing no return, even if you never sent one.
- **One name is one family, whatever its relations.** An aunt and a neighbor who are both "Sato"
  become one, with no warning, so give them different names.
- **A changed gift comes in again.** If you correct a gift's family, direction, occasion, date or
  amount, rename its family or remove it, do so in the spreadsheet too, or its row is new again.
  So is a row for 山田太郎 that went to 山田 太郎, once a form has added a family with no space.

**Proved,** of the rows as the page reads them: If a list comes in, each row has a gift of its own
in the ledger, with that row's family, direction, occasion, date and amount. Only the gifts that
were lacking are added, and none if a row was marked as wrongly cut. Bringing it in again adds
nothing, on any day, if the ledger hasn't been changed in between. It never alters a gift or a
family that's already there, or your numbers to avoid. A row's return is read as "Not needed" only
if it says so, or its gift is over 365 days old. Cutting the text into rows, reading each cell,
finding a name's family and accepting a good list are only tested.

## Saving, Undo and backups

The sample's dates count back from the day that the page was opened. Undo takes back your last 50
changes, until you reload or another tab saves.

If the browser won't save a change, the page says so, keeps it on the screen and in a backup, and
asks at each link and reload. The next save includes it, unless another tab has saved meanwhile.
Then this tab saves nothing more until it's reloaded, so as not to erase that tab's work.

A backup is refused, with the reason, if it has been edited to hold a return dated before its gift,
two families of one name, or a number listed twice. A saved ledger that already has such a flaw
still opens, and Settings says what to mend. Ledgers and backups from earlier versions open too.

If the saved ledger can't be read, the page shows the sample and refuses every change. In Settings
you can download what was saved, and then restore that file once it's mended by hand, restore a
backup, or erase the ledger. Undo can't take that back.

**Proved:** No change brings in any of those three flaws. A ledger without them reads back from its
backup as it was, and reading a backup that has one fails. That the saved ledger can be read is
checked at each save, unless you're restoring or erasing it, and it's proved that no other save
skips that check. That the check notices damage, and that Restore reads a backup in this way, are
only tested.

## Other limits, and known bugs

- The going rates, seat costs and due dates are this page's own rough figures. Custom varies by
  region and religion, the condolence inscriptions are the Buddhist ones, and old gifts aren't
  adjusted for inflation.
- The page is in English only. Stet's pages are experimental, and have been tried mostly in
  Chromium.
- When you start an empty ledger, "Empty it" doesn't ask again if another tab has saved since its
  question opened. It erases that work too, which Undo brings back.
- A field that's misspelled in a backup is taken as left out, so a gift without its "reply" is
  unsettled.
- In a list, a full-width space beside a quoted name keeps the quotes, and makes a second family.
- In a list, a row that stops before the first column that the page knows is marked as a problem,
  but no reason is given.
- With touch, at 360 pixels or less, the occasions stick out of their card.

## The code

    stet test       # runs the tests, some of them in Chromium
    stet prove      # proves the claims
    stet release    # writes the site to site/dist

- site/src/rules/ has the types and plain functions, with their claims and tests.
- site/src/household.stet has the saved ledger and its undo history.
- site/src/views/ has the screens, each with its own styles.
- site/src/app.stet has the frame, and the claims that cover every handler.
- site/src/tests/ has the page tests. Their shared steps are in helpers.tests, and those of a form
  that's open while another tab changes the ledger are in two_tabs/.
- saved/ records the saved types, and the compiler checks today's against them.

A form keeps what it opened on as a `SeenGift` or a `SeenFamily`, names a family through
`named_family`, and makes its change through `form_problem`, which shows any refusal.

The two files named `*_model.tests` compare the advice and lists with plain models, on generated
input. Those models and each `spec fn` look like copies of the code that they check. Keep them
apart from it, or one slip would change both.

The page uses Stet's look, data_table, combobox, dialog, toasts, tooltips, uploads, undo, icons and
csv, and code_view's field for a list's numbered rows. It leaves widgets/tabs, since the screens are
links that Back and a reload should keep, and the combobox's MultiSelect, since each avoided number
has a line that says what it rules out. The envelope's characters are drawn from strokes, so it
needs no Japanese font.
