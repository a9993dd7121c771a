# Reviews

Bugs 1 to 8 have since been mended, and README.md gives the owner's answers. Bugs 9 and 10 are open.

## 8 January 2027, at 67405d3

I read the rules and the screens, and drove the page in Chromium, with today as 1 March 2027. I
tried lists with odd quotes, spare cells and huge numbers, 2,000 owed gifts brought in twice, odd
notes against the numbers to avoid, gifts of ¥1 and ¥99,999,999, the ledger's search, double clicks,
renames, Undo, two tabs, failed saves, midnight, and backups that were cut short or edited. I saw no
claim broken, no panic and nothing slow. "Keep the notes odd" did as README.md says.

### Bugs, worst first

**1. Two ditto marks in a pasted list lose a gift, with no warning.** Paste this into an empty
ledger, with tabs in place of the commas.

    Date,Family,Relation,Direction,Occasion,Amount,Note
    2027-02-01,Aoki,Friend,Received,Birth,10000,Hana
    2027-02-02,Baba,Friend,Received,Birth,10000,"
    2027-02-03,Chiba,Friend,Received,Birth,30000,"

- Right: three gifts, for ¥50,000, or a problem at row 3, since a list comes in whole or not at all.
- Seen: the preview has two rows and no problem, and ¥20,000 comes in. Chiba's gift is missing, and
  no return is owed to Chiba. That row has become Baba's note, which the preview doesn't show.
- With `"Best wishes` as the first note, none as the second and `cake 5"` as the third, two of the
  three gifts are lost.
- By strict CSV quoting those are single cells, so the owner may call this a limit. I count it since
  the page takes other stray quotes as text, and README.md's limits don't warn of it.

**2. After Undo, a relation chosen for one family goes to another.** In the sample, add the family
Aoki, a friend. On Advice, type Aoki and choose "Son or daughter". Undo, which removes Aoki. Add the
family Baba, a friend, and go to Advice (a wedding, two adults).

- Right: Baba is a friend and is advised ¥50,000, as after a reload. README.md says that a name
  brings its family's relation "unless you choose another for it", and none was chosen for Baba.
- Seen: the question's name has turned into Baba by itself. Even after typing Yuka Sato and then
  Baba again, Baba is a "Son or daughter" and is advised ¥150,000.

**3. The question doesn't always stay with a renamed family,** though README.md says that it does.
In the sample, type Aoky on Advice (a wedding, two adults). In the Ledger, record ¥50,000 received
from Aoky for a wedding, with no seats. Advice now says ¥100,000, from that gift. Rename Aoky to
Aoki.

- Right: the question is about Aoki, and is still advised ¥100,000.
- Seen: it still says Aoky, drops their gift, and advises ¥70,000 from others' gifts.
- Also: on a first visit, rename Sota Mori to "Sota Mori (Kobe)", and add a friend named Sota Mori.
  The question follows the rename and then jumps to the newcomer, so ¥70,000 becomes ¥50,000.

**4. A good row with 万 or 千 and an empty cell at its end blocks the list.**

    Date,Family,Relation,Direction,Occasion,Amount,Return,Return date
    2026-12-01,Aoki,Friend,Received,Birth,1万,5000,2026-12-20,

- Right: one new gift, as with 10000 in place of 1万. The row has no text beyond the last heading,
  and no amount with a comma.
- Seen: "Amount: This row has more cells than there are headings. Put quotes around a cell that has
  a comma." It happens with tabs too, and with a Return of 5千 before its date.

**5. The untouched sample blames another tab at midnight.** On a first visit, open the newest gift's
form, change its note, and save once the date has changed.

- Right: it's saved, since only one tab is open.
- Seen: "Another tab has changed this since you opened it. Cancel, and look again."

### For the owner to decide

- **Should a name without its space be offered in the forms?** With ¥30,000 from 山田 太郎 for a
  birth on 10 February, asking about 山田太郎's wedding offers no name, hides the return owed, and
  says "Nothing in your ledger compares": ¥50,000 in place of ¥100,000. Recording a gift under that
  spelling makes a second family. A list's 山田太郎 rows, which had gone to the first, then show as
  new again. README.md's limits don't give that way to a repeat.
- **Which three count, of gifts on one day?** It's the first three entered. Four friends each came
  alone to your wedding, and gave ¥30,000, ¥30,000, ¥30,000 and ¥100,000. A fifth friend's wedding,
  for one adult, is advised ¥30,000, or ¥50,000 if the same rows came in backward.
- **Should ¥80,000 stay even while you avoid 9?** It does, and the reasons say why. The ticket asks
  for one more note, and SPEC.md rules out ¥90,000.
- **Should a return follow its gift to another family?** Correct a gift to Chiba that has "Got
  ¥3,000" so that it's to Doi, and Doi has now sent that return. Nothing warns of it.

Earlier tickets accept these limits. Each still happens, and could hurt.

- A list's ¥30,000 wedding gift from nine days ago, with no seats given, is guessed to be "At the
  meal", so no return is listed. A birth gift from 374 days ago comes in as "Not needed".
- In a short row, an unquoted 10,000 is read as ¥10, and a Return of 3,000 as ¥3. With Return as the
  next heading, 12,500 is a gift of ¥12 that's settled by ¥500. None is called a problem.
- The sample's backup with "reply" misspelled restores, and seven returns are owed in place of three.
- After a failed save and then another tab's save, a tab saves nothing more. It warns each time, and
  a reload loses what was entered there.

## 9 January 2027, at 6dea6a5

The code is as it was above, so those bugs stand, and these are numbered on from them. I drove the
released page in Chromium, with today as 1 March 2027, and looked where that review hadn't.

These all held: typing through a Japanese input method, other time zones and languages, the ledger's
filters and pages, 50 steps of Undo and Redo, a killed browser, a frozen tab, Back to a cached page,
blocked storage, a cancelled file chooser, and double taps. 4,000 random lists caused no panic. With
10,000 gifts from 2,000 families, no screen took two seconds. On random ledgers and numbers to
avoid, 472 suggestions and 60 returns agreed with a separate model of README.md's rules.

### Bugs, worst first

**6. In full-width digits, an unquoted 10,000 comes in as ¥10, though its row is too long.** Paste
this into an empty ledger.

    Date,Family,Relation,Direction,Occasion,Amount,Note
    2027-02-01,Aoki,Friend,Received,Birth,１０,０００,

- Right: a problem at Amount, as there is for 10,000. README.md says that full-width characters
  don't matter, and the accepted limit is only for a row that stops short.
- Seen: no problem, and a gift of ¥10 with the note ０００. Returns says "Send your thanks" in place
  of ¥5,000, and a birth in Aoki's family is advised ¥1,000 in place of ¥10,000.
- With Return and Note as the last headings, `１２,５００,,` is a gift of ¥12 that's settled by ¥500.

**7. An unquoted amount in a note can settle the gift with a return that was never sent.**

    Date,Family,Relation,Direction,Occasion,Amount,Note,Return
    2027-02-01,Aoki,Friend,Received,Birth,10000,Towels worth 2,500,

- Right: a problem, as README.md promises for an amount "whose unquoted comma has made its row too
  long". This row has nine cells under eight headings.
- Seen: no problem. The note becomes "Towels worth 2", the gift is "Sent ¥500", and Returns says
  "You owe nobody a return gift."
- The preview does show "Sent ¥500", and README.md may mean only the Amount and Return cells. If so,
  this belongs among its limits.

**8. Correcting a gift's note can move the gift to another family.** In the sample, open Sota Mori's
funeral gift and change its note. In a second tab, rename Sota Mori to "Sota Mori (Kobe)", and add a
new family named Sota Mori. Go back to the first tab, where the form looks as you left it, and save.

- Right: the gift stays with Sota Mori (Kobe), or the form is refused. Only the note was touched.
- Seen: it's saved with no warning. The ¥10,000 is now from the newcomer, who is owed its return,
  and Sota Mori (Kobe) is owed nothing. This is like bug 3, but here the ledger itself goes wrong.

**9. A full-width space beside a quoted name makes a second family.** In the sample, bring in a row
whose Family is `"Yuka Sato"`, quotes included, with a full-width space (U+3000) before it and
Friend as its relation.

- Right: it's Yuka Sato's gift, since README.md says that surrounding spaces and full-width
  characters don't matter.
- Seen: no problem, and a new family whose name has the quotes in it. A full-width space after the
  closing quote keeps the quotes too.

**10. On a small touch screen, the occasions stick out of their card.** Open Advice in Chromium as a
phone with touch. This is only a matter of looks, and may depend on the font.

- Right: the buttons stay inside the card.
- Seen: at 360 pixels the right-hand buttons end 7 pixels outside it. At 320 the page is 351 wide.

### For the owner to decide

- **Should a list warn when one name has very different relations?** Two rows from "Sato" for one
  funeral, an aunt's ¥100,000 and a neighbor's ¥3,000, make one family. A funeral at the neighbor's
  is then advised ¥50,000. The preview doesn't show relations.
- **Should two envelopes from one family on one day be added up?** They're averaged, so ¥10,000 and
  ¥20,000 for one birth advise ¥15,000 in return, and not ¥30,000.
- **Should a recorded return stop seats from being guessed?** A list's ¥30,000 wedding gift with a
  Return of ¥10,000 is still guessed to have had a seat, so that return is never matched. The next
  such gift's return is ¥15,000, or ¥10,000 if the first row had said 0 adults.
- **Should "Empty it" ask again when another tab has saved?** Left open in the sample, it still says
  "the 18 gifts here", and erases the ledger that the other tab has since begun. Undo brings that
  back.

README.md gives these rules and limits too. Each still happens, and could hurt.

- In the sample, add Rin Mori, and name her as the sister in Sota Mori's form. Sota leaves Daiki and
  Emi, and his wedding's ¥70,000 becomes ¥50,000. The form doesn't warn of it.
- If a sister's first row in a list is a gift to her child, the family becomes a "Niece or nephew".
  Mending that rewrites the child's gift too, so the next child's first day at school is advised
  ¥10,000 in place of ¥30,000.
- Fill in a return in the spreadsheet and bring the list in again, and that return is still owed.
  Rename a family and bring it in again, and its gift is there twice, with two returns owed.
