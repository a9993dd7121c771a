# Reviews

## 8 January 2027, at 67405d3

I read the rules and the screens, and drove the page in Chromium, with today as 1 March 2027. I
tried lists with odd quotes, spare cells and huge numbers, 2,000 owed gifts brought in twice, odd
notes against the numbers to avoid, gifts of ¥1 and ¥99,999,999, the ledger's search, double clicks,
renames, Undo, two tabs, failed saves, midnight, and backups that were cut short or edited. I saw no
claim broken, no panic and nothing slow. "Keep the notes odd" did as README.md says.

### Bugs, worst first

**1. Two ditto marks in a pasted list lose a gift, with no warning.** Paste this into an empty
ledger, with tabs in place of the commas.

    Date,Family,Relation,Direction,Occasion,Amount,Note
    2027-02-01,Aoki,Friend,Received,Birth,10000,Hana
    2027-02-02,Baba,Friend,Received,Birth,10000,"
    2027-02-03,Chiba,Friend,Received,Birth,30000,"

- Right: three gifts, for ¥50,000, or a problem at row 3, since a list comes in whole or not at all.
- Seen: the preview has two rows and no problem, and ¥20,000 comes in. Chiba's gift is missing, and
  no return is owed to Chiba. That row has become Baba's note, which the preview doesn't show.
- With `"Best wishes` as the first note, none as the second and `cake 5"` as the third, two of the
  three gifts are lost.
- By strict CSV quoting those are single cells, so the owner may call this a limit. I count it since
  the page takes other stray quotes as text, and README.md's limits don't warn of it.

**2. After Undo, a relation chosen for one family goes to another.** In the sample, add the family
Aoki, a friend. On Advice, type Aoki and choose "Son or daughter". Undo, which removes Aoki. Add the
family Baba, a friend, and go to Advice (a wedding, two adults).

- Right: Baba is a friend and is advised ¥50,000, as after a reload. README.md says that a name
  brings its family's relation "unless you choose another for it", and none was chosen for Baba.
- Seen: the question's name has turned into Baba by itself. Even after typing Yuka Sato and then
  Baba again, Baba is a "Son or daughter" and is advised ¥150,000.

**3. The question doesn't always stay with a renamed family,** though README.md says that it does.
In the sample, type Aoky on Advice (a wedding, two adults). In the Ledger, record ¥50,000 received
from Aoky for a wedding, with no seats. Advice now says ¥100,000, from that gift. Rename Aoky to
Aoki.

- Right: the question is about Aoki, and is still advised ¥100,000.
- Seen: it still says Aoky, drops their gift, and advises ¥70,000 from others' gifts.
- Also: on a first visit, rename Sota Mori to "Sota Mori (Kobe)", and add a friend named Sota Mori.
  The question follows the rename and then jumps to the newcomer, so ¥70,000 becomes ¥50,000.

**4. A good row with 万 or 千 and an empty cell at its end blocks the list.**

    Date,Family,Relation,Direction,Occasion,Amount,Return,Return date
    2026-12-01,Aoki,Friend,Received,Birth,1万,5000,2026-12-20,

- Right: one new gift, as with 10000 in place of 1万. The row has no text beyond the last heading,
  and no amount with a comma.
- Seen: "Amount: This row has more cells than there are headings. Put quotes around a cell that has
  a comma." It happens with tabs too, and with a Return of 5千 before its date.

**5. The untouched sample blames another tab at midnight.** On a first visit, open the newest gift's
form, change its note, and save once the date has changed.

- Right: it's saved, since only one tab is open.
- Seen: "Another tab has changed this since you opened it. Cancel, and look again."

### For the owner to decide

- **Should a name without its space be offered in the forms?** With ¥30,000 from 山田 太郎 for a
  birth on 10 February, asking about 山田太郎's wedding offers no name, hides the return owed, and
  says "Nothing in your ledger compares": ¥50,000 in place of ¥100,000. Recording a gift under that
  spelling makes a second family. A list's 山田太郎 rows, which had gone to the first, then show as
  new again. README.md's limits don't give that way to a repeat.
- **Which three count, of gifts on one day?** It's the first three entered. Four friends each came
  alone to your wedding, and gave ¥30,000, ¥30,000, ¥30,000 and ¥100,000. A fifth friend's wedding,
  for one adult, is advised ¥30,000, or ¥50,000 if the same rows came in backward.
- **Should ¥80,000 stay even while you avoid 9?** It does, and the reasons say why. The ticket asks
  for one more note, and SPEC.md rules out ¥90,000.
- **Should a return follow its gift to another family?** Correct a gift to Chiba that has "Got
  ¥3,000" so that it's to Doi, and Doi has now sent that return. Nothing warns of it.

Earlier tickets accept these limits. Each still happens, and could hurt.

- A list's ¥30,000 wedding gift from nine days ago, with no seats given, is guessed to be "At the
  meal", so no return is listed. A birth gift from 374 days ago comes in as "Not needed".
- In a short row, an unquoted 10,000 is read as ¥10, and a Return of 3,000 as ¥3. With Return as the
  next heading, 12,500 is a gift of ¥12 that's settled by ¥500. None is called a problem.
- The sample's backup with "reply" misspelled restores, and seven returns are owed in place of three.
- After a failed save and then another tab's save, a tab saves nothing more. It warns each time, and
  a reload loses what was entered there.
