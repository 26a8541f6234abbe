# Reviews

## 2027-01-07
Tried, through the built server: each gap that README.md and NOTES.md name; 1,200 made-up papers with up to three numbers a day, editions that share a number, extras, holidays, losses and misprints, against what really happened; odd dates, bytes and cut-off lines; and a century of 5.8 million pages from 48 stations, with six archivists at once and a restart after a kill. Parsing, saving and speed showed no fault.

### Bugs, all fixed
Each paper begins on Monday 1901-03-04 at number 100, runs for 20 weeks from Monday to Saturday, and is complete except as stated.

1. **An edition that shares a number hides a lost one.** `main` and `second` have their own numbers, and `late` always bears `second`'s. Leave out `main` 220 of 05-13. HUNT should have number 220 (rule 4). It was empty, and MISTAKES called both correct editions misprints. One extra that shares a number did the same.
2. **An odd number on a day off makes a lost issue a holiday.** Leave out 160 of Monday 05-13, and add `1901-05-12 0 extra`, or one misdated page on that Sunday. HUNT should have Monday (rule 4, and NOTES.md on an extra beside one lost issue). It didn't, and HOLIDAYS did.
3. **A lost main edition is in no list if another edition bears its number.** Replace `main` 160 of 05-13 by `extra` 160. NOTES.md says that an edition is missed if most peers on each side have it. No list had a line for that date. Nor had any where the survivor was an evening edition that's scanned every other week.
4. **Issues lost at the end of an era are hunted on the wrong dates.** The paper then becomes a Sunday weekly. Leave out 07-16 to 07-20. HUNT should have those five days, and gave `issues 1901-07-21 numbers=215..219 count=5 extras=4`. After an era of two numbers a day, a long gap was a false `jump`, and none of its numbers was hunted.
5. **Three numbers a day are taken for two until nearly all are scanned.** Scan one or two of three numbered editions, and nothing of May. ERAS should say `numbers-per-day=3`, and HUNT should have May's numbers. ERAS said 2, and May was a false `jump`.
6. **A holiday is hunted if an extra bears its date.** `main` and `evening` share a number, which is 159 on 05-11 and 160 on 05-14. Add `1901-05-13 159 extra`. Rule 1 says that 05-13 isn't missing, and HUNT had both editions for it. A misdated page did likewise.
7. **A Sunday extra that repeats a number hides a lost edition.** With `main` and `second` numbered, leave out `main` 220 of 05-13, and add `1901-05-12 219 extra`. HUNT should have 220 (rule 4). It didn't, and the extra was called a misprint.

### For the owner to decide
Each was tried and is unchanged, since the same dates and numbers could come from another story, or the brief is silent.

- **A numbering that restarts each year.** With number 60 of one year and 61 of the next scanned, and nothing between, the whole year is one `holiday`. Rule 1 demands that. Does this paper restart, and could stations send the volume?
- **A Sunday edition with its own series** is a `stray` every week, and its lost issues aren't hunted. Does this paper have one?
- **One wrong year outside the collection.** A page dated 1991 for 1901 gives a `jump` and 28,116 `unsure` days, and stretches the last era. It can't be taken back. Should there be a command for that, or a first and last date?
- **A misdated issue on a lost issue's day hides it.** With 187 dated 05-13, where 160 is lost, MISTAKES has `misprint … probably=160`, and only 187 is hunted. An extra that repeats a number on a holiday or a day off can also get the issue before it called a misprint, which hides a lost one before that. Should a misprint's date be hunted too, until someone has looked?
- **A misprint on the first or last scanned day looks like lost issues,** even in one of two editions. With 96 for the first evening's 101, four lost extras are hunted and no mistake is listed. That breaks rule 2 if the morning's 100 counts as its neighbor, but the server isn't told the order of editions. It ends once an earlier day is scanned.
- **A misprint that stays in order before a long gap is believed.** With 125 for 120 in a weekly, the count of lost issues is right, but 120 is hunted and 125 isn't.
- **Misprints or strays that agree, in a strike.** Two misprints that fit its dates have its 12 days hunted as lost issues. Four strays in a row leave its days `unsure`, though the issues on either side are consecutive. MISTAKES has a `jump` for both.
- **An extra with its own number on a holiday** gets that day's regular editions hunted, since it looks just like one that shares a lost edition's number. This follows from the fix of bug 3.
- **A lost evening edition just before a holiday** is hunted by the right number, but on the holiday's date.
- **Four or more numbers a day** make an unscanned month a `jump`, whose days are `unsure`.
- **A rescan whose issue number is misread on its front page and another** is a second issue, whose other pages are hunted. One that's misread as another issue of the same date and edition can fill a hole in that.
