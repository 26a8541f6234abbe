# Reviews
Each review describes the program as it then was. README.md's limits give what's still true.

## 2027-01-07
Tried, through the built server: each gap that README.md and NOTES.md name; 1,200 made-up papers with up to three numbers a day, editions that share a number, extras, holidays, losses and misprints, against what really happened; odd dates, bytes and cut-off lines; and a century of 5.8 million pages from 48 stations, with six archivists at once and a restart after a kill. Parsing, saving and speed showed no fault.

### Bugs, all fixed
Each paper begins on Monday 1901-03-04 at number 100, runs for 20 weeks from Monday to Saturday, and is complete except as stated.

1. **An edition that shares a number hides a lost one.** `main` and `second` have their own numbers, and `late` always bears `second`'s. Leave out `main` 220 of 05-13. HUNT should have number 220 (rule 4). It was empty, and MISTAKES called both correct editions misprints. One extra that shares a number did the same.
2. **An odd number on a day off makes a lost issue a holiday.** Leave out 160 of Monday 05-13, and add `1901-05-12 0 extra`, or one misdated page on that Sunday. HUNT should have Monday (rule 4, and NOTES.md on an extra beside one lost issue). It didn't, and HOLIDAYS did.
3. **A lost main edition is in no list if another edition bears its number.** Replace `main` 160 of 05-13 by `extra` 160. NOTES.md says that an edition is missed if most peers on each side have it. No list had a line for that date. Nor had any where the survivor was an evening edition that's scanned every other week.
4. **Issues lost at the end of an era are hunted on the wrong dates.** The paper then becomes a Sunday weekly. Leave out 07-16 to 07-20. HUNT should have those five days, and gave `issues 1901-07-21 numbers=215..219 count=5 extras=4`. After an era of two numbers a day, a long gap was a false `jump`, and none of its numbers was hunted.
5. **Three numbers a day are taken for two until nearly all are scanned.** Scan one or two of three numbered editions, and nothing of May. ERAS should say `numbers-per-day=3`, and HUNT should have May's numbers. ERAS said 2, and May was a false `jump`.
6. **A holiday is hunted if an extra bears its date.** `main` and `evening` share a number, which is 159 on 05-11 and 160 on 05-14. Add `1901-05-13 159 extra`. Rule 1 says that 05-13 isn't missing, and HUNT had both editions for it. A misdated page did likewise.
7. **A Sunday extra that repeats a number hides a lost edition.** With `main` and `second` numbered, leave out `main` 220 of 05-13, and add `1901-05-12 219 extra`. HUNT should have 220 (rule 4). It didn't, and the extra was called a misprint.

### For the owner to decide
Each was tried and is unchanged, since the same dates and numbers could come from another story, or the brief is silent.

- **A numbering that restarts each year.** With number 60 of one year and 61 of the next scanned, and nothing between, the whole year is one `holiday`. Rule 1 demands that. Does this paper restart, and could stations send the volume?
- **A Sunday edition with its own series** is a `stray` every week, and its lost issues aren't hunted. Does this paper have one?
- **One wrong year outside the collection.** A page dated 1991 for 1901 gives a `jump` and 28,116 `unsure` days, and stretches the last era. It can't be taken back. Should there be a command for that, or a first and last date?
- **A misdated issue on a lost issue's day hides it.** With 187 dated 05-13, where 160 is lost, MISTAKES has `misprint … probably=160`, and only 187 is hunted. An extra that repeats a number on a holiday or a day off can also get the issue before it called a misprint, which hides a lost one before that. Should a misprint's date be hunted too, until someone has looked?
- **A misprint on the first or last scanned day looks like lost issues,** even in one of two editions. With 96 for the first evening's 101, four lost extras are hunted and no mistake is listed. That breaks rule 2 if the morning's 100 counts as its neighbor, but the server isn't told the order of editions. It ends once an earlier day is scanned.
- **A misprint that stays in order before a long gap is believed.** With 125 for 120 in a weekly, the count of lost issues is right, but 120 is hunted and 125 isn't.
- **Misprints or strays that agree, in a strike.** Two misprints that fit its dates have its 12 days hunted as lost issues. Four strays in a row leave its days `unsure`, though the issues on either side are consecutive. MISTAKES has a `jump` for both.
- **An extra with its own number on a holiday** gets that day's regular editions hunted, since it looks just like one that shares a lost edition's number. This follows from the fix of bug 3.
- **A lost evening edition just before a holiday** is hunted by the right number, but on the holiday's date.
- **Four or more numbers a day** make an unscanned month a `jump`, whose days are `unsure`.
- **A rescan whose issue number is misread on its front page and another** is a second issue, whose other pages are hunted. One that's misread as another issue of the same date and edition can fill a hole in that.

## 2027-01-07, after volumes, series and lengths
Tried, through the built server: the gaps that README.md and NOTES.md name for volumes and lengths; 2,000 random collections, for panics, order, restarts and what a length changes; 9,500 made-up papers with losses, holidays and misprints, mostly around a volume's start, against what really happened; misprints of up to 7 either way in each edition; odd and cut-off lines; eight archivists declaring at once, past the quotas of volumes and series; 15 kills while busy; a second server on the same data, and data that's linked, cut short or damaged; and a century of 2.3 million pages with 200 volumes and 50,000 lengths, where HUNT took 0.6 s. Lengths, parsing, saving and speed showed no fault.

Each paper below begins on Monday 1901-03-04, runs for 20 weeks from Monday to Saturday, has pages 1 to 4, and is complete except as stated.

### Bugs
These are numbered from 100, and nothing is declared. In the first two, `morning` and `evening` have their own numbers, so 05-13 has 220 and 221.

1. **An extra with an odd number hides a lost edition.** Leave out `morning` 220 of Monday 05-13, and add `1901-05-12 0 extra`. HUNT should have `edition 1901-05-13 morning number=220`, as it does without the extra. NOTES.md says that an issue lost beside an extra is hunted, and that a day off's odd number is a misprint only if the due days leave a number over. HUNT is empty, and MISTAKES has `misprint 1901-05-12 0 extra probably=220`. HUNT is also empty if Saturday's evening is the lost one, or if the extra is on Saturday. With one edition, the answer is right.
2. **A wild misprint gets a scanned edition hunted in place of a lost one.** Leave out `evening` 221 of 05-13, and print 723 for `evening` 223 of 05-14. HUNT should have 221 on 05-13 (rule 4), and the misprint should be `probably=223`, since that morning is 222 and every peer's evening is one above its morning. HUNT has only `extras after=1901-05-14 numbers=223 count=1`, `HUNT 1901-05-13 1901-05-13` is empty, and MISTAKES has `misprint 1901-05-14 723 evening probably=221`. README.md's limit covers only a misprint that's still in order.
3. **With three editions, one misprint is blamed on a correct issue.** `morning`, `noon` and `evening` have their own numbers. Print 283 for `morning` 280 of 05-13. Nothing is lost and every edition is there, so HUNT should be empty, and MISTAKES should have `misprint 1901-05-13 283 morning probably=280`. HUNT has `extras after=1901-05-11 numbers=280 count=1`, and MISTAKES has only `repeat 1901-05-14 283 morning`.
4. **Trivial: a page that can't be reported is hunted.** `PAGE 1901-03-04 100 main 9999` alone gives `likely=10000`. Pages end at 9,999, so there should be no `likely=`.

### For the owner to decide
Each follows the tickets or a stated limit, but could cost an archivist something. Where a paper *restarts*, it's numbered from 1 and again from 05-13, and `VOLUME main 1901-05-13` is sent.

- **A Sunday extra at a volume's end hides a lost last edition.** A paper with `morning` and `evening` restarts, and the evening of 05-11 is lost. Add `1901-05-12 119 extra`, which repeats the morning's number, and `edition 1901-05-11 evening` leaves HUNT, with nothing in MISTAKES. Should the volume's last *due* day be checked too?
- **So do patchy scans.** In that paper, leave out the evenings from 04-01 to 06-30. Those of 05-10 and 05-13 are hunted by number, but that of 05-11 is in no line. Should a volume's last day be `unsure` if it's short of its era's numbers?
- **Yearly volumes defeat the check for a wrong year.** With 1903 unscanned, page 2 of 1902-10-01 is dated 1903-10-01. It's taken for that day's issue, whose page 2 is then not hunted, and MISTAKES is empty. Without restarts, it's `misdated`. Likewise, in a paper that restarts and has lost 05-10 and 05-11, page 2 of 07-19 (number 59) dated 05-12 makes both days a holiday. Should a lone page be listed whenever another volume's issue with its number lacks that page?
- **A misprint on a volume's last scanned day may give no warning.** A Saturday weekly restarts, and prints 18 for 10 on 05-11. Eight extras are hunted. In a daily that has lost 05-10, 59 for 60 on 05-11 makes 05-10 a holiday. MISTAKES is empty for both. This can now happen once a volume.
- **A lost issue is a holiday if its number turns up on the day beside it.** Leave out 160 of 05-13, and add `1901-05-12 160 extra`. Rule 1 makes 05-13 a holiday, and HUNT and MISTAKES are empty, though README.md's limits say that a misprint is listed. Only EXTRAS shows it. Should such a pair be flagged?
- **A misdated page can fill a hole, even with a length.** Page 2 of 04-01 (124) is lost, its length is 4, and page 2 of 150 is dated 04-01. HUNT has no line for 04-01, despite rule 12. MISTAKES has `page 1901-04-01 124 main pages=2 printed=150`. Should that page still be hunted?
- **A true lone page that's called misdated loses its length.** A paper restarts, and only page 2 of 05-13 is scanned after 05-08. HUNT is empty, even after `LENGTH 1901-05-13 main 4`, and the page is sent to 03-04, which already has a page 2. Should a length vouch for its date?
- **A mistaken length gives no warning.** With pages 1 to 3 of 4 scanned, a length of 2 empties HUNT, and MISTAKES is empty though page 3 contradicts it. A length for a misspelled edition does nothing, and no list but NUMBERINGS shows it. Should MISTAKES list those?
- **No length quiets a misread page number.** Page 44 with a length of 4 gives `lost=5..43` for good. This departs from the ticket, and is the open question in NOTES.md.

## 2027-01-07, on eras, jumps and long losses
Tried, through the built server, what the review above didn't: 8,000 made-up papers against what really happened, most with a change of weekdays or editions, and with lost reels, patchy scans, a misprint or a new volume beside it; numberings that slip for good; weeklies, fortnightlies, monthlies, and papers with more editions on some weekdays; renamed and misread editions; the years 0 and 9999; stalled readers, half-closed connections and 600 callers at once; a stop while busy; a data file that can't grow; and a data folder that's moved, deleted or replaced while in use. Connections and saving showed no fault. The four bugs above are still open.

Each paper below begins on Monday 1901-03-04 at number 100, runs for 20 weeks from Monday to Saturday, has pages 1 to 4, and is complete except as stated. Where it *changes*, it goes on in the new way for 20 more weeks from Monday 07-22. `morning` and `evening` have their own numbers.

### Bugs
1. **A daily's last weeks aren't hunted if its next volume appears less often.** The paper changes to a Saturday weekly, numbered from 1 on 07-27, and `VOLUME main 1901-07-22` is sent. Leave out the 42 issues from 06-03 to 07-20. HUNT should have `unsure 1901-06-03..1901-07-20 days=42 from=178`, by rule 10 and NOTES.md's "the weekdays of both eras are due". It has `unsure 1901-06-08..1901-07-20 days=7 from=178`, so 35 issues are uncounted, and `HUNT 1901-06-03 1901-06-07` is empty. MISTAKES is empty too, and ERAS has the weekly begin on 06-01, in the old volume. The answer is right if the loss begins on 06-01 or 06-04.
   - If the new volume runs from Monday to Friday instead, and only Saturday 07-20 is left out, HUNT should have `unsure 1901-07-20 days=1 from=219`. It's empty.
   - It also happens without volumes. The paper changes to Monday to Friday, and its numbers run on. Leave out 07-20 to 08-02. The line should begin on 07-20. It's `issues 1901-07-22..1901-08-02 numbers=219..229 count=11 extras=1`, and `HUNT 1901-07-20 1901-07-20` is empty.
2. **One lost edition before a long gap gives a false jump, and no number is hunted.** A paper with `morning` and `evening` changes to `morning` alone. Leave out June and July, and HUNT rightly has `numbers=254..348 count=95`. Now leave out `evening` 253 of 05-31 too. HUNT should have all 96 numbers, by rule 4 and NOTES.md's "may use the numbers of the busier". It has only `unsure 1901-06-01..1901-07-31 days=52`, with nothing for 05-31, and MISTAKES has `jump 1901-05-31..1901-08-01 from=252 to=349`.
3. **An edition that's lost beside a jump is in no list.** A paper with `morning` and `evening` is numbered 1,000 higher from 05-14. Leave out `evening` 221 of 05-13. HUNT should have a line for that date, since it's due and all its peers have an evening. NOTES.md leaves such an edition to the numbering, but that can't say here. HUNT is empty, and MISTAKES has only the jump. HUNT is also empty if the morning of 05-14 is the lost one, or if the jump is an undeclared restart. It does have a line if the whole day is lost, or if the editions share a number.
4. **A correct issue is called a misprint of its own number.** In the paper of bug 2, leave out just `evening` 305 of 07-01, and 07-02 to 08-31. Nothing is misprinted, so MISTAKES should be empty, and HUNT should have 305 to 375, with the evening on 07-01. MISTAKES has `misprint 1901-07-01 304 morning probably=304`, and HUNT has `issues 1901-07-02..1901-08-31 numbers=304..375 count=71 holidays=17`.
5. **A printer's lasting slip gets ten extras hunted.** A Saturday weekly has 109 on 05-11, and then 120 on 05-18, 121 on 05-25 and so on. That's faster than a daily with two extras, so by NOTES.md it's a `jump`, and nothing is lost. HUNT has `extras after=1901-05-11 numbers=110..120 count=10`, and MISTAKES has `misprint 1901-05-18 120 main probably=110..120`. Likewise, a daily that goes from 160 on 05-13 to 164 on 05-14 gives `misprint 1901-05-13 160 main probably=160..163`, and three extras. The same slip a day later is a `jump`.

### For the owner to decide
Each follows NOTES.md, or could come from another story, but could cost an archivist something. README.md's limits give none of them. In the first and third, `late` bears `main`'s number.

- **The more of an edition is lost, the less is hunted.** Leave out `late` for three weeks from 05-06, and all 18 are hunted. For all of May, 9 of 27 are. For six weeks from 04-22, none is, and no list warns. Should an edition that stops and comes back be `unsure`?
- **A reel of front pages passes as whole.** With only page 1 scanned from 04-15 to 06-29, 42 of those 66 issues have no line, and the rest have just `likely=2`. A length mends one issue at a time. Should an issue of one page always be hunted?
- **One edition's misprint can make a lost day a holiday.** Leave out 161 of 05-14, and print 161 for `late` 160 of 05-13. HOLIDAYS has 05-14, by rule 1, and HUNT and MISTAKES are empty, though the two editions disagree on no other day. Should that be listed?
- **So can a count that slips back.** Leave out 160 of 05-13, and number one lower from 05-15. HUNT is empty, 05-13 is a holiday, and MISTAKES has `misprint 1901-05-14 161 main probably=160`.
- **One further edition a week can make a false jump.** A seven-day paper has a second numbered edition on Saturdays, and May to July are unscanned. That's a `jump` and 92 `unsure` days, and none of the 105 numbers is hunted.
- **Peers may be decades away.** Only 1905, 1935 and a fortnight of May 1920 are scanned, and only 1905 and 1935 have a `late` edition. It's hunted on all 12 days of 1920. Should peers have to be near?
- **A paper that goes by the date, not the weekday,** such as a monthly, is given an era of all seven days, and every day between its issues is a holiday. Its lost issues are still hunted.
