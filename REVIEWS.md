# Reviews

## 2027-01-07
Tried, through the built server: each gap that README.md and NOTES.md name; 1,200 made-up papers with up to three numbers a day, editions that share a number, extras, holidays, losses and misprints, against what really happened; odd dates, bytes and cut-off lines; and a century of 5.8 million pages from 48 stations, with six archivists at once and a restart after a kill. Parsing, saving and speed showed no fault.

### Bugs
Each paper begins on Monday 1901-03-04 at number 100, runs for 20 weeks from Monday to Saturday, and is complete except as stated.

1. **An edition that shares a number hides a lost one.** `main` and `second` have their own numbers, and `late` always bears `second`'s. Leave out `main` 220 of 05-13. HUNT should have number 220 (rule 4). It was empty, and MISTAKES called both correct editions misprints. One extra that shares a number did the same.
2. **An odd number on a day off makes a lost issue a holiday.** Leave out 160 of Monday 05-13, and add `1901-05-12 0 extra`, or one misdated page on that Sunday. HUNT should have Monday (rule 4, and NOTES.md on an extra beside one lost issue). It didn't, and HOLIDAYS did.
3. **A lost main edition is in no list if another edition bears its number.** Replace `main` 160 of 05-13 by `extra` 160. NOTES.md says that an edition is missed if most peers on each side have it. No list had a line for that date. Nor had any where the survivor was an evening edition that's scanned every other week.
4. **Issues lost at the end of an era are hunted on the wrong dates.** The paper then becomes a Sunday weekly. Leave out 07-16 to 07-20. HUNT should have those five days, and gave `issues 1901-07-21 numbers=215..219 count=5 extras=4`. After an era of two numbers a day, a long gap was a false `jump`, and none of its numbers was hunted.
5. **Three numbers a day are taken for two until nearly all are scanned.** Scan one or two of three numbered editions, and nothing of May. ERAS should say `numbers-per-day=3`, and HUNT should have May's numbers. ERAS said 2, and May was a false `jump`.
6. **A holiday is hunted if an extra bears its date.** `main` and `evening` share a number, which is 159 on 05-11 and 160 on 05-14. Add `1901-05-13 159 extra`. Rule 1 says that 05-13 isn't missing, and HUNT had both editions for it. A misdated page did likewise.
