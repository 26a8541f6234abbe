# Notes

## Rules that must always hold
The first eight hold within each series and volume. In all of them, a misdated page is no issue of its reported date.
1. A skipped date between consecutively numbered issues is never listed as missing.
2. One misprinted number between consistent neighbors doesn't create a run of lost issues.
3. Rescanning a page never raises its issue's page count.
4. An issue or a page that the numbering shows to be lost is on the list to hunt for.
5. The lists depend only on the pages and on the declarations that stand, and not on who sent what, or in which order.
6. A page that the server has confirmed is never forgotten, even if the power fails. Nor is a declaration, until it's changed.
7. A misdated page is always listed in MISTAKES and ISSUES, and changes no other line. The one exception is that it counts in judging whether another lone page fits.
8. No lost edition or number is in two lines of HUNT, so editions that are lost together with the number that they share get only the gap's line. A number that comes round again after a jump is another issue's.
9. A page or a volume of one series never changes a line of another.
10. Every due day between a volume's last scanned date and the next volume is in HUNT, if the series is scanned later.
11. Issues of different volumes are never consecutive, a repeat or a jump.
12. Once an issue has a page that isn't misdated, every page that it lacks up to its length is in HUNT. So is a hole before a scanned page, whatever the length.
13. A length changes no line but its own in NUMBERINGS and the `pages` lines of its date and edition.
14. A lost edition that all its peers have, with a number of its own, is hunted on its own date, even beside one jump, one wild misprint or one extra with an odd number. This doesn't cover a count that slips by just a few, or an extra that repeats a number.

## Other rules
These use the code's words. The server *believes* most printed numbers, and an issue whose number it doubts is a *misfit*. A *gap* runs from one believed issue to the next of its volume. A misfit may *take* a number that its gap skips, and is then a misprint. An absent edition that's hunted by such a number is *named*. README.md defines a day's *peers*.

### Issues and pages
- An issue is one edition of one date. Its number is the one that most of its pages bear, and in a tie the front page's, or else the lowest. If several numbers each have a front page and another, each is an issue. A page with any other number then goes to the thickest, and counts only if none of them has that page, since it may be a misread rescan.
- Pages are filed by their printed date, so a page or an issue with the wrong date is still hunted where it belongs.
- A lone page fits its date if its number is one above any that's reported on the previous scanned date, or one below any on the next, even a misdated or outvoted one. It also fits if it's above a fuller issue's number on the nearest earlier date that has one, and below one on the nearest later date. Any number of a later volume is above any of an earlier one, but never one above. If it doesn't fit, and two dates are equally near, its `probably=` is the earlier.
- Pages after the last are likely if over two thirds of the peers with that edition end on one later page. An odd last page is taken to have a back, unless it's where they end.

### Eras
- An era needs weeks of evidence, so a holiday week, a strike or a month of Sunday extras isn't one. It runs from its first scanned issue to its last, and uses up to three numbers a day. Where few days have two of their numbers scanned, the others are put down to more weekdays, if the week has room.
- What's lost between two eras is hunted on the weekdays of both, and may use the numbers of the busier. That goes for a volume's last days and first issues too. If nothing is lost but named editions, the holidays there are dated by the later era's weekdays.
- A loss inside an era, or at a volume's end, is also hunted on a neighboring era's weekdays, if the scanned days from the change up to the loss fit those with no more holidays or extras. One holiday at the change itself is allowed for, at a volume's end or where the era doesn't explain the gap's numbers. This adds only dates.

### Numbers
- A volume's number 0 has no weekday or edition, is no peer, and doesn't help a lone page to fit. But the count from it to the first scanned issue is evidence of the era, and a printed 0 just after it is a repeat. A volume's last believed number is the highest on its last scanned date.
- Numbers that rise faster than the paper could print by appearing every day, with two extras and one more every ten days, are a jump and not lost issues. A number that's repeated, however often, is no jump if the numbering then runs on.
- Up to three misprints in a row that agree with each other are misprints, and a longer run is two jumps. But where they'd also fill a strike's dates, they're taken for lost issues and one jump.
- One issue isn't a run. Where the same reports could come from a misprint, or from an extra beside one lost issue, that issue is hunted.
- A misfit on a due day of its own takes a number before any is counted as lost, except a named edition's. An issue on a day off, with a number that doesn't fit there, is a misprint only if the due days around it leave a number over, and never if it repeats a neighbor's. An unscanned day whose weekday has fewer numbers than the others, going by the six weeks each way, leaves none over.
- Where two editions that usually have their own numbers bear the same one, and their day is a number short, both are listed as misprints. Other editions may share a number freely.
- A misprint or a stray gets `lost-on=` if just one `edition` line of its volume has its number. If none does, it gets it if just one `issues` line does, of those whose gap skips up to seven numbers.

### Editions
An edition is *regular* if a third of a day's peers have it. It's *usual* if most of them do, on each side that has any, and *expected* if there are also two or more on each side.

- **The peers show the number** of an absent edition or of a misprint if a third of them have both that edition and a believed one of its day, and over two thirds of those put the two the same distance apart. If several of the day's editions show a number, they have to agree, but if the numbering jumps within the day, only the nearest count. A day with several numbers and none believed is placed by counting from both ends of its gap, if those agree, or else by its printed numbers, if they fit. A day with only extras has to be reached with no holiday. A misprint whose number is shown takes that one, if it's skipped, and no other.
- **An absent edition is named** if it's regular, its day is due, and the peers show it a number that a gap skips. It keeps that number from an extra with an odd one, on any day. If a gap's lost numbers are all named, its unscanned due days are holidays. But it isn't named:
  - if it isn't usual, and its day has no believed number or already has all of its era's numbers. It may have ended, or come only now and then, and would make a holiday of a lost issue beside it.
  - if another absent edition would bear that number too, or a misprint is known to stand for it.
  - if a misprint of its day would stand for a neighboring day's number.
  - if the misprints that surely need a number leave the gap fewer than its absent editions would bear.
- **A lost reel** is a run of one weekday's scanned days that lack an edition, if the three before and the three after all have it, bearing another edition's number, and the nearest on each side are at most 52 weeks apart.
- **An absent edition is hunted without a number** if it isn't named, its day is due, and the paper came out that day. A stray doesn't show that it did, and nor does an extra that repeats a neighboring day's number and is given none of its own. One of these has to hold too:
  - It's expected, and the peers don't rule out that one of its day's numbers is its own. Even an extra on a holiday may be sharing it.
  - It's part of a lost reel, and its day has one of the editions that shared its number just before the reel, or no gap beside it has numbers over. A gap has *numbers over* if it counts more issues than its unscanned due days have room for.
  - It would be named, but that its number falls in a jump, or after its volume's last believed one.
  - It's expected, the peers don't show its number, its day is beside a jump, and no gap beside it has numbers over.

### The server
- At a quota, a declaration that adds nothing is still taken, such as moving an edition that's already outside `main`, or replacing a length.
- A station that's silent for 30 minutes is disconnected.
