# Notes

## Open questions
- **Should editions that are lost together with their number be hunted by name too?** Say that `late` bears `evening`'s number, and both are lost on a day whose `morning` is scanned. The rule for lost reels would give each an `edition` line. But the gap's line already hunts them, as `extras after=1901-05-13 numbers=221 count=1`, and no lost edition may be in two lines (rule 8). So the program gives only the gap's line, which doesn't say which editions to look for.
- **Does rule 14 cover a count that slips by just a few, or an extra that repeats a neighbor's number?** The program takes it not to. If evening 221 is lost and the next morning is numbered 221 or 220, the reports are those of an evening that never appeared, so nothing is hunted. An extra on a holiday that repeats a neighbor's number can hide a lost edition too.

## Rules that must always hold
The first eight hold within each series and volume. In all of them, a misdated page is no issue of its reported date.
1. A skipped date between consecutively numbered issues is never listed as missing.
2. One misprinted number between consistent neighbors doesn't create a run of lost issues.
3. Rescanning a page never raises its issue's page count.
4. An issue or a page that the numbering shows to be lost is on the list to hunt for.
5. The lists depend only on the pages and on the declarations that stand, and not on who sent what, or in which order.
6. A page that the server has confirmed is never forgotten, even if the power fails. Nor is a declaration, until it's changed.
7. A misdated page is always listed in MISTAKES and ISSUES, and changes no other line. The one exception is that it counts in judging whether another lone page fits.
8. No lost edition or number is in two lines of HUNT. A number that comes round again after a jump is another issue's.
9. A page or a volume of one series never changes a line of another.
10. Every due day between a volume's last scanned date and the next volume is in HUNT, if the series is scanned later.
11. Issues of different volumes are never consecutive, a repeat or a jump.
12. Once an issue has a page that isn't misdated, every page that it lacks up to its length is in HUNT. So is a hole before a scanned page, whatever the length.
13. A length changes no line but its own in NUMBERINGS and the `pages` lines of its date and edition.
14. A lost edition that all its peers have, with a number of its own, is hunted on its own date, even beside one jump, one wild misprint or one extra with an odd number.

## Other rules
- One issue isn't a run. Where the same reports could come from a misprint, or from an extra beside one lost issue, that issue is hunted.
- An issue is one edition of one date. Its number is the one that most of its pages bear, and in a tie the front page's, or else the lowest.
- A date and edition has several issues only if several numbers each have a front page and another, and those are then their numbers. A page with any other number goes to the thickest, and counts only if none of them has that page, since it may be a misread rescan.
- Pages are filed by their printed date. So a page or an issue with the wrong date is still hunted where it belongs. A page that lands on another issue of its edition is a `page` mistake there.
- A misdated page's `probably=` is the nearest fuller issue with its number and edition, and the earlier in a tie. If several volumes have one, it's the nearest of them all that lacks that page, if any does.
- In judging whether a lone page runs on from a neighboring date, every report counts: lone pages, misdated or not, and numbers that their issue outvotes.
- A period in a request only selects lines. Issues outside it still count as evidence, and a line isn't cut to fit it.
- Nothing is hunted before a series' first scanned issue or after its last. Those days, and each volume's last scanned day, have a neighbor on only one side. So a misprint or a stray in any of their editions may show as a jump, or look like lost issues if the dates allow.
- A volume's number 0 has no weekday or edition, is no peer, and doesn't help a lone page to fit. But the count from it to the first scanned issue is evidence of the era. A printed 0 just after it is a repeat.
- If the era changes around a volume's start, the weekdays of both eras are due, for the old volume's `unsure` line and for the new one's lost issues.
- A volume's last believed number is the highest on its last scanned date.
- Numbers that rise faster than the paper could print by appearing every day, with two extras and one more every ten days, are a jump and not lost issues.
- What's lost in a gap between two eras is hunted on the weekdays of both, and may use the numbers of the busier. If nothing is lost but editions that are named by number, its holidays are dated by the later one's weekdays.
- The weekdays of both are also due for a loss inside an era, or at a volume's end, if the scanned days from the change up to the loss fit the other era's weekdays as well: they need no more holidays or extras. One holiday at the change itself is allowed for, at a volume's end or where the era doesn't explain the gap's numbers. This adds only dates, and ERAS doesn't show it.
- An issue on a day off, with a number that doesn't fit there, is taken for a misprint only if the due days around it leave a number over, and never if it repeats a neighbor's.
- A misprint or a stray gets `lost-on=` if just one `edition` line of its volume has its number. If none does, it gets it if just one `issues` line does, of those whose gap skips up to seven numbers.
- Up to three misprints in a row that agree with each other are misprints, and a longer run is two jumps. But where they'd also fill a strike's dates, they're taken for lost issues and one jump.
- Where two editions that usually have their own numbers bear the same one, and their day is a number short, both are listed as misprints. Other editions may share a number freely.
- A number that's repeated, however often, is no jump if the numbering then runs on.
- An era needs weeks of evidence, so a holiday week, a strike or a month of Sunday extras isn't one. It runs from its first scanned issue to its last, and uses up to three numbers a day. Where few days have two of their numbers scanned, the others are put down to more weekdays, if the week has room.
- A day's peers are the six nearest scanned days on the same weekday, each way. An edition is regular if a third of them have it, and is missed on a due day if most on each side do. It's left to the numbering if the peers show that none of that day's numbers could be its own.
- The peers show an absent edition's number if a third of them have both it and a believed edition of that day, and over two thirds of those put it the same distance from that one. If several of the day's editions show a number, they have to agree. If the numbering jumps within the day, only the nearest count.
- They show a misprint's number in the same way, and it then takes that one and no other, if it's skipped. If it's a neighboring day's, no edition of the misprint's day is named.
- Where a day has several numbers and none is believed, its absent editions are named if most peers have them, and counting from both ends of the gap agrees, or its printed numbers fit. A day with only extras has to be reached with no holiday.
- An absent edition whose number is shown keeps it from an extra with an odd one, on any day. So does an unscanned day whose weekday has fewer numbers than the others, going by the six weeks each way.
- An edition isn't named by a number that another absent edition would bear too, or that a misprint is known to stand for. If the misprints that surely need a number leave fewer than the absent editions would bear, none is named.
- Nor is it named if its day already has all of its era's numbers, unless most peers have it, on each side that has any. It may have ended, or come only now and then, and would make a holiday of a lost issue beside it.
- The same goes for an edition that would bear a number past its volume's last believed one, or in a jump: the peers have to show that number, and its day has to be due, and have room unless most peers have it.
- Beside a jump, an edition whose number the peers don't show is missed if most on each side have it, unless a gap beside its day counts more issues than its unscanned due days have room for.
- If a gap's lost numbers are all named, its unscanned due days are holidays.
- No edition is missed on a day that has only strays, or extras that repeat a neighboring day's number and are given none of their own, unless it's named by number. An extra with its own number may be sharing a lost edition's, so that one is missed, even on a holiday.
- A day of a lost reel is left to the numbering only if it has none of the editions that shared the number just before the reel, and a gap beside it counts more issues than its unscanned due days have room for.
- Pages after the last are likely if over two thirds of the peers with that edition end on one later page. An odd last page is taken to have a back, unless it's where they end. A peer ends on its last scanned page, whatever its length.
- A page that's scanned past its issue's length still counts, and is no mistake.
- At a quota, a declaration that adds nothing is still taken, such as moving an edition that's already outside `main`, or replacing a length.
- A station that's silent for 30 minutes is disconnected.
