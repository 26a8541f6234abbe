# Notes

## Open questions
- **Is there one numbering?** The program assumes so, though it may jump or restart. A Sunday edition with a series of its own would be reported as misprinted every week, and could be taken for a lost Saturday or Monday issue.
- **Who may connect?** The brief has no accounts, so anyone who can reach the port can report and read.
- **Can a report be taken back?** The brief has no way, so a station's typing error stays, and looks like a printer's.

## Rules that must always hold
1. A skipped date between consecutively numbered issues is never listed as missing.
2. One misprinted number between consistent neighbors doesn't create a run of lost issues.
3. Rescanning a page never raises its issue's page count.
4. An issue or a page that the numbering shows to be lost is on the list to hunt for.
5. The lists don't depend on who scanned what, or in which order.
6. A page that the server has confirmed is never forgotten, even if the power fails.
