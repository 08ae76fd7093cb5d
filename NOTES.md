# Notes

## Open questions
SPEC.md leaves these open. Each says what the program does today.

- **How firm are the totals?** No review, appeal or entry can lower the lower total or raise the
  upper one. New facts can: a strike, a correction to the roll, or a further sheet. So an outcome
  is final only once it's certified, and failure is never reported before intake is closed.
- **Can a strike be appealed?** No. The returning officer strikes lines and also decides appeals.
- **Can a duplicate be appealed?** Yes, since it may really be a namesake's signature.
- **Which of a voter's lines counts?** The one that was accepted first, whichever sheet came first.
  The total is the same either way, and a counted line is never displaced by a later decision.
- **When does someone born on 29 February come of age?** On 1 March, the later of the two readings.
- **May a petition be certified with unresolved lines?** Yes, once they can't change the outcome.
  The certificate lists them as unresolved, and they aren't counted.

## Rules that must always hold
1. No voter is counted twice on one petition.
2. A signature counts only if its voter could vote in the commune on the day the sheet was received.
3. A voter who has a valid line is counted, so if a counted line is struck out, a valid duplicate
   takes its place.
4. Success is never declared on the strength of unresolved lines, nor failure while they, or a sheet
   that's still to come, could reach the threshold.
5. A doubtful line is decided by someone other than the clerk who entered it.
6. A certificate gives a reason for every line that it doesn't count, and never changes.
7. Organizers see only their own petitions, and only staff see the voter roll.
