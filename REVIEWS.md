# Reviews

## 2027-01-09, of 1e93191

One small bug, which loses nothing. The first two gaps below matter more.

### What I tried, on the built server
- Confirming, against the ticket's rule applied to the matches that staff see: 3,811 lines on small
  rolls full of near namesakes, and full sheets on a dozen rolls of 250,000. They always agreed,
  apart from the 422 below. With 30,000 surnames, common and rare, a sheet took 0.1 to 0.8 s.
- Repeats under an `Idempotency-Key`, with replies of up to 600 KB. Confirming, reviewing and
  striking one voter's 80 lines from 16 connections at once. A restart after `kill -9`, and a second
  server on the same data.
- A stranger, an organizer, a clerk and a clerk who organizes, on routes that aren't theirs.
- An 18th birthday, 29 February and the deadline, with a sheet corrected across them during an appeal.
- Odd names, dates, JSON, queries and cursors. An import beside 39,000 certified lines,
  test/largest.py, and README.md's example.
- I didn't move the clock, so I didn't see a time for appeal run out.

### Bug: confirming gets 422 well inside the limits that NOTES.md gives
- **Input.** Voters `i` = 1 to 250,000 have the surname `Müller{i % 100}` and the given name
  `Given{i % 701}`, and were born `i % 24989` days after 1930-01-01. Each has 12 periods, `j` = 0 to
  11, from 1 January of 2000 + `j`, at `Weg {i}/{j}`. One clerk enters a sheet of 100 lines, where
  line `i` has voter `i`'s names and birthday and no address. Another confirms it with `{}`.
- **Right answer.** 200, with the clear lines decided. The ticket says that a sheet of 100 lines takes
  one request even with 250,000 voters. NOTES.md excepts only some 5,000 voters to a birthday or
  50,000 given names to a surname, and here there are at most 11 and 701.
- **What it did.** 422 `over_cpu` after 1 s, and the same on a retry. Nothing was saved, so the lines
  have to be reviewed singly. With 1, 5 and 8 periods it decided 98 lines, in 0.2, 0.5 and 0.8 s.
  Another roll of 100 surnames failed at 8 periods. A real roll has far more surnames than these.

### Gaps for the owner to decide
Each follows the rules as they're written, and I saw each happen. The worst is first.

1. **Confirming can pick the wrong twin when both are on the roll, so one person counts twice.**
   Müller, Anna Verena and Müller, Anja were both born on 1980-05-17, and live at Bahnhofstrasse 1.
   Anna Verena signs twice, once in full and once as "Anna". That line scores 92 for Anja and 80 for
   her, so it's clear, and counts for Anja. A threshold of 2 was certified as met by one signer. The
   reply doesn't say whom it named, and the ticket foresees only a twin not on the roll. Should a
   line be clear when two voters share its birthday, surname and address?
2. **A confirmed line stays with the wrong voter once its real signer is added.** Only Rossi, Daniela
   is on the roll. Her twin Manuela's line scores 91 for her, and is confirmed. The officer adds
   Manuela, whom the line fits exactly, but it still counts for Daniela. Manuela's second line then
   counts too: 2, 2, `succeeded`. Should such a line go to review, as a `not_on_roll` line does?
3. **Withdrawing a sheet leaves no record, so its day of receipt can change without one.** A sheet of
   100 lines that came on 2026-12-01 is withdrawn before entry, and registered again for 2027-01-02.
   Its lines are late and can't be appealed, `P/corrections` is empty, the history has only the second
   registration, and the petition was certified as failed. Should a withdrawal be on the record?
4. **An officer can't be removed, and their password can't be changed.** After a restart with a new
   `OFFICER_PASSWORD`, only the old one works. An officer who is added by a new `OFFICER_NAME` gets 403
   `outranked` for dismissing the first, who could still close a petition. So someone who has left
   office, or has stolen that password, can go on changing the roll and certifying.
5. **A voter on the roll can stay rejected as `not_on_roll`.** "Frei, Eva" is rejected, the appeal is
   dismissed, and "Frei, Eva Maria" is then added with that birthday and address. The line stays
   excluded and the petition is `failed`, though it's just the kind that confirming calls clear. And if
   an exact record is added after the clerk has looked but before they send `not_on_roll`, that's
   accepted with no warning. Only an appeal or the officer can save such a line.
6. **A disputed duplicate can come to count with no ruling.** A voter has a counted line of
   2026-12-20, and a duplicate of 2026-12-01 that's under appeal as a namesake's. Their record is
   changed to end on 2026-11-10, and then on 2026-12-10. The disputed line now counts for them.
7. **One person with two numbers on the roll counts twice.** Two records of Keller, Urs, 1960-01-02,
   at Au 11 and Au 12, are accepted with no warning, and a line with each address gives 2 of 2.
8. **Names in Indian scripts lose their vowel signs, as if those were accents.** A line for कमला
   (Kamala) counted with no review for कमल (Kamal), whose other three cells were the same, and so did
   கமலி for கமலா. It matters only if a roll isn't kept in Latin letters.
9. **A clerk who confirms a sheet that they entered gets 200, and nothing is decided.** The reply
   doesn't say why. This is the open question in NOTES.md.
