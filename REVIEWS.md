# Reviews

## 2027-01-09, of 1e93191

One small bug, which loses nothing. The first two gaps below matter more.

### What I tried, on the built server
- Confirming, against the ticket's rule applied to the matches that staff see: 3,811 lines on small
  rolls full of near namesakes, and full sheets on a dozen rolls of 250,000. They always agreed,
  apart from the 422 below. With 30,000 surnames, common and rare, a sheet took 0.1 to 0.8 s.
- Repeats under an `Idempotency-Key`, with replies of up to 600 KB. Confirming, reviewing and
  striking one voter's 80 lines from 16 connections at once. A restart after `kill -9`, and a second
  server on the same data.
- A stranger, an organizer, a clerk and a clerk who organizes, on routes that aren't theirs.
- An 18th birthday, 29 February and the deadline, with a sheet corrected across them during an appeal.
- Odd names, dates, JSON, queries and cursors. An import beside 39,000 certified lines,
  test/largest.py, and README.md's example.
- I didn't move the clock, so I didn't see a time for appeal run out.

### Bug: confirming gets 422 well inside the limits that NOTES.md gives
- **Input.** Voters `i` = 1 to 250,000 have the surname `Müller{i % 100}` and the given name
  `Given{i % 701}`, and were born `i % 24989` days after 1930-01-01. Each has 12 periods, `j` = 0 to
  11, from 1 January of 2000 + `j`, at `Weg {i}/{j}`. One clerk enters a sheet of 100 lines, where
  line `i` has voter `i`'s names and birthday and no address. Another confirms it with `{}`.
- **Right answer.** 200, with the clear lines decided. The ticket says that a sheet of 100 lines takes
  one request even with 250,000 voters. NOTES.md excepts only some 5,000 voters to a birthday or
  50,000 given names to a surname, and here there are at most 11 and 701.
- **What it did.** 422 `over_cpu` after 1 s, and the same on a retry. Nothing was saved, so the lines
  have to be reviewed singly. With 1, 5 and 8 periods it decided 98 lines, in 0.2, 0.5 and 0.8 s.
  Another roll of 100 surnames failed at 8 periods. A real roll has far more surnames than these.

### Gaps for the owner to decide
Each follows the rules as they're written, and I saw each happen. The worst is first.

1. **Confirming can pick the wrong twin when both are on the roll, so one person counts twice.**
   Müller, Anna Verena and Müller, Anja were both born on 1980-05-17, and live at Bahnhofstrasse 1.
   Anna Verena signs twice, once in full and once as "Anna". That line scores 92 for Anja and 80 for
   her, so it's clear, and counts for Anja. A threshold of 2 was certified as met by one signer. The
   reply doesn't say whom it named, and the ticket foresees only a twin not on the roll. Should a
   line be clear when two voters share its birthday, surname and address?
2. **A confirmed line stays with the wrong voter once its real signer is added.** Only Rossi, Daniela
   is on the roll. Her twin Manuela's line scores 91 for her, and is confirmed. The officer adds
   Manuela, whom the line fits exactly, but it still counts for Daniela. Manuela's second line then
   counts too: 2, 2, `succeeded`. Should such a line go to review, as a `not_on_roll` line does?
3. **Withdrawing a sheet leaves no record, so its day of receipt can change without one.** A sheet of
   100 lines that came on 2026-12-01 is withdrawn before entry, and registered again for 2027-01-02.
   Its lines are late and can't be appealed, `P/corrections` is empty, the history has only the second
   registration, and the petition was certified as failed. Should a withdrawal be on the record?
4. **An officer can't be removed, and their password can't be changed.** After a restart with a new
   `OFFICER_PASSWORD`, only the old one works. An officer who is added by a new `OFFICER_NAME` gets 403
   `outranked` for dismissing the first, who could still close a petition. So someone who has left
   office, or has stolen that password, can go on changing the roll and certifying.
5. **A voter on the roll can stay rejected as `not_on_roll`.** "Frei, Eva" is rejected, the appeal is
   dismissed, and "Frei, Eva Maria" is then added with that birthday and address. The line stays
   excluded and the petition is `failed`, though it's just the kind that confirming calls clear. And if
   an exact record is added after the clerk has looked but before they send `not_on_roll`, that's
   accepted with no warning. Only an appeal or the officer can save such a line.
6. **A disputed duplicate can come to count with no ruling.** A voter has a counted line of
   2026-12-20, and a duplicate of 2026-12-01 that's under appeal as a namesake's. Their record is
   changed to end on 2026-11-10, and then on 2026-12-10. The disputed line now counts for them.
7. **One person with two numbers on the roll counts twice.** Two records of Keller, Urs, 1960-01-02,
   at Au 11 and Au 12, are accepted with no warning, and a line with each address gives 2 of 2.
8. **Names in Indian scripts lose their vowel signs, as if those were accents.** A line for कमला
   (Kamala) counted with no review for कमल (Kamal), whose other three cells were the same, and so did
   கமலி for கமலா. It matters only if a roll isn't kept in Latin letters.
9. **A clerk who confirms a sheet that they entered gets 200, and nothing is decided.** The reply
   doesn't say why. This is the open question in NOTES.md.

## 2027-01-09, of 0f6c244

A second review, of what the first didn't try. One bug: it takes unlucky timing, but can certify a
wrong result.

### What I tried
It was on the built server, apart from the clock and the full disk, which were in scenes that I didn't
commit. Nothing was wrong but what's listed below.
- The clock: the seconds around an appeal's last midnight, with a restart between them, in summer, on
  both clock changes, on 29 February and in 2040. A strike, a move and corrections after time ran out.
- Upgrading from four earlier versions, with 700 random requests before and 700 after, 32 times. No
  certificate changed. The three versions that can't read today's data refuse to start on it.
- Each data file cut short, altered or missing, and the folder linked, or replaced or removed in use.
  One write was lost, when I cut the journal's end off after `kill -9`, and the log reported the cut.
- 100,000 lines that were each doubted, rejected, appealed, upheld and redated twice, with 1,000-byte
  notes: totals and certifying took under 0.2 s. Imports beside 200 certified petitions. A roll of
  250,000 on which 10,000 share a birthday and 25,000 an address.
- Misspelled fields, names like the officer's, wrong passwords, an officer demoting themselves, and a
  dismissed clerk repeating a request.

### Bug: a review counts for a record that was replaced after the clerk checked it
- **Input.** The threshold is 2, and sheet 1 has two lines. Voter 1 is Müller, Anna, 1980-05-17,
  Bahnhofstrasse 1.
  1. One clerk enters line 1 with her details, but "A." for her given name.
  2. A second clerk gets the line, and sees Anna as voter 1 among its matches.
  3. The officer's import makes voter 1 Frei, Eva, 1975-01-01, Au 2, and adds Anna as voter 2.
  4. The second clerk, who hasn't looked again, sends the review `{"voter": 1}`.
  5. Line 2 is entered with Anna's details.
- **Right answer.** Line 1 doesn't count, so it's 1, 2, `undecided`. Rule 8 of NOTES.md says that no
  line counts on a person's word once the birthday or name that they checked it against is gone. If
  step 4 comes before step 3, the line does go back to review.
- **What it did.** The review got 200 and counted Anna's line for Eva, and the reply doesn't say for
  whom. It was 2, 2, `succeeded`, and one signer was certified as two. If Eva signs instead, she's
  rejected as a duplicate of Anna's line. Upholding an appeal does the same. When a replacement and a
  review were sent together, 52 of 100 such lines ended up counted for the wrong person.
- **Related.** A review also goes through if the officer has corrected the line's `written` since the
  clerk read it. A line corrected to fit a son exactly counted for his father, and the son again.
- NOTES.md also lets a clerk name any voter, and a review can't say what its clerk saw. So the owner
  may prefer to narrow rule 8, but as it's written this breaks it.

### More gaps for the owner to decide
Each follows the rules as they're written, and I saw each happen. The worst is first.

10. **A mistyped voter number counts with no warning.** A line whose cells were all empty was counted
    by `{"voter": 2}`. No reply to a review says whom it named, and a counted line can't be appealed.
    Should naming someone who isn't a likely match need a note, or a second step?
11. **A petition can be failed with no time for organizers to object.** On a closed petition at 2 of
    2, the officer strikes a line, or corrects its sheet to a day past the deadline. An appeal gets 409
    `not_appealable`, and failure was certified in the same second, for good. Should certifying a
    failure wait for `appeal_days` after such a step?
12. **A sheet that's found after closing can't be registered.** One that came on 2026-12-30, in time,
    gets 409 `closed`, and the petition was certified as failed by one signature. Closing can't be
    undone, and the only way in is to add its lines to another sheet, under that sheet's day.
13. **Wrong answers that an earlier version saved are still certified.** I made three on 694bab5, and
    upgraded. A reviewed line on a replaced record, and a disputed duplicate that had stepped in, each
    gave `succeeded`. A `not_on_roll` line whose signer had been added gave `failed`. Saving those
    records again mends nothing, and nothing lists such lines for the officer to reopen. NOTES.md
    doesn't mention the duplicate. It matters only for a petition that was open under that version.
14. **Organizers can't see a change to the roll that decides the result.** A voter who left in 2020 is
    made resident, so their line counts and success is certified, and the record is then put back.
    `P/corrections` is empty, and the line shows only `counted`. Staff see `roll_changed` in its
    history, but not what the record said.
15. **A time for appeal runs out even while nobody can appeal.** With the disk full, an appeal on its
    last day got 507, and the next day `too_late_to_appeal`, so the petition had `failed`. The officer
    can't extend the time, but only reopen each line. And if the server's clock is set back a day,
    `failed` turns back into `undecided`, and an excluded line can be appealed.
16. **Nobody can list the clerks, or turn an account's id into a name.** So the officer can't check who
    may read the roll, and a certificate's `certified_by` is only something like `m0664a5…`.
17. **An import has a limit of 2 MB, which README.md and NOTES.md don't give.** 1,000 voters with 17
    short periods each get 413 `too_large`, and with 16 they're saved. Smaller batches work.
