# Notes

## Rules that must always hold
1. No voter is counted twice on one petition.
2. A signature counts only if its voter could vote in the commune on the day the sheet was received,
   as corrected.
3. A voter who has a valid line that nobody disputes is counted, so if a counted line is struck out,
   such a duplicate takes its place.
4. Success is never declared on the strength of unresolved lines, nor failure while they, or a sheet
   that's still to come, could reach the threshold.
5. A line that's doubtful or was reopened is decided only by a clerk who didn't enter it.
6. A certificate gives a reason for every line that it doesn't count, and never changes.
7. Organizers see only their own petitions, and only staff see the voter roll.
8. A review or a ruling never names a voter whose birthday differs from the one that its sender
   relied on. Once that voter's record loses its birthday or a name, the line doesn't go on counting
   on their word, unless it fits exactly.
9. An entry, a day of receipt, a strike or a closed petition's number of lines changes only by an
   officer's correction, whose record never changes or disappears.
10. Confirming a sheet is saved whole or not at all, and changes no line that isn't clear, on that
    sheet or any other.
11. A replaced officer keeps none of an officer's rights.

## Other rules
These are the ones that neither SPEC.md nor README.md gives.

### Accounts
- A replaced officer's account stays, and can be made a clerk or an organizer. If an earlier version
  left several officers, they all stay until a start adds a new one.
- Accounts can't be deleted, and there's no way to reset a password.

### Days and eligibility
- A day is a day in Switzerland (Europe/Zurich), by the server's clock.
- Someone born on 29 February comes of age on 1 March.
- The roll is trusted to hold people only for the times when they had political rights in the
  commune, or would have had but for their age.

### Petitions and certificates
- A petition's terms include its organizers, and closing it can't be undone.
- A success may be certified before the deadline, and that closes the petition.
- A petition may be certified with unresolved lines, which the certificate lists as unresolved.
- A petition that was certified before lines had an `appeal_note` shows none, on the certificate or
  elsewhere. Its lines' `note` is the latest step's, even if that's an appeal.

### Sheets
- A sheet can't be dated in the future or before the petition opens. One that came after the
  deadline is recorded, and its lines are excluded with no entry or appeal, even if its day is
  wrong.
- A found sheet is refused as registering is, with `not_closed` in place of `closed`. It may be
  late. Its lines are as if just registered, so the note is only on the correction.

### Matching and confirming
- A line may match any name and address that its voter has had, so an old address is no defect.
- A likely match has to share the line's date of birth, surname or address. At most ten are shown,
  each with at least half the score that the line's legible cells could earn.
- A second clerk may name any voter on the roll, if they give that voter's birthday.
- Whether a line is clear is judged when its sheet is confirmed. A sheet's correction that leaves it
  in review leaves it clear, and a twin who is added afterward doesn't undo the confirmation.
- Twins' surnames and addresses are compared as in matching. One such as "?", with no letters or
  digits, is like no other.
- Confirming takes a sheet's lines in order, even on a closed petition. It succeeds even if the
  clerk entered them all. A certified petition is refused before a sheet that doesn't exist.

### Duplicates
- Of a voter's lines, the one that was accepted first counts, whichever sheet came first. A counted
  line is never displaced by a later decision.
- The duplicate that takes a lost line's place is the first by sheet and line that isn't under
  appeal. If all of the voter's duplicates are, however the line was lost, they all go to review.
  Either way, they then have no note.
- Duplicates step in last, on any sheet, once a change has reopened and judged all that it's going
  to.

### Appeals, and going back to review
- A duplicate can be appealed, since it may be a namesake's signature. A strike can't be, and nor
  can a ruling, even if it leaves the line a duplicate.
- An appeal can't overrule the roll. The officer corrects the roll if it's wrong.
- Going back to review ends any appeal, even a decided one, and a new rejection can be appealed
  afresh. The line's history says why it went back, as `roll_changed`, `counted_line_lost`,
  `reopened` or `sheet_corrected`. Any clerk but the one who entered it can decide it, even the one
  who did before.

### The officer's corrections
- The officer can correct a line or a sheet even once the petition is closed.
- Reopening sends a line to review even if it now fits a voter exactly. It's refused as
  `received_late` on a late sheet, else `not_entered` if there's no entry, else `no_change` if the
  line is in review and `written` is absent or the same, letter for letter.
- A sheet's correction is refused as registering is for its day, else `fewer_lines` if `lines` would
  fall, else `too_many_lines`, or `no_change` if neither value differs. A surplus line is rejected
  as `blank`. New lines go at the end, as if just registered with the corrected day.
- A sheet's new day applies to each line that it had, whose history says `sheet_corrected`. A struck
  line stays struck. If the sheet is now late, the others are excluded, which ends any appeal, but
  keep their entries, so it can't be withdrawn. If it's no longer late, entered lines go to review.
  If it was and is in time, lines that are tied to a voter are judged again, as after a change to
  the roll.
- A sheet's correction becomes the `note` only of its own lines whose reason it changes.
- A correction's record has a line's `standing` as it was on that day, and stays listed if its sheet
  is withdrawn.

### Changes to the roll
- An import is one change: what a line fits is judged by the roll before and after all of it, so the
  order of its records makes no difference.
- First, the lines that have come to fit a record exactly go to review, even on a closed petition.
  That covers a line that's `not_on_roll`, but no other defect, and another voter's line whether
  it's counted, a duplicate, or rejected for age or residence.
- Then the lines that are tied to a changed voter are judged again, in order of sheet and line, even
  after an appeal. A new rejection gets a new time for appeal, and an automatic match that no longer
  fits goes to review. A match is automatic until a review or an upheld appeal names the voter.
- If the change alters the record's date of birth or removes a name that it had, each line for which
  someone named that voter goes to review. One that fits the new record exactly becomes an automatic
  match instead, which adds nothing to its history. A name is a surname with its given name,
  compared as in matching. A move or an added name doesn't reopen such a line.
- A line that becomes valid counts at once if its voter isn't counted just then, even ahead of a
  duplicate that was waiting, and even if it was once appealed as a duplicate. Otherwise it's a
  duplicate, and keeps any appeal that's pending.

### Sizes
- A petition takes 100,000 lines and 100 organizers, a sheet 100 lines, and a voter 100 periods. A
  name or an address takes 200 bytes, and a note 1,000.
- An import takes 2 MB, and gets 413 for more. A record of over 64 KiB can only be sent as an
  import.
- A change to the roll, a strike or a correction that judges or reopens some 20,000 lines can get
  413 or 422, and saves nothing. For another voter's lines that it comes to fit, that's some 13,000.
  An import then has to be sent in smaller batches.
- Confirming can get 422, and saves nothing, if each of a full sheet's lines shares its date of
  birth with some 5,000 voters, or its surname or address with voters of some 50,000 different given
  names. It also does with 250,000 voters who have only 100 surnames, and 12 periods each. Such
  lines have to be reviewed singly.
- One account can download eight certificates at once, and gets 429 for more.
