# Notes

## Open questions
- Should there be a way to list the clerks? What a replaced officer did stands, so a clerk whom a thief
  appointed with a stolen password keeps their rights, and no route tells the new officer of them.

## Rules that must always hold
1. No voter is counted twice on one petition.
2. A signature counts only if its voter could vote in the commune on the day the sheet was received,
   as corrected.
3. A voter who has a valid line that nobody disputes is counted, so if a counted line is struck out,
   such a duplicate takes its place.
4. Success is never declared on the strength of unresolved lines, nor failure while they, or a sheet
   that's still to come, could reach the threshold.
5. A doubtful line is decided by someone other than the clerk who entered it.
6. A certificate gives a reason for every line that it doesn't count, and never changes.
7. Organizers see only their own petitions, and only staff see the voter roll.
8. No line goes on counting on a person's word once the birthday or name that they checked it
   against is gone, unless it fits exactly. Of what changes between their looking and their sending,
   only the birthday is noticed.
9. An entry, a day of receipt, a strike or a closed petition's number of lines changes only by an
   officer's correction, whose record never changes or disappears.
10. A reopened line counts again only after review by a clerk who didn't enter it.
11. Confirming a sheet changes no line that isn't clear, on that sheet or any other.
12. A confirmation is saved whole or not at all.
13. A review or a ruling never names a voter whose birthday differs from the one that its sender
    relied on.
14. A closed petition gains a line only on the officer's record.
15. A replaced officer keeps none of an officer's rights.

## Other rules
- No review, appeal or entry can lower the lower total or raise the upper one. New facts can: a
  strike, a correction to the roll, a line or a sheet, or a further sheet. So an outcome is final
  only once it's certified, and failure is never reported before intake is closed.
- A petition may be certified with unresolved lines, once they can't change the outcome. The
  certificate lists them as unresolved, and they aren't counted.
- Of a voter's lines, the one that was accepted first counts, whichever sheet came first. A counted
  line is never displaced by a later decision.
- A duplicate can be appealed, since it may be a namesake's signature. A strike can't be.
- The officer can correct a line or a sheet until the petition is certified, even once it's closed.
  A closed petition loses no sheets, and gains only one that the officer records as found. A sheet
  that was wrongly dated late can't be appealed.
- Reopening sends an entered line to review, even one that's counted, struck or ruled on, or that now
  fits a voter exactly. That ends any appeal, and a new rejection can be appealed afresh. The entry
  keeps its clerk and its doubt, and any other clerk can decide it, even the one who did before.
- Reopening is refused as `received_late` on a late sheet, else `not_entered` if there's no entry,
  else `no_change` if the line is in review and `written` is absent or the same, letter for letter.
- A sheet's correction is refused as registering is for its day, else `fewer_lines` if `lines` would
  fall, else `too_many_lines`, or `no_change` if neither value differs. A surplus line is rejected
  as `blank`. New lines go at the end, as if just registered with the corrected day.
- A found sheet is refused as registering is, with `not_closed` in place of `closed`. It may be late.
  Its lines are as if just registered, so the note is only on the correction.
- A sheet's new day applies to each line that it had, whose history says `sheet_corrected`. A struck
  line stays struck. If the sheet is now late, the others are excluded, which ends any appeal, but
  keep their entries, so it can't be withdrawn. If it's no longer late, entered lines go to review.
  If it was and is in time, lines that are tied to a voter are judged again, as after a change to
  the roll. Only then do duplicates step in, on any sheet.
- A sheet's correction becomes the `note` only of its own lines whose reason it changes. Its others
  keep their note, their appeal and their time for appeal. A duplicate that steps in or goes to
  review because of it has no note, as after a strike.
- A correction's record has a line's `standing` as it was on that day, and stays listed if its sheet
  is withdrawn.
- Someone born on 29 February comes of age on 1 March.
- A day is a day in Switzerland (Europe/Zurich), by the server's clock.
- The roll is trusted to hold each person once, and only for the times when they had political
  rights in the commune, or would have had but for their age.
- A sheet can't be dated in the future or before the petition opens. One that came after the
  deadline is recorded, and its lines are excluded with no entry or appeal.
- A line may match any name and address that its voter has had, so an old address is no defect.
- A likely match has to share the line's date of birth, surname or address. At most ten are shown,
  each with at least half the score that the line's legible cells could earn, which is 100 for all
  four. A second clerk may name any voter on the roll, if they give that voter's birthday.
- A line is clear if it has been in review ever since it was entered, hasn't been reopened, and has
  no doubt, and its first likely match just then has its date of birth, scores at least 80, and
  leads any second by at least 10. A sheet's correction that leaves it in review leaves it clear.
- A line isn't clear if its first match has a twin: another voter with that date of birth, who shares
  a surname or an address with them in any period of either record, compared as in matching. A
  surname or an address such as "?", with no letters or digits, is like no other. A line that's
  confirmed already stays so.
- Confirming a sheet reviews its clear lines in order, naming each one's first match, even on a
  closed petition. A certified petition is refused before a sheet that doesn't exist.
- A clerk can't confirm the lines that they entered. The request succeeds, and those lines stay in
  `in_review` for another clerk.
- When a voter's record changes, the lines that are tied to them are judged again, even after an
  appeal. A new rejection gets a new time for appeal, and an automatic match that no longer fits
  goes to review, which ends any appeal. A match is automatic until a review or an upheld appeal
  names the voter.
- When a change alters a record's date of birth or removes a name that it had, every line that a
  review or an upheld appeal tied to that voter goes to review, which ends any appeal. One that fits
  the new record exactly becomes an automatic match instead, which adds nothing to its history. A
  name is a surname with its given name, compared as in matching. A move or an added name doesn't
  reopen such a line.
- A voter's lines are judged again in order of sheet and line. One that becomes valid counts at once
  if its voter isn't counted just then, even ahead of a duplicate that was waiting. Otherwise it's a
  duplicate, and keeps any appeal that's pending.
- A duplicate's appeal doesn't hold it back once it's been rejected for age or residence instead. If
  a later change undoes that, it's like any line that becomes valid.
- Changes to the roll that were saved before lines were reopened for them reopen nothing, since the
  earlier records aren't kept. So rule 8 doesn't cover those changes, and a line whose signer was
  added then stays rejected, or stays with another voter, unless the officer reopens it.
- When a record is added or changed so that a `not_on_roll` line fits it exactly and didn't before,
  the line goes to review. That ends any appeal, even a decided one, and holds on a closed petition
  too. Other defects stand.
- The same goes for a line that comes to fit a record exactly while it's tied to another voter whom it
  doesn't fit exactly, whether it's counted, a duplicate, or rejected for age or residence. Only then
  are voters' lines judged again, and do duplicates step in.
- An import is one change: what a line fits is judged by the roll before and after all of it, so the
  order of its records makes no difference.
- An appeal can't overrule the roll. The officer corrects the roll if it's wrong. A ruling can't be
  appealed, even if it leaves the line a duplicate.
- A change to the roll, a strike or a correction that judges or reopens some 20,000 lines can get
  413 or 422, and saves nothing. For another voter's lines that it comes to fit, that's some 13,000.
  An import then has to be sent in smaller batches.
- Confirming can get 422, and saves nothing, if each of a full sheet's lines shares its date of birth
  with some 5,000 voters, or its surname or address with voters of some 50,000 different given names.
  Such lines have to be reviewed singly.
- A record of over 64 KiB can only be sent as an import.
- The duplicate that takes a lost line's place is the first by sheet and line that isn't under
  appeal. If all of the voter's duplicates are, however the line was lost, they all go to review,
  which ends their appeals.
- A line that goes back to review shows why in its history, as `roll_changed`,
  `counted_line_lost`, `reopened` or `sheet_corrected`, and the clerk who entered it still can't
  decide it.
- A petition that was certified before lines had an `appeal_note` shows its lines as it did, on the
  certificate and elsewhere. Their `note` is the latest step's, even if that's an appeal.
- A petition's terms and organizers can't be changed, and closing it can't be undone.
- A success may be certified before the deadline, and that closes the petition.
- One account can download eight certificates at once, and gets 429 for more.
- A replaced officer's account stays, with no rights, and can be made a clerk or an organizer. If an
  earlier version left several officers, they all stay until a start adds a new one.
- Accounts can't be deleted, and there's no way to reset a password.
- A petition takes 100,000 lines and 100 organizers, a sheet 100 lines, and a voter 100 periods. A
  name or an address takes 200 bytes, and a note 1,000.
