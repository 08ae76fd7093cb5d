# Referendum petition certification

An HTTP service for a Swiss commune. Clerks enter a petition's handwritten lines, and it matches them
to the voter roll as it was on the day each sheet was received. Doubtful lines go to a second clerk,
and organizers may appeal rejections. The returning officer gets lower and upper totals, and
certifies the result once the unresolved lines can't change it. Until then, the officer can correct a
mistake in a line or a sheet, on a record that the organizers can read. NOTES.md has the rules.

## Running it

    stet build
    OFFICER_NAME=officer OFFICER_PASSWORD='a long password' tmp/main

It listens on `HOST` and `PORT` (127.0.0.1:8080), and keeps its data in the folder `DATA` (data/).

Officers are made only by those two settings. A start with a name that no account has adds that
officer, and in the same change every earlier officer loses their rights. What they did stands,
including the clerks whom they appointed. **That's also the remedy for a stolen password:** restart with
a new name and password. But any clerks whom the thief appointed keep their rights, and they can't be
listed, since no route lists the clerks or turns an id into a name. A start that adds nobody changes
nothing, as when the name is taken or the disk is full, so check that the new officer can log in and
read the roll.

This takes a petition from start to finish:

```sh
api() { curl -s "127.0.0.1:${PORT:-8080}$3" -X "$2" -H "Authorization: Bearer $1" --json "${4:-}"; echo; }
sign() { curl -s "127.0.0.1:${PORT:-8080}/$1" -d "name=$2&password=a+long+password"; }
field() { sed "s/.*\"$1\":\"\([^\"]*\)\".*/\1/"; }

officer=$(sign login officer | field token)
olga_id=$(sign join olga | field id)
api $officer PUT /clerks/$(sign join carl | field id)
carl=$(sign login carl | field token)

api $officer PUT /voters/1 '{"born": "1980-05-17", "periods": [
  {"from": "2001-01-01", "surname": "Müller", "given_name": "Anna", "address": "Bahnhofstrasse 1"}]}'
petition=/petitions/$(api $officer POST /petitions '{"title": "Keep the school", "threshold": 1,
  "opens_on": "2026-11-01", "deadline": "2026-12-31", "organizers": ["'$olga_id'"]}' | field id)

api $carl POST $petition/sheets '{"number": 1, "received_on": "2026-12-01", "lines": 2}'
for line in 1 2; do
  api $carl POST $petition/sheets/1/lines/$line/entry \
    '{"surname": "Mueller", "given_name": "Anna", "born": "1980-05-17", "address": "Bahnhofstr. 1"}'
done
api $officer POST $petition/sheets/1/lines/1/strike '{"note": "Not her handwriting."}'
api $officer GET $petition/totals  # Line 2 now counts in place of line 1.
api $officer POST $petition/certificate
api $officer GET $petition/certificate
```

## Routes

Bodies are JSON, and `?` marks an optional field. `P` is `/petitions/:id`, and `L` is
`P/sheets/:sheet/lines/:line`. Staff are clerks and officers, and "all" is staff and that petition's
organizers. A clerk who organizes a petition is only an organizer there. A step that isn't possible
gets 409 and a code, such as `{"error": "same_clerk", …}`. A write can be retried safely under an
`Idempotency-Key` header. A list that has more gives `next`, to send as `?from=`.

| Route | Who | What |
|-|-|-|
| `POST /join`, `/login`, `/logout` | anyone | `name` and `password` give an `id` and a bearer `token`. A new account has no rights |
| `PUT`, `DELETE /clerks/:id` | officer | Appoints or dismisses a clerk |
| `PUT /voters/:id` | officer | Replaces a whole record: `born`, and `periods` of `from`, `until?`, `surname`, `given_name` and `address`. `until` is the first day that's not included |
| `POST /voters` | officer | The same for up to 1,000 `voters`, each with an `id` |
| `POST /voters/:id/moves` | officer | `on`, and `to`, which is an address, or null for someone who leaves the roll |
| `GET /voters/:id`, `/voters/:id/eligibility?on=` | staff | The record, or whether they could vote on a day |
| `GET /voters?surname=&given_name=&born=&address=` | staff | Likely matches |
| `POST /petitions` | officer | `title`, `threshold`, `opens_on`, `deadline`, `organizers` (account ids) and `appeal_days?` (10) |
| `GET /petitions`, `P` | all | The terms |
| `POST P/sheets` | clerk | `number`, `received_on`, and how many `lines` are filled in |
| `DELETE P/sheets/:sheet` | officer | Withdraws a sheet on which nothing has been entered |
| `POST P/sheets/:sheet/correction` | officer | `note`, `received_on?` and `lines?`, which can only rise. A new day applies to all of the sheet's lines |
| `POST P/sheets/:sheet/found` | officer | `note`, `received_on` and `lines`. Registers a sheet on a closed petition, which stays closed. It's recorded as a correction of that sheet from 0 lines |
| `POST L/entry` | clerk | `surname?`, `given_name?`, `born?`, `address?` and `doubt?`. It goes to review unless it fits one voter exactly and there's no doubt |
| `GET P/lines?standing=&sheet=`, `L` | all | Lines. For staff, `L` adds the voter, the likely matches and the history |
| `POST L/review` | another clerk | `note?`, and either `voter` and `born?`, or `defect`: `not_on_roll`, `unidentifiable`, `not_signed`, `not_own_hand` or `blank` |
| `POST P/sheets/:sheet/confirm` | clerk | `note?`. Reviews each of the sheet's clear lines that another clerk entered. Gives `confirmed`, the lines that it decided, and `in_review`, the numbers of those still in review |
| `POST L/appeal` | organizer | `note`. Once for each rejection, through its `appeal_by` |
| `POST L/uphold`, `L/dismiss` | officer | `note`, and to uphold, the `voter` whose line it is and `born?` |
| `POST L/strike` | officer | `note`. Strikes out a counted line or a duplicate |
| `POST L/reopen` | officer | `note` and `written?`, which replaces all four of the entry's cells. Sends an entered line to review, whatever was decided |
| `GET P/corrections` | all | The `corrections`, oldest first: `at`, `by`, `note`, `sheet`, `line?`, `was` and `now`. Those two hold a line's `written`, `standing` and `reason?`, or a sheet's `received_on` and `lines` |
| `POST P/close` | officer | After the deadline, says that every sheet has been registered |
| `GET P/totals` | all | `lower`, `upper`, and the `outcome`: `succeeded`, `failed` or `undecided` |
| `POST P/certificate` | officer | Certifies an outcome that's decided, and freezes the petition |
| `GET P/certificate` | all | The result, and every line that isn't counted, with its `reason` |

A line's `standing` is `counted` or `excluded`, or it's unresolved: `not_entered`, `in_review`,
`appealable` or `under_appeal`. `lower` is the counted lines, and `upper` adds the unresolved ones.
While `takes_sheets` is true, `upper` covers only the sheets so far, and the outcome is never `failed`.

Wherever a line is shown, `note` is that of its latest step, other than an appeal or a sheet's
correction that left its reason alone, and is absent if that step had none. It's never the first
clerk's doubt. `appeal_note` has the organizer's grounds exactly while the line is `under_appeal`.

With a `voter`, `born` is the date of birth on the record that the sender checked. If it's absent, the
one that's written on the line is used. If there's neither, or it isn't that voter's just then, the
reply is 409 `birthday_differs`, unless another refusal applies. **Other changes between looking and
sending go unnoticed,** such as a corrected entry, or a record that's replaced by a twin's.

A `not_on_roll` line goes back to review when a record is added or changed so that the line comes to
fit it exactly. So does a line that's tied to another voter whom it doesn't fit exactly. **A rough fit
reopens nothing.** Such a line stays rejected, or even counted for the other voter, unless the officer
reopens it or a rejection is appealed in time.

A line is clear if it has no doubt, has been in review ever since it was entered and hasn't been
reopened, and its first likely match has its date of birth, scores at least 80 and leads any second by
at least 10. That match also has to have no twin, which is another voter with their date of birth who
has ever shared a surname or an address with them. Confirming names that match as the signer. **A clear
match can still be wrong,** as for a voter's twin who isn't on the roll. So the clerk still has to read
the sheet.

## Known limits

- One person who has two numbers on the roll can count twice.
- Failure can be certified straight after a strike, or after a sheet is corrected to a late day, so
  the organizers may have no time to object.
- Organizers don't see changes to the roll, even one that decides the result.
- A time for appeal runs on while the service is down.
- Matching drops the vowel signs of Indian scripts, so it takes कमला (Kamala) for कमल (Kamal).
- Wrong answers that an earlier version saved stay, unless the officer reopens those lines. For
  example, a change to the roll that reopened nothing then reopens nothing now.

NOTES.md gives the limits on sizes.

## What's proved, checked and tested

The proofs have three limits in common:
- They're about numbers on the roll, and not people. That a line is matched to its real signer isn't
  proved, so someone can count twice if a line of theirs is taken for their twin's.
- They trust the store to keep what it's given.
- They don't promise an answer. A request can still panic, or run out of time or memory, and it then
  saves nothing.

**Proved for every route,** including any that's added later (src/state.stet, src/validity.stet):
- No voter has two counted lines on a petition, and a line is a duplicate only while its voter is
  counted.
- Until a petition is certified, however the roll changes:
  - A line counts only if its voter was 18 and on the roll on the day of receipt. One that's rejected
    for age or residence has that defect.
  - A line counts only for a voter whom it fits exactly, or whom someone named by reviewing it,
    confirming it or upholding its appeal. Their word no longer holds once that voter's record loses
    its date of birth or a name.
  - A change that makes a record fit a line exactly, where it didn't before, doesn't leave that line
    rejected as `not_on_roll`, or with another voter whom it doesn't fit exactly.
- A sheet's lines all have its day of receipt, as corrected. Unless they're struck, they're excluded
  as late exactly when that's past the deadline.
- A certificate's totals are those of all its petition's saved lines on that day. It says success
  only if the counted lines reach the threshold, and failure only if the petition was closed and
  would fall short even with every unresolved line.
- A certificate, its petition, its lines and its corrections never change. Nor do a petition's terms.
- Only an officer's correction changes what's written on a line, or undoes a strike. It records the
  cells before and after, and leaves the line in review.
- Only a correction of its sheet changes a line's day of receipt. But until the petition is closed, a
  sheet with no entries can be withdrawn and registered with another day, which leaves no record.
- A closed petition loses no lines, and gains only those that an officer's correction records, at the
  end of one of its sheets or on a sheet that was found.
- A correction names the officer who made it and the time, and never changes or disappears.
- An entry keeps its doubt and the clerk who made it. A line in review can't count until a clerk who
  didn't enter it has reviewed it, even if its sheet is made late and then put in time.

For who is counted and for a sheet's day, the proof is that no change breaks the rule. So it covers
data that began empty under this version.

**Proved of the functions that the routes call.** That a route passes them the right caller, day and
inputs, and sends what they return, is only tested. "The rules" are those in NOTES.md.
- Entering, reviewing, appealing, ruling on, striking or reopening a line is refused exactly when the
  rules say, and otherwise gives the decision that they say. Judging a line again after a change to
  the roll gives that decision too.
- A review or an upheld appeal names only a voter whose date of birth is its `born`, or without that,
  the line's. That the other refusals come first is only tested.
- A new rejection can be appealed for the petition's own `appeal_days`, unless it comes from a ruling,
  or the line is under appeal already. A late or struck line can't be appealed.
- A new sheet's lines get the day of receipt that was given for it.
- Correcting a sheet is refused exactly when the rules say, though which code it gets is only tested.
  Its record has the true day and length, before and after. A new day gives each line the decision
  that the rules say. A line whose reason stays the same keeps its note, its appeal and its time for
  appeal.
- A found sheet is refused exactly when the rules say, though which code it gets is only tested. Its
  record has its day and length, and it changes no other line.
- A correction changes no line besides those that it corrects, except that a duplicate may be counted
  or sent to review.
- Confirming changes only lines of its own sheet that another clerk entered with no doubt, that have
  been in review ever since, and that weren't reopened. Each is reviewed by this clerk, with the note.
  The voter who is named has the line's date of birth, scores at least 80, leads anyone else born that
  day by at least 10, and has no twin on the roll. The scores themselves, which surnames and addresses
  are the same, and the lead over those born on other days, are only tested.
- If a voter's counted line is lost, a duplicate that isn't under appeal takes its place. If all of
  their duplicates are under appeal, they go to review.
- Only a ruling counts a line while it's a duplicate under appeal. If it's then rejected for age or
  residence instead, a later change to the roll or its sheet can count it with no ruling.
- Entries, reviews, appeals, rulings and the passing of time alter no line that's counted or excluded.
  So they never widen the totals or overturn an outcome. A strike, a correction or a change to the
  roll can do both, so an outcome is final only once it's certified.
- A move leaves the days before it as they were, and from then on the voter is resident unless they
  left. It's refused only if it's out of order, or would pass 100 periods.
- The reported totals and outcome are those of the saved lines, and a decided outcome can be
  certified.
- A certificate lists each line that isn't counted, once, with the reason that's saved for it. They're
  read 200 at a time, and joining those into one reply is only tested.
- A line's `note` is from the step that's described under Routes, and is never a doubt. An
  `appeal_note` is from an appeal, and is only shown while the line is under appeal. NOTES.md has the
  exception for earlier certificates.
- Reading a petition shows its organizers nothing from the roll. They do see what was decided of each
  line, such as that it's `not_resident`, or which line it duplicates. Only staff can read the roll
  itself, but that includes a clerk who organizes a petition.
- Someone who has no part in a petition is told just what they would be if it didn't exist, and it
  isn't in their list. This rule and the last cover the reads in src/privacy.stet, and not writes or
  how long a reply takes.

**Checked on every change,** which is refused otherwise: only an officer changes the roll, or opens or
closes a petition. The rules that are proved for every route are checked too, apart from those on
whose line it is, on lines that come to fit a record, on a sheet's lines sharing its day, and on a
certificate's totals and outcome. For a line in review, the check is only that the clerk who entered it
doesn't decide it.

**Only tested:**
- Matching: what fits exactly, which names are the same, that only one voter fits, the scores, and
  which ten are likely. Which duplicate steps in, and which day it is in Switzerland.
- That confirming decides every clear line, in order, and what its reply lists. It doesn't score
  namesakes who can't come close, and on generated rolls it agrees with the likely matches that staff
  see. That it's saved whole is tested with crashes and disk faults.
- That a change to the roll reopens no more lines than it should, that it does so before duplicates
  step in, and what a reopened line's history says. That a line under appeal has an `appeal_note`, and
  that it's from the latest appeal.
- The order and the pages of the corrections, how they're shown, and the standings in a line's.
- That valid requests are accepted, and which of the staff may do what. A plain model of two
  petitions and three voters predicts each refusal, line, note, correction, total and certificate
  (src/model.tests).
- That a replaced officer gets from each route what a stranger does, and that replacing them is saved
  whole.
- That an organizer learns nothing from a write, nothing of other petitions from their own, and
  nothing of a clerk's doubt.
- Races, and surviving crashes. test/largest.py runs 250,000 voters and 100,000 lines through the
  built server. slow/reopening.py, which is run by hand, checks that an import is about as fast
  beside 100,000 rejected lines, and reopens 10,000 at once in each way.
