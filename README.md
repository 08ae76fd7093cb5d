# Referendum petition certification

This HTTP service helps a Swiss commune decide whether a petition has enough valid signatures to
force a vote. The signatures arrive on paper sheets, one to a line. Clerks type in each line, and
the service matches it to the voter roll as it was on the day that the sheet was received. A second
clerk reviews any line that's in doubt, and the petition's organizers may appeal a rejection.

The returning officer keeps the roll, rules on appeals, and corrects mistakes on a record that the
organizers can read. Once the unresolved lines can no longer change the outcome, the officer
certifies it, with a reason for every line that wasn't counted.

## How a line is decided

A clerk enters a line's four cells, which are its surname, given name, date of birth and address.
The clerk may add a **doubt**, such as that two lines are in the same hand.

A line **fits a voter exactly** if all four cells are filled in, the date of birth is theirs, and
they have had that name at that address. Case and punctuation don't matter, and nor do accents other
than an umlaut, which may be spelled out. So Mueller fits Müller, and Bahnhofstr. also fits
Bahnhofstrasse. If a line fits just one voter exactly and has no doubt, it's taken to be theirs at
once.

Any other line goes to **review**. A second clerk sees its **likely matches**, which are the voters
most like it, each with a score out of 100. That clerk either names the voter who signed it, or
rejects it for a defect, such as that its signer isn't on the roll.

Once a line's voter is known, it counts if they were 18 and on the roll on the day of receipt. If
they are counted already, the line is rejected as a **duplicate**. The officer can **strike** out a
line that proves to be forged, and a duplicate that isn't under appeal then takes its place.

A line's **standing** is `counted` or `excluded` once it's resolved. Until then it's `not_entered`,
`in_review`, `appealable` or `under_appeal`. The **lower total** is the counted lines, and the
**upper total** adds the unresolved ones. A petition has succeeded once its lower total reaches its
threshold. It has failed once the officer has **closed** it to further sheets and its upper total
falls short.

## Running it

Build the server and start it, with a name and a password for the returning officer:

    stet build
    OFFICER_NAME=officer OFFICER_PASSWORD='a long password' tmp/main

It listens on `HOST` and `PORT`, which are 127.0.0.1 and 8080 unless you set them. It keeps its data
in the folder that `DATA` names, or else in data/.

Then run this in another shell, while that folder is still new. It takes a petition that needs two
signatures from start to finish.

```sh
url=127.0.0.1:${PORT:-8080}
api() { curl -s "$url$3" -X "$2" -H "Authorization: Bearer $1" --json "${4:-}"; echo; }
sign() { curl -s "$url/$1" -d "name=$2&password=a+long+password"; }
field() { sed "s/.*\"$1\":\"\([^\"]*\)\".*/\1/"; }

# Carl and Dora join, and the officer makes them clerks. Olga will be the organizer.
officer=$(sign login officer | field token)
for name in carl dora; do api $officer PUT /clerks/$(sign join $name | field id); done
carl=$(sign login carl | field token)
dora=$(sign login dora | field token)
olga_id=$(sign join olga | field id)

# The officer puts two voters on the roll, and opens the petition.
api $officer PUT /voters/1 '{"born": "1980-05-17", "periods": [
  {"from": "2001-01-01", "surname": "Müller", "given_name": "Anna", "address": "Bahnhofstrasse 1"}]}'
api $officer PUT /voters/2 '{"born": "1975-01-01", "periods": [
  {"from": "2001-01-01", "surname": "Frei", "given_name": "Eva", "address": "Au 2"}]}'
petition=/petitions/$(api $officer POST /petitions '{"title": "Keep the school", "threshold": 2,
  "opens_on": "2026-11-01", "deadline": "2026-12-31", "organizers": ["'$olga_id'"]}' | field id)

# Carl registers a sheet. Anna signed it twice, so line 1 counts and line 2 is a duplicate.
api $carl POST $petition/sheets '{"number": 1, "received_on": "2026-12-01", "lines": 3}'
lines=$petition/sheets/1/lines
for line in 1 2; do
  api $carl POST $lines/$line/entry \
    '{"surname": "Mueller", "given_name": "Anna", "born": "1980-05-17", "address": "Bahnhofstr. 1"}'
done

# Eva wrote only her initial, so line 3 goes to review. Dora looks at its matches, and names her.
api $carl POST $lines/3/entry \
  '{"surname": "Frei", "given_name": "E.", "born": "1975-01-01", "address": "Au 2"}'
api $dora GET $lines/3
api $dora POST $lines/3/review '{"voter": 2}'

# The officer strikes line 1 out, and line 2 counts in its place.
api $officer POST $lines/1/strike '{"note": "Not her handwriting."}'
api $officer GET $petition/totals

# The certificate says that the petition succeeded, with two valid signatures and one exclusion.
api $officer POST $petition/certificate
api $officer GET $petition/certificate
```

### Replacing the officer

Officers are made only by `OFFICER_NAME` and `OFFICER_PASSWORD`. A start with a name that no account
has adds that officer, and in the same change every earlier officer loses their rights. What they
did stands. A start that adds nobody changes nothing, as when the name is taken or the disk is full,
so check that the new officer can log in and read the roll.

**If the officer's password is stolen,** restart with a new name and password. Any clerks whom the
thief appointed keep their rights, and they can't be listed, since no route lists the clerks or
turns an id into a name.

## Routes

Bodies are JSON, and `?` marks an optional field. `P` stands for `/petitions/:id`, and `L` for
`P/sheets/:sheet/lines/:line`. Staff are clerks and officers, and "all" is staff and that petition's
organizers. A clerk who organizes a petition is only an organizer there.

A step that isn't possible gets 409 and a code, such as `{"error": "same_clerk", …}`. A write can be
retried safely under an `Idempotency-Key` header. A list that has more gives `next`, which you send
as `?from=`. NOTES.md has the finer rules.

| Route | Who | What |
|-|-|-|
| `POST /join`, `/login`, `/logout` | anyone | `name` and `password` give an `id` and a bearer `token`. A new account has no rights |
| `PUT`, `DELETE /clerks/:id` | officer | Appoints or dismisses a clerk |
| `PUT /voters/:id` | officer | Replaces a whole record: `born`, and `periods` of `from`, `until?`, `surname`, `given_name` and `address`. `until` is the first day that's not included |
| `POST /voters` | officer | The same for up to 1,000 `voters`, each with an `id` |
| `POST /voters/:id/moves` | officer | `on`, and `to`, which is an address, or null for someone who leaves the roll |
| `GET /voters/:id`, `/voters/:id/eligibility?on=` | staff | The record, or whether they could vote on a day |
| `GET /voters?surname=&given_name=&born=&address=` | staff | Likely matches |
| `POST /petitions` | officer | `title`, `threshold`, `opens_on`, `deadline`, `organizers` (account ids) and `appeal_days?` (10) |
| `GET /petitions`, `P` | all | The terms |
| `POST P/sheets` | clerk | `number`, `received_on`, and how many `lines` are filled in |
| `DELETE P/sheets/:sheet` | officer | Withdraws a sheet on which nothing has been entered |
| `POST P/sheets/:sheet/correction` | officer | `note`, `received_on?` and `lines?`, which can only rise. A new day applies to all of the sheet's lines |
| `POST P/sheets/:sheet/found` | officer | `note`, `received_on` and `lines`. Registers a sheet on a closed petition, which stays closed. It's recorded as a correction of that sheet from 0 lines |
| `POST L/entry` | clerk | `surname?`, `given_name?`, `born?`, `address?` and `doubt?`. It goes to review unless it fits one voter exactly and there's no doubt |
| `GET P/lines?standing=&sheet=`, `L` | all | Lines. For staff, `L` adds the voter, the likely matches and the history |
| `POST L/review` | another clerk | `note?`, and either `voter` and `born?`, or `defect`: `not_on_roll`, `unidentifiable`, `not_signed`, `not_own_hand` or `blank` |
| `POST P/sheets/:sheet/confirm` | clerk | `note?`. Reviews each of the sheet's obvious lines that another clerk entered, as described below. Gives `confirmed`, the lines that it decided, and `in_review`, the numbers of those still in review |
| `POST L/appeal` | organizer | `note`. Once for each rejection, through its `appeal_by` |
| `POST L/uphold`, `L/dismiss` | officer | `note`, and to uphold, the `voter` whose line it is and `born?` |
| `POST L/strike` | officer | `note`. Strikes out a counted line or a duplicate |
| `POST L/reopen` | officer | `note` and `written?`, which replaces all four of the entry's cells. Sends an entered line to review, whatever was decided |
| `GET P/corrections` | all | The `corrections`, oldest first: `at`, `by`, `note`, `sheet`, `line?`, `was` and `now`. Those two hold a line's `written`, `standing` and `reason?`, or a sheet's `received_on` and `lines` |
| `POST P/close` | officer | After the deadline, says that every sheet has been registered |
| `GET P/totals` | all | `lower`, `upper`, and the `outcome`: `succeeded`, `failed` or `undecided`. While `takes_sheets` is true, `upper` covers only the sheets so far |
| `POST P/certificate` | officer | Certifies an outcome that's decided, and freezes the petition |
| `GET P/certificate` | all | The result, and every line that isn't counted, with its `reason` |

### Notes on a line

Wherever a line is shown, its `note` is that of its latest step, and is absent if that step had
none. An appeal doesn't replace it, and nor does a sheet's correction that leaves the line's reason
alone. It's never the first clerk's doubt. `appeal_note` has the organizer's grounds exactly while
the line is `under_appeal`.

### Naming a voter

When a review or a ruling names a `voter`, `born` is the date of birth on the record that the sender
checked. If it's absent, the one that's written on the line is used. If there's neither, or it isn't
that voter's just then, the reply is 409 `birthday_differs`, unless another refusal applies. **Other
changes between looking and sending go unnoticed,** such as a corrected entry, or a record that's
replaced by that of someone with the same birthday.

### Confirming a sheet

A second clerk who has read a sheet can confirm it, which reviews all of its obvious lines at once.
Those are called **clear**. A line is clear if all of these hold:
- It has no doubt, has been in review ever since it was entered, and hasn't been reopened.
- Its first likely match has its date of birth, scores at least 80, and leads any second by at least
  10.
- That match has no **twin**, which is another voter with their date of birth who has ever shared a
  surname or an address with them.

Confirming names that match as the signer. **A clear match can still be wrong,** as when the signer
is that voter's twin and isn't on the roll.

### Changing the roll

When a voter's record changes, their lines are judged again. If a record is added or changed so that
a `not_on_roll` line comes to fit it exactly, that line goes back to review. So does a line that's
tied to another voter whom it doesn't fit exactly. **A rough fit reopens nothing.** Such a line
stays rejected, or even counted for the other voter, unless the officer reopens it or a rejection is
appealed in time.

## Known limits

- One person who has two numbers on the roll can count twice.
- Failure can be certified straight after a strike, or after a sheet is corrected to a late day, so
  the organizers may have no time to object.
- Organizers don't see changes to the roll, even one that decides the result.
- A time for appeal runs on while the service is down.
- Matching drops the vowel signs of Indian scripts, so it takes कमला (Kamala) for कमल (Kamal).
- Wrong answers that an earlier version saved stay, unless the officer reopens those lines. For
  example, a change to the roll that reopened nothing then reopens nothing now.

NOTES.md gives the limits on sizes.

## What's proved, and what's only tested

`stet prove --thorough` checks the proofs, and `stet test --thorough --scripts` runs the tests.
Below, "the rules" are those in this file and NOTES.md, and each promise has one of these labels:
- **Proved for every route** means that no request can break it, even by a route that's added later.
- **Proved of the functions** means that it's proved of the code that the routes call. That a route
  passes that code the right caller, day and inputs, and sends what it returns, is only tested.
- **Checked on every change** means that the server refuses a change that would break it.
- **Only tested** means that it has held in the cases that the tests try.

The proofs have these limits in common:
- They're about numbers on the roll, and not people. That a line is matched to its real signer isn't
  proved, so someone can count twice if a line of theirs is taken for their twin's.
- For who is counted and for a sheet's day, the proof is that no change breaks the rule. So it
  covers data that began empty under this version.
- They trust the store to keep what it's given.
- They don't promise an answer. A request can still panic, or run out of time or memory, and it then
  saves nothing.

What's proved for every route is also checked on every change, apart from the promises on whose line
it is, on lines that come to fit a record, on a sheet's lines sharing its day, and on a
certificate's totals and outcome. For a line in review, the check is only that the clerk who entered
it doesn't decide it.

### Does each voter count once, and only if they could vote?

Proved for every route:
- No voter has two counted lines on a petition, and a line is a duplicate only while its voter is
  counted.
- Until a petition is certified, however the roll changes, a line counts only if its voter was 18
  and on the roll on the day of receipt. One that's rejected for age or residence has that defect.
- A sheet's lines all have its day of receipt, as corrected. Unless they're struck, they're excluded
  as late exactly when that's past the deadline.

Proved of the functions:
- A new sheet's lines get the day of receipt that was given for it.
- If a voter's counted line is lost, a duplicate that isn't under appeal takes its place. If all of
  their duplicates are under appeal, they go to review.
- Judging a line again after a change to the roll gives the decision that the rules say.
- A move leaves the days before it as they were, and from then on the voter is resident unless they
  left. It's refused only if it's out of order, or would pass 100 periods.

Which duplicate steps in is only tested, and so is which day it is in Switzerland.

### Does a line count for the right voter?

Proved for every route:
- Until a petition is certified, a line counts only for a voter whom it fits exactly, or whom
  someone named by reviewing it, confirming it or upholding its appeal. Their word no longer holds
  once that voter's record loses its date of birth or a name.
- Until then, a change that makes a record fit a line exactly, where it didn't before, doesn't leave
  that line rejected as `not_on_roll`, or with another voter whom it doesn't fit exactly.
- An entry keeps its doubt and the clerk who made it. A line in review can't count until a clerk who
  didn't enter it has reviewed it, even if its sheet is made late and then put in time.

Proved of the functions:
- Entering or reviewing a line is refused exactly when the rules say, and otherwise gives the
  decision that they say.
- A review or an upheld appeal names only a voter whose date of birth is its `born`, or without
  that, the line's.
- Confirming changes only lines of its own sheet that another clerk entered with no doubt, that have
  been in review ever since, and that weren't reopened. Each is reviewed by this clerk, with the
  note. The voter who is named has the line's date of birth, scores at least 80, leads anyone else
  born that day by at least 10, and has no twin on the roll.

Only tested:
- Matching itself is only tested. That covers what fits exactly, which names and addresses are the
  same, that only one voter fits, the scores, and which ten are likely.
- The other refusals come before `birthday_differs`.
- Confirming decides every clear line, in order, and its reply lists the right ones. Its match also
  leads those who were born on other days. It doesn't score namesakes who can't come close, but on
  generated rolls it agrees with the likely matches that staff see.
- A change to the roll reopens no more lines than it should, and does so before duplicates step in.
  A reopened line's history says why.

### Do the organizers get their appeal?

Proved of the functions:
- Appealing or ruling on a line is refused exactly when the rules say, and otherwise gives the
  decision that they say.
- A new rejection can be appealed for the petition's own `appeal_days`, unless it comes from a
  ruling, or the line is under appeal already. A late or struck line can't be appealed.
- Only a ruling counts a line while it's a duplicate under appeal. If it's then rejected for age or
  residence instead, a later change to the roll or its sheet can count it with no ruling.
- A line's `note` is from the step that's described above, and is never a doubt. An `appeal_note` is
  from an appeal, and is only shown while the line is under appeal. NOTES.md has the exception for
  earlier certificates.

It's only tested that a line under appeal has an `appeal_note`, and that it's from the latest
appeal.

### Are the officer's corrections on the record?

Proved for every route:
- Only an officer's correction changes what's written on a line, or undoes a strike. It records the
  cells before and after, and leaves the line in review.
- Only a correction of its sheet changes a line's day of receipt. But until the petition is closed,
  a sheet with no entries can be withdrawn and registered with another day, which leaves no record.
- A closed petition loses no lines, and gains only those that an officer's correction records, at
  the end of one of its sheets or on a sheet that was found.
- A correction names the officer who made it and the time, and never changes or disappears.

Proved of the functions:
- Striking or reopening a line is refused exactly when the rules say, and otherwise gives the
  decision that they say.
- Correcting a sheet is refused exactly when the rules say. Its record has the true day and length,
  before and after. A new day gives each line the decision that the rules say. A line whose reason
  stays the same keeps its note, its appeal and its time for appeal.
- A found sheet is refused exactly when the rules say. Its record has its day and length, and it
  changes no other line.
- A correction changes no line besides those that it corrects, except that a duplicate may be
  counted or sent to review.

Which code a refused correction of a sheet or a refused found sheet gets is only tested. So are the
order and the pages of the corrections, how they're shown, and the standings in a line's correction.

### Can the totals and the certificate be trusted?

Proved for every route:
- A certificate's totals are those of all its petition's saved lines on that day. It says success
  only if the counted lines reach the threshold, and failure only if the petition was closed and
  would fall short even with every unresolved line.
- A certificate, its petition, its lines and its corrections never change. Nor do a petition's
  terms.

Proved of the functions:
- The reported totals and outcome are those of the saved lines, and a decided outcome can be
  certified.
- Entries, reviews, appeals, rulings and the passing of time alter no line that's counted or
  excluded. So they never widen the totals or overturn an outcome. A strike, a correction or a
  change to the roll can do both, so an outcome is final only once it's certified.
- A certificate lists each line that isn't counted, once, with the reason that's saved for it.

Those lines are read 200 at a time, and joining them into one reply is only tested.

### Who can see and do what?

Proved of the functions, for the reads in src/privacy.stet, but not for writes or for how long a
reply takes:
- Reading a petition shows its organizers nothing from the roll. They do see what was decided of
  each line, such as that it's `not_resident`, or which line it duplicates. Only staff can read the
  roll itself, but that includes a clerk who organizes a petition.
- Someone who has no part in a petition is told just what they would be if it didn't exist, and it
  isn't in their list.

It's checked on every change that only an officer changes the roll, or opens or closes a petition.

Only tested:
- Each of the staff may do just what the table of routes says.
- A replaced officer gets from each route what a stranger does.
- An organizer learns nothing from a write, nothing of other petitions from their own, and nothing
  of a clerk's doubt.

### Does it keep working?

All of this is only tested:
- Valid requests are accepted. A plain model of two petitions and three voters, in src/model.tests,
  predicts each refusal, line, note, correction, total and certificate.
- The service copes with races, and survives crashes. A confirmation and the replacing of an officer
  are each saved whole, even with crashes and disk faults.
- It handles 250,000 voters and 100,000 lines, which test/largest.py runs through the built server.
- An import is about as fast beside 100,000 rejected lines, and 10,000 lines can be reopened at once
  in each way. slow/reopening.py checks that, and is run by hand.
