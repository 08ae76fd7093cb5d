# Referendum petition certification

An HTTP service for a Swiss commune. Clerks enter a petition's handwritten lines, and it matches them
to the voter roll as it was on the day each sheet was received. Doubtful lines go to a second clerk,
and organizers may appeal rejections. The returning officer gets lower and upper totals, and
certifies the result once the unresolved lines can't change it. NOTES.md has the open questions.

## Running it

    stet build
    OFFICER_NAME=officer OFFICER_PASSWORD='a long password' tmp/main

It listens on `HOST` and `PORT` (127.0.0.1:8080), and keeps its data in the folder `DATA` (data/).
Officers are made only by those two settings. This takes a petition from start to finish:

```sh
api() { curl -s "127.0.0.1:${PORT:-8080}$3" -X "$2" -H "Authorization: Bearer $1" --json "${4:-}"; echo; }
sign() { curl -s "127.0.0.1:${PORT:-8080}/$1" -d "name=$2&password=a+long+password"; }
field() { sed "s/.*\"$1\":\"\([^\"]*\)\".*/\1/"; }

officer=$(sign login officer | field token)
olga_id=$(sign join olga | field id)
api $officer PUT /clerks/$(sign join carl | field id)
carl=$(sign login carl | field token)

api $officer PUT /voters/1 '{"born": "1980-05-17", "periods": [
  {"from": "2001-01-01", "surname": "Müller", "given_name": "Anna", "address": "Bahnhofstrasse 1"}]}'
petition=/petitions/$(api $officer POST /petitions '{"title": "Keep the school", "threshold": 1,
  "opens_on": "2026-11-01", "deadline": "2026-12-31", "organizers": ["'$olga_id'"]}' | field id)

api $carl POST $petition/sheets '{"number": 1, "received_on": "2026-12-01", "lines": 2}'
for line in 1 2; do
  api $carl POST $petition/sheets/1/lines/$line/entry \
    '{"surname": "Mueller", "given_name": "Anna", "born": "1980-05-17", "address": "Bahnhofstr. 1"}'
done
api $officer POST $petition/sheets/1/lines/1/strike '{"note": "Not her handwriting."}'
api $officer GET $petition/totals  # Line 2 now counts in place of line 1.
api $officer POST $petition/certificate
api $officer GET $petition/certificate
```

## Routes

Bodies are JSON, and `?` marks an optional field. `P` is `/petitions/:id`, and `L` is
`P/sheets/:sheet/lines/:line`. Staff are clerks and officers, and "all" is staff and that petition's
organizers. A clerk who organizes a petition is only an organizer there. A step that isn't possible
gets 409 and a code, such as `{"error": "same_clerk", …}`. A write can be retried safely under an
`Idempotency-Key` header. A list that has more gives `next`, to send as `?from=`.

| Route | Who | What |
|-|-|-|
| `POST /join`, `/login`, `/logout` | anyone | `name` and `password` give an `id` and a bearer `token`. A new account has no rights |
| `PUT`, `DELETE /clerks/:id` | officer | Appoints or dismisses a clerk |
| `PUT /voters/:id` | officer | Replaces a whole record: `born`, and `periods` of `from`, `until?`, `surname`, `given_name` and `address`. `until` is the first day that's not included |
| `POST /voters` | officer | The same for up to 1,000 `voters`, each with an `id` |
| `POST /voters/:id/moves` | officer | `on`, and `to`, which is an address, or null for someone who leaves the roll |
| `GET /voters/:id`, `/voters/:id/eligibility?on=` | staff | The record, or whether they could vote on a day |
| `GET /voters?surname=&given_name=&born=&address=` | staff | Likely matches |
| `POST /petitions` | officer | `title`, `threshold`, `opens_on`, `deadline`, `organizers` (account ids) and `appeal_days?` (10) |
| `GET /petitions`, `P` | all | The terms |
| `POST P/sheets` | clerk | `number`, `received_on`, and how many `lines` are filled in |
| `DELETE P/sheets/:sheet` | officer | Withdraws a sheet on which nothing has been entered |
| `POST L/entry` | clerk | `surname?`, `given_name?`, `born?`, `address?` and `doubt?`. It goes to review unless it fits one voter exactly and there's no doubt |
| `GET P/lines?standing=&sheet=`, `L` | all | Lines. For staff, `L` adds the voter, the likely matches and the history |
| `POST L/review` | another clerk | `note?`, and either `voter` or `defect`: `not_on_roll`, `unidentifiable`, `not_signed`, `not_own_hand` or `blank` |
| `POST L/appeal` | organizer | `note`. Once for each rejection, through its `appeal_by` |
| `POST L/uphold`, `L/dismiss` | officer | `note`, and to uphold, the `voter` whose line it is |
| `POST L/strike` | officer | `note`. Strikes out a counted line or a duplicate for good |
| `POST P/close` | officer | After the deadline, says that every sheet has been registered |
| `GET P/totals` | all | `lower`, `upper`, and the `outcome`: `succeeded`, `failed` or `undecided` |
| `POST P/certificate` | officer | Certifies an outcome that's decided, and freezes the petition |
| `GET P/certificate` | all | The result, and every line that isn't counted, with its `reason` |

A line's `standing` is `counted` or `excluded`, or it's unresolved: `not_entered`, `in_review`,
`appealable` or `under_appeal`. `lower` is the counted lines, and `upper` adds the unresolved ones.
While `takes_sheets` is true, `upper` covers only the sheets so far, and the outcome is never `failed`.

## What's proved, checked and tested

**Proved:**
- Success is certified exactly when the counted lines reach the threshold. Failure is certified
  exactly when the petition is closed, and would fall short even if every unresolved line counted.
  Gathering a petition's lines for that decision is only tested.
- Entering, reviewing, appealing or ruling on a line never alters it if it was already counted or
  excluded, and nor does waiting. While that's so of every line, the totals only close in, and a
  decided outcome stands. That these steps leave the other lines alone is only tested.
- Given a line's voter, it's judged valid exactly when they were 18 and on the roll on the day of
  receipt. Finding the voter is only tested.
- The step that fills a vacant place leaves a voter who had a duplicate with a counted line.
- No route lets a clerk decide their own doubtful line, changes a line's day of receipt or a struck
  line, adds or removes a closed petition's lines, or changes a certificate, its petition or its lines.

**Checked on every change,** which is refused otherwise: no voter has two counted lines on a
petition; a voter with a duplicate has a counted line; every decision about eligibility agrees with
the roll until the petition is certified; and only an officer changes the roll or a petition.

**Only tested:** matching, who may see and do what, the contents of replies (including the
certificate's list of reasons), races, and surviving crashes. A plain model checks the count on
generated steps. test/largest.py runs 250,000 voters and 100,000 lines through the built server.
