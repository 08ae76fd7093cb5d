// What the scenes share: the people of a commune, and the requests that they send.
import json { Json }
import server/scenarios { Reply, TestClient, anonymous, as_user }
import ../model as plain
import ./people { Entry, Voter, anna, batch, eva, lea, mia, urs }

// ## Accounts

pub fn sign_up(name: Str) -> TestClient {
  as_user(name).with_login(anonymous().post("/join", "name={name}&password={name}+password", :form))
}

pub fn log_in(name: Str) -> TestClient {
  as_user(name)
    .with_login(anonymous().post("/login", "name={name}&password={name}+password", :form))
}

pub fn id_of(name: Str) -> Text {
  anonymous().post("/login", "name={name}&password={name}+password", :form).text_at("id")
}

pub fn new_clerk(officer: TestClient, name: Str) -> TestClient {
  clerk = sign_up(name)
  expect officer.put("/clerks/{id_of(name)}", "").status() == 204
  clerk
}

// ## Petitions to begin with

pub data Terms is Json {
  title: Text = "Keep the school",
  threshold: Int,
  opens_on: Text = "2027-02-01",
  deadline: Text = "2027-03-05",
  appeal_days: Int? = none,
  organizers: List<Text>,
}

pub fn Terms.body(self) -> Text { json.encode(self) }

pub fn terms(threshold: Int, organizer: Str = "olga") -> Terms {
  Terms { threshold, organizers: [id_of(organizer)] }
}

// The officer, two clerks, an organizer, and her petition.
pub data Commune {
  officer: TestClient,
  carl: TestClient,
  dora: TestClient,
  olga: TestClient,
  path: Text = "",
}

// Returns the same people, at work on the new petition.
pub fn Commune.open_petition(self, sent: Terms) -> Commune {
  created = @officer.post("/petitions", sent.body())
  expect created.int_at("appeal_days") == (sent.appeal_days else 10)
  Commune { ..self, path: "/petitions/{created.text_at("id")}" }
}

// Has this client send every request, whoever usually would.
pub fn Commune.acting_as(self, client: TestClient) -> Commune {
  Commune { officer: client, carl: client, dora: client, olga: client, path: @path }
}

pub fn commune(threshold: Int = 2) -> Commune {
  officer = log_in("officer")
  (carl, dora, olga) = (new_clerk(officer, "carl"), new_clerk(officer, "dora"), sign_up("olga"))
  Commune { officer, carl, dora, olga }.open_petition(terms(threshold))
}

// Anna is voter 1, and Lea, who came of age on 2027-02-15, is voter 2.
pub fn commune_with_voters(threshold: Int = 2) -> Commune {
  town = commune(threshold)
  town.import_voters([(1, anna), (2, lea)])
  town
}

// A petition that opened on 2026-11-01 and whose deadline has passed, with one sheet that came in
// time.
pub fn past_deadline(threshold: Int, lines: Int) -> Commune {
  town = commune()
    .open_petition(Terms { ..terms(threshold), opens_on: "2026-11-01", deadline: "2026-12-31" })
  expect town.register(1, lines, "2026-12-01").status() == 201
  town
}

// Voters 1 to 4 are Anna, Eva, Mia, who came of age on 2026-12-02, and Urs, who left a day later.
pub fn with_four_voters(threshold: Int, lines: Int) -> Commune {
  town = past_deadline(threshold, lines)
  town.import_voters([(1, anna), (2, eva), (3, mia), (4, urs)])
  town
}

// ## Requests, each by whoever usually sends it

pub fn Commune.put_voter(self, id: Int, voter: Voter) {
  expect @officer.put("/voters/{id}", voter.body()).status() == 200
}

pub fn Commune.import_voters(self, voters: [(Int, Voter)]) {
  expect @officer.post("/voters", batch(voters)).status() == 204
}

data SentMove { on: Text, to: Text? }
SentMove is Json { writes_null = true }

// With no address, they leave the roll.
pub fn Commune.move(self, id: Int, on: Str, to: Text? = none) -> Reply {
  @officer.post("/voters/{id}/moves", json.encode(SentMove { on, to }))
}

pub fn sheet(number: Int, lines: Int, received_on: Str = "2027-02-10") -> Text {
  json.object().put("number", number).put("received_on", received_on).put("lines", lines).finish()
}

pub fn Commune.register(self, number: Int, lines: Int, received_on: Str = "2027-02-10") -> Reply {
  @carl.post("{@path}/sheets", sheet(number, lines, received_on))
}

pub fn Commune.withdraw(self, number: Int) -> Reply { @officer.delete("{@path}/sheets/{number}") }

pub data SentCorrection is Json { note: Text, received_on: Text? = none, lines: Int? = none }

pub fn Commune.correct_sheet(self, number: Int, sent: SentCorrection) -> Reply {
  @officer.post("{@path}/sheets/{number}/correction", json.encode(sent))
}

pub fn Commune.lengthen(self, number: Int, lines: Int) -> Reply {
  @correct_sheet(number, SentCorrection { note: "Miscounted.", lines })
}

pub fn Commune.redate(self, number: Int, received_on: Str) -> Reply {
  @correct_sheet(number, SentCorrection { note: "Stamp misread.", received_on })
}

pub fn Commune.found(self, number: Int, lines: Int, received_on: Str = "2026-12-30") -> Reply {
  sent = json.object()
    .put("note", "Found in the safe.")
    .put("received_on", received_on)
    .put("lines", lines)
    .finish()
  @officer.post("{@path}/sheets/{number}/found", sent)
}

pub const read_through = `{"note":"Read through."}`

pub fn Commune.confirm(self, number: Int, sent: Str = "\{}") -> Reply {
  @dora.post("{@path}/sheets/{number}/confirm", sent)
}

pub fn Commune.line(self, sheet_number: Int, number: Int) -> Text {
  "{@path}/sheets/{sheet_number}/lines/{number}"
}

pub fn Commune.enter(self, sheet_number: Int, number: Int, entry: Entry) -> Reply {
  @carl.post("{@line(sheet_number, number)}/entry", entry.body())
}

pub data SentNaming is Json { voter: Int, born: Text? = none, note: Text? = none }

pub const not_on_roll = `{"defect":"not_on_roll"}`

pub fn Commune.review(self, sheet_number: Int, number: Int, finding: Str) -> Reply {
  @dora.post("{@line(sheet_number, number)}/review", finding)
}

pub fn Commune.appeal(self, sheet_number: Int, number: Int) -> Reply {
  @olga.post("{@line(sheet_number, number)}/appeal", `{"note":"Please look again."}`)
}

pub fn Commune.uphold(
  self,
  sheet_number: Int,
  number: Int,
  voter: Int,
  born: Text? = none,
) -> Reply {
  ruling = json.encode(SentNaming { voter, born, note: "Confirmed in person." })
  @officer.post("{@line(sheet_number, number)}/uphold", ruling)
}

pub fn Commune.dismiss(self, sheet_number: Int, number: Int) -> Reply {
  @officer.post("{@line(sheet_number, number)}/dismiss", `{"note":"Nothing new."}`)
}

pub fn Commune.strike(self, sheet_number: Int, number: Int) -> Reply {
  @officer.post("{@line(sheet_number, number)}/strike", `{"note":"forged"}`)
}

data SentReopening { note: Text, written: Entry? }
SentReopening is Json { writes_null = true }

pub fn Commune.reopen(self, sheet_number: Int, number: Int, written: Entry? = none) -> Reply {
  sent = json.encode(SentReopening { note: "Wrong voter picked.", written })
  @officer.post("{@line(sheet_number, number)}/reopen", sent)
}

pub fn Commune.close(self) -> Reply { @officer.post("{@path}/close", "") }

pub fn Commune.certify(self) -> Reply { @officer.post("{@path}/certificate", "") }

// ## Reading what happened

pub fn refusal(reply: Reply) -> Text { "{reply.status()} {reply.text_at("error")}" }

// Sums a reply about a line up as "counted", or as its standing and the reason.
pub fn verdict(reply: Reply) -> Text {
  standing = reply.text_at("standing")
  if standing is "counted" | "in_review" {
    standing
  } else {
    "{standing}: {reply.text_at("reason")}"
  }
}

pub fn Commune.verdict(self, sheet_number: Int, number: Int) -> Text {
  verdict(@olga.get(@line(sheet_number, number)))
}

// All of the petition's lines, as its organizer sees them.
pub fn Commune.lines(self) -> Reply { @olga.get("{@path}/lines") }

pub fn lines_at(reply: Reply, field: Str) -> List<plain.Shown> {
  json.decode<List<plain.Shown>>(reply.json_at(field)) catch e { panic("{e}") }
}

// Sums a confirmation up, as in "1 counted, 2 appealable; [3]".
pub fn decided(reply: Reply) -> Text {
  expect reply.status() == 200
  lines = lines_at(reply, "confirmed").map(it => "{it.line} {it.standing}")
  "{lines.join(", ")}; {reply.json_at("in_review")}"
}

data Notes is Json { note: Text?, appeal_note: Text? }

pub fn notes_in(line: Str) -> (Text?, Text?) {
  found = json.decode<Notes>(line) catch e { panic("{e}") }
  (found.note, found.appeal_note)
}

pub fn Commune.notes(self, sheet_number: Int, number: Int) -> (Text?, Text?) {
  notes_in(@olga.get(@line(sheet_number, number)).body)
}

pub fn Commune.actions(self, sheet_number: Int, number: Int) -> Text {
  file = @dora.get(@line(sheet_number, number))
  List
    .filled_by(file.int_at("file.history.size"), at => file.text_at("file.history.{at}.action"))
    .join(" ")
}

// The line went to review by this step, and the clerk who entered it can't decide it.
pub fn Commune.expect_reopened(self, number: Int, action: Str) {
  shown = @dora.get(@line(1, number))
  latest = "file.history.{shown.int_at("file.history.size") - 1}"
  expect verdict(shown) == "in_review" and shown.text_at("{latest}.action") == action
  expect @carl.post("{@line(1, number)}/review", not_on_roll).text_at("error") == "same_clerk"
  expect @dismiss(1, number).text_at("error") == "not_under_appeal"
}

pub fn Commune.totals(self) -> Text {
  report = @officer.get("{@path}/totals")
  "{report.int_at("lower")} to {report.int_at("upper")}, {report.text_at("outcome")}"
}

pub fn Commune.corrections(self) -> Reply { @olga.get("{@path}/corrections") }
