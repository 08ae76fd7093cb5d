// The routes that bring a petition to its result.
import error
import json { Json }
import time { Date }
import server/http { Created, Reply, Request, Response, SignedIn }
import server/slots
import server/verbs { Verbs }
import ./access
import ./calendar
import ./certificate { Certificate }
import ./line { Standing }
import ./line_views { Place, Summary }
import ./petition { Petition }
import ./sheets
import ./state { database, State }
import ./totals { Outcome }
import ./validity

pub fn add_routes(edit router: http.Router<Text>) {
  router.read("GET /petitions/:id/totals", show_totals)
  router.write("POST /petitions/:id/close", close)
  router.write("POST /petitions/:id/certificate", certify)
  router.stream("GET /petitions/:id/certificate", show_certificate)
}

pub data Report is Json {
  title: Text,
  as_of: Date,
  threshold: Int,
  lower: Int,
  upper: Int,
  takes_sheets: Bool,
  outcome: Outcome,
  lines: Map<Text, Int>,  // How many have each standing.
}

fn show_totals(caller: SignedIn<Text>, request: Request, id: Str) -> Report {
  today = calendar.day_of(Clock.now())
  database.read(request, state => totals_reply(state, caller, id, today))
}

pub fn totals_reply(state: State, caller: SignedIn<Text>, id: Str, today: Date) -> Report {
  // The totals are those of all of the petition's saved lines, and they decide the outcome.
  spec stages = validity.stages_of(state, id)
  claim if succeeds {
    result.as_of == (state.certificates.row(id)?.day else today)
      and result.lower == stages.count(stage => stage is :counted(_))
      and result.upper
        == stages.count(stage => not certificate.is_out_for_good(stage, result.as_of))
  }

  claim if succeeds {
    state.petitions.row(id) is some(terms)
      and (result.outcome == :succeeded) == (result.lower >= terms.threshold)
      and (result.outcome == :failed) == (result.upper < terms.threshold and terms.phase == :closed)
  }

  petition = access.to_read(state, caller, id).petition
  as_of = state.day_for(id, today)
  standings = sheets.stages(state, id).map(stage => stage.standing(as_of))
  bounds = totals.totals(standings)
  Report {
    title: petition.title,
    as_of,
    threshold: petition.threshold,
    lower: bounds.lower,
    upper: bounds.upper,
    takes_sheets: petition.takes_sheets(),
    outcome: totals.outcome(bounds, petition.threshold, petition.takes_sheets()),
    lines: Map.of(
      Standing.all,
      kind => (Text(kind.name), Int(standings.count(standing => standing == kind))),
    ),
  }
}

fn close(caller: SignedIn<Text>, request: Request, id: Str) -> Response {
  database.write(request, caller, (state, tx) => {
    (petition, act) = access.to_change(state, tx, id, :close)
    closed = petition.closed(act.today) catch refusal { fail error.conflict(code: "{refusal}") }
    state.petitions.put(id, closed)
    http.empty(204)
  })
}

pub data Certified is Json {
  title: Text,
  outcome: Outcome,
  threshold: Int,
  valid_signatures: Int,
  unresolved_lines: Int,
  certified_by: Text,
  certified_at: Moment,
}

fn view(petition: Petition, issued: Certificate) -> Certified {
  Certified {
    title: petition.title,
    outcome: if issued.has_succeeded { :succeeded } else { :failed },
    threshold: petition.threshold,
    valid_signatures: issued.totals.lower,
    unresolved_lines: issued.totals.upper - issued.totals.lower,
    certified_by: issued.by,
    certified_at: issued.at,
  }
}

fn certify(caller: SignedIn<Text>, request: Request, id: Str) -> Response {
  database.write(request, caller, (state, tx) => {
    (petition, act) = access.to_change(state, tx, id, :certify)
    issued = certificate.issue(petition, sheets.stages(state, id), act) catch refusal {
      fail error.conflict(code: "{refusal}")
    }

    state.certificates.insert(id, issued)
    state.petitions.put(id, Petition { ..petition, phase: :closed })
    Created(view(petition, issued)).respond()
  })
}

// Each download holds a few megabytes for as long as its client takes.
const downloads = slots.Limit { name: "certificates", max_per_key: 8 }

fn show_certificate(caller: SignedIn<Text>, edit out: http.Stream, request: Request, id: Str) {
  sent = slots.try_run(downloads, caller.id, () => send_certificate(caller, edit out, request, id))
  if sent is none { fail error.new(429, code: "too_many_downloads") }
}

// Sends one JSON object, whose `exclusions` are read a page at a time. The reads agree with each
// other, since a certified petition never changes.
fn send_certificate(caller: SignedIn<Text>, edit out: http.Stream, request: Request, id: Str) {
  outline = database.read(request, state => certificate_reply(state, caller, id))
  out.send_with(http.json(200, ""), to => {
    to.add(json.encode(outline.result).trim_suffix("}"))
    to.add(`,"exclusions":[`)
    for at, places in outline.uncounted.chunks(line_views.page_size) {
      page = database.read(request, state => exclusions_reply(state, caller, id, places))
      if at > 0 { to.add(",") }
      to.add(page.map(item => json.encode(item)).join(","))
    }

    to.add("]}")
  })
}

pub data Outline { result: Certified, uncounted: List<Place> }

pub fn certificate_reply(state: State, caller: SignedIn<Text>, id: Str) -> Outline {
  claim if succeeds {
    state.certificates.row(id) is some(saved)
      and result.result.outcome == (if saved.has_succeeded { :succeeded } else { :failed })
      and result.result.valid_signatures == saved.totals.lower
      and result.result.unresolved_lines == saved.totals.upper - saved.totals.lower
      and result.uncounted == line_views.uncounted(state, id)
  }

  petition = access.to_read(state, caller, id).petition
  issued = error.found(state.certificates.get(id))
  Outline { result: view(petition, issued), uncounted: line_views.uncounted(state, id) }
}

pub fn exclusions_reply(
  state: State,
  caller: SignedIn<Text>,
  id: Str,
  places: [Place],
) -> List<Summary> {
  require places.size <= line_views.page_size
  claim if succeeds {
    state.certificates.row(id) is some(saved)
      and result == line_views.exclusions(state, id, places, saved.day)
  }

  claim if succeeds { result.size <= line_views.page_size }

  _ = access.to_read(state, caller, id)
  line_views.exclusions(state, id, places, error.found(state.certificates.get(id)).day)
}
