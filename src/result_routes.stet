// The routes that bring a petition to its result.
import error
import format
import json { Json }
import time { Date }
import server/http { Created, Reply, Request, Response, SignedIn }
import server/verbs { Verbs }
import ./access
import ./calendar
import ./certificate { Certificate }
import ./line { Standing }
import ./line_views { Summary }
import ./petition { Petition }
import ./sheets
import ./state { database, State }
import ./totals { Outcome }
import ./validity

pub fn add_routes(edit router: http.Router<Text>) {
  router.read("GET /petitions/:id/totals", show_totals)
  router.write("POST /petitions/:id/close", close)
  router.write("POST /petitions/:id/certificate", certify)
  router.read("GET /petitions/:id/certificate", show_certificate)
}

pub data Report is Json {
  title: Text,
  as_of: Date,
  threshold: Int,
  lower: Int,
  upper: Int,
  takes_sheets: Bool,
  outcome: Outcome,
  lines: Map<Text, Int>,  // How many have each standing.
}

fn show_totals(caller: SignedIn<Text>, request: Request, id: Str) -> Report {
  today = calendar.day_of(Clock.now())
  database.read(request, state => totals_reply(state, caller, id, today))
}

pub fn totals_reply(state: State, caller: SignedIn<Text>, id: Str, today: Date) -> Report {
  // The totals are those of all of the petition's saved lines, and they decide the outcome.
  spec stages = validity.stages_of(state, id)
  claim if succeeds {
    result.as_of == (state.certificates.row(id)?.day else today)
      and result.lower == stages.count(stage => stage is :counted(_))
      and result.upper
        == stages.count(stage => not certificate.is_out_for_good(stage, result.as_of))
  }

  claim if succeeds {
    state.petitions.row(id) is some(terms)
      and (result.outcome == :succeeded) == (result.lower >= terms.threshold)
      and (result.outcome == :failed) == (result.upper < terms.threshold and terms.phase == :closed)
  }

  petition = access.to_read(state, caller, id).petition
  as_of = state.day_for(id, today)
  standings = sheets.stages(state, id).map(stage => stage.standing(as_of))
  bounds = totals.totals(standings)
  Report {
    title: petition.title,
    as_of,
    threshold: petition.threshold,
    lower: bounds.lower,
    upper: bounds.upper,
    takes_sheets: petition.takes_sheets(),
    outcome: totals.outcome(bounds, petition.threshold, petition.takes_sheets()),
    lines: Map.of(
      Standing.all,
      kind => (Text(kind.name), Int(standings.count(standing => standing == kind))),
    ),
  }
}

fn close(caller: SignedIn<Text>, request: Request, id: Str) -> Response {
  database.write(request, caller, (state, tx) => {
    (petition, act) = access.to_change(state, tx, id, :close)
    closed = petition.closed(act.today) catch refusal { fail error.conflict(code: "{refusal}") }
    state.petitions.put(id, closed)
    http.empty(204)
  })
}

pub data Certified is Json {
  title: Text,
  outcome: Outcome,
  threshold: Int,
  valid_signatures: Int,
  unresolved_lines: Int,
  certified_by: Text,
  certified_at: Moment,
}

fn view(petition: Petition, issued: Certificate) -> Certified {
  Certified {
    title: petition.title,
    outcome: if issued.has_succeeded { :succeeded } else { :failed },
    threshold: petition.threshold,
    valid_signatures: issued.totals.lower,
    unresolved_lines: issued.totals.upper - issued.totals.lower,
    certified_by: issued.by,
    certified_at: issued.at,
  }
}

fn certify(caller: SignedIn<Text>, request: Request, id: Str) -> Response {
  database.write(request, caller, (state, tx) => {
    (petition, act) = access.to_change(state, tx, id, :certify)
    issued = certificate.issue(petition, sheets.stages(state, id), act) catch refusal {
      fail error.conflict(code: "{refusal}")
    }

    state.certificates.insert(id, issued)
    state.petitions.put(id, Petition { ..petition, phase: :closed })
    Created(view(petition, issued)).respond()
  })
}

pub data WholeCertificate is Json { result: format.Flat<Certified>, exclusions: List<Summary> }

fn show_certificate(caller: SignedIn<Text>, request: Request, id: Str) -> WholeCertificate {
  database.read(request, state => certificate_reply(state, caller, id))
}

pub fn certificate_reply(state: State, caller: SignedIn<Text>, id: Str) -> WholeCertificate {
  claim if succeeds {
    state.certificates.row(id) is some(saved)
      and result.result.value.outcome == (if saved.has_succeeded { :succeeded } else { :failed })
      and result.result.value.valid_signatures == saved.totals.lower
      and result.result.value.unresolved_lines == saved.totals.upper - saved.totals.lower
      and result.exclusions == line_views.exclusions(state, id, saved.day)
  }

  claim if succeeds { result.exclusions.size <= line_views.page_size }

  petition = access.to_read(state, caller, id).petition
  issued = error.found(state.certificates.get(id))
  exclusions = line_views.exclusions(state, id, issued.day)
  WholeCertificate { result: format.Flat { value: view(petition, issued) }, exclusions }
}
