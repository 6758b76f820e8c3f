// Runs the built server with the largest family and the fullest diary that it allows, for what a
// simulation can't show: real sockets, files and limits on time.
import exec
import json { Json }
import settings
import web

data Session is Json { token: Text }

// Starts the server, and waits until it says that it's ready.
fn start() -> exec.Child {
  program = settings.program("PROGRAM") else panic("PROGRAM isn't set")
  options = exec.Start {
    output: :pipe,
    error: :inherit,
    overrides: exec.any_environment(),
    env: [
      exec.Variable { name: "ELDER_NAME", value: "elder" },
      exec.Variable { name: "ELDER_PASSWORD", value: "elder password" },
    ],
  }

  :started(server) = exec.start(program, options) else panic("the server didn't start")
  if Exec.stream(server, :output)?.next() is none { panic("the server didn't start") }
  server
}

fn put(api: web.Client, path: Url, body: Str) {
  _ = api.request(path, web.Request { method: "PUT", body: :bytes("application/json", body) })
}

fn lineages(first: Int, count: Int) -> List<Text> {
  List.filled_by(count, i => "lineage-{(first + i) % 1_000}")
}

fn record_family(api: web.Client) {
  for id in lineages(0, 1_000) { put(api, "/lineages/{id}", `{"family":"A family"}`) }
  for i in 0..200 {
    performer = json.object()
      .put("name", "A performer")
      .put("sings", i % 3 != 0)
      .put("plays", i % 3 != 1)
      .put("knows", lineages(i * 5, 500))
      .put("learning", lineages(i * 5 + 500, 500))
    put(api, "/performers/performer-{i}", performer.finish())
  }

  put(api, "/patrons/keita", `{"name":"A patron","rank":1,"lineages":["lineage-0"]}`)
  put(api, "/places/kita", `{"name":"Kita","minutes_from_home":180}`)
}

fn put_absence(api: web.Client, id: Str, performer: Str, starts: Moment) {
  absence = json.object()
    .put("performer", performer)
    .put("starts", starts)
    .put("ends", starts + 24h * 366)
    .put("note", "ï".repeat(120))
  put(api, "/absences/{id}", absence.finish())
}

// This leaves room for one more. It's quicker while the performers have only names.
fn record_absences(api: web.Client, starts: Moment) {
  for i in 0..200 {
    put(api, "/performers/performer-{i}", `{"name":"A performer"}`)
  }

  for i in 0..4_999 {
    put_absence(api, "absence-{i}", "performer-{i % 200}", starts)
  }
}

fn invitation(number: Int, starts: Moment) -> json.Writer {
  json.object()
    .put("occasion", "wedding")
    .put("host", "A host")
    .put("place", "kita")
    .put("starts", starts)
    .put("ends", starts + 1h)
    .put("lineages", lineages(number * 11, 11))
    .put("singers", 20)
    .put("musicians", 20)
}

data Engagement is Json { id: Text, status: Text, lead: Text? = none, missing: List<Text> = [] }
data Proposal is Json { decision: json.RawJson }
data Proposals is Json { proposals: List<Proposal> }

fn main() {
  url = settings.url("URL") else panic("URL isn't set")
  var api = web.Client { site: web.site(url) }, server = start()
  token = api.post_json<Session>("/login", `{"name":"elder","password":"elder password"}`).token
  api.auth = web.bearer_from_secret(copy token, url)
  first = Clock.now() + 48h
  record_absences(api, first + 200h)
  record_family(api)

  // Five are asked for in each hour, and the family can serve four.
  for i in 0..499 {
    _ = api.post_json<Engagement>("/engagements", invitation(i, first + 1h * (i / 5)).finish())
  }

  patron = api.post_json<Engagement>(
    "/engagements",
    invitation(499, first).put("patron", "keita").finish(),
  )
  if patron.status != "waiting" { panic("the patron's ceremony should clash") }

  // This checks every party again.
  put(api, "/places/kita", `{"name":"Kita","minutes_from_home":200}`)

  offered = api.get_json<Proposals>("/engagements/{patron.id}/proposals").proposals
  chosen = offered.last() else panic("nothing was proposed")
  _ = api.post_json<List<Engagement>>("/decisions", json.encode(chosen.decision))

  _ = exec.stop(server, :kill, 0s)
  server = start()
  booked = api.get_json<Engagement>("/engagements/{patron.id}")
  if booked.status != "confirmed" { panic("the elder's decision is lost") }

  lead = booked.lead else panic("a confirmed party has a lead")
  put_absence(api, "fever", lead, first)
  if api.get_json<Engagement>("/engagements/{patron.id}").missing != [lead] {
    panic("the lead should be missing")
  }

  cover = api.get_json<Proposals>("/engagements/{patron.id}/proposals").proposals
  approved = cover.first() else panic("no cover was proposed")
  _ = api.post_json<List<Engagement>>("/decisions", json.encode(approved.decision))
  if not api.get_json<Engagement>("/engagements/{patron.id}").missing.is_empty() {
    panic("the cover left someone missing")
  }

  // This frees a whole party for those that wait, and lasts as long as a ceremony may.
  times = json.object().put("starts", first + 9_000h).put("ends", first + 9_336h)
  moved = api.post_json<Engagement>("/engagements/{patron.id}/move", times.finish())
  if moved.status != "confirmed" { panic("a moved engagement stays confirmed") }

  if exec.stop(server, :term, 10s) is not :exited(0) { panic("the server didn't stop cleanly") }
}
