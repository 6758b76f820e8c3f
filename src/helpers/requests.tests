// The requests that a scene sends about engagements and absences, and their JSON.
import json
import server/scenarios { Reply, TestClient }
import ./scenes { at }

// The JSON for a patron's naming, or else for a wedding. A wedding requires the Keïta lineage
// unless it's given others.
pub fn invitation(
  place: Str = "bamako",
  starts: Str = "10:00",
  ends: Str = "14:00",
  date: Int = 2,
  patron: Text? = none,
  lineages: List<Text>? = none,
  singers: Int = 0,
  musicians: Int = 0,
) -> Text {
  var body = json.object()
    .put("occasion", if patron is none { "wedding" } else { "naming" })
    .put("host", "A host")
    .put("place", place)
    .put("starts", at(starts, date))
    .put("ends", at(ends, date))
    .put("singers", singers)
    .put("musicians", musicians)
  if patron is some(id) { body = body.put("patron", id) }
  if patron is none or lineages is not none { body = body.put("lineages", lineages else ["keita"]) }
  body.finish()
}

pub fn enter(client: TestClient, body: Str) -> Reply { client.post("/engagements", body) }

pub fn reread(client: TestClient, id: Str) -> Reply { client.get("/engagements/{id}") }

pub fn proposals_for(client: TestClient, id: Str) -> Reply {
  client.get("/engagements/{id}/proposals")
}

pub fn withdraw(client: TestClient, id: Str) -> Reply {
  client.post("/engagements/{id}/withdraw", "")
}

pub fn move(
  client: TestClient,
  id: Str,
  starts: Str = "10:00",
  ends: Str = "14:00",
  date: Int = 2,
  anyway: Bool? = none,
) -> Reply {
  var body = json.object().put("starts", at(starts, date)).put("ends", at(ends, date))
  if anyway is some(given) { body = body.put("anyway", given) }
  client.post("/engagements/{id}/move", body.finish())
}

// A decision by hand, with each engagement's party as JSON.
pub fn decide(
  client: TestClient,
  parties: [(Text, Text)] = [],
  give_up: [Text] = [],
  revision: Int? = none,
) -> Reply {
  var body = json.object(), by_id = json.object()
  for (id, party) in parties { by_id = by_id.raw(id, party) }
  if not parties.is_empty() { body = body.object("parties", by_id) }
  if not give_up.is_empty() { body = body.texts("give_up", give_up) }
  if revision is some(given) { body = body.put("revision", given) }
  client.post("/decisions", body.finish())
}

// Begins the JSON for an absence on the second day.
pub fn absence(performer: Str, starts: Str = "00:00", ends: Str = "23:59") -> json.Writer {
  json.object().put("performer", performer).put("starts", at(starts)).put("ends", at(ends))
}

// The absence lasts all day, and has the same id as the person.
pub fn record_absent(client: TestClient, person: Str) -> Reply {
  reply = client.put("/absences/{person}", absence(person).finish())
  expect reply.status() == 200
  reply
}
