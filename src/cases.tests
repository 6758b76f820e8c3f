// Helpers for the scenes about absences and cover. All times are on the scene's second day.
import json
import server/scenarios { Reply, TestClient }
import ./scenes { at }

fn ceremony(occasion: Str, place: Str, starts: Str, ends: Str, singers: Int) -> json.Writer {
  json.object()
    .put("occasion", occasion)
    .put("host", "A host")
    .put("place", place)
    .put("starts", at(starts))
    .put("ends", at(ends))
    .put("singers", singers)
    .put("musicians", 0)
}

// It's for the Keïta, who are patrons of rank 1.
pub fn naming(
  place: Str = "bamako",
  starts: Str = "10:00",
  ends: Str = "14:00",
  singers: Int = 0,
) -> json.Writer {
  ceremony("naming", place, starts, ends, singers).put("patron", "keita")
}

// It requires the Traoré lineage, and its host isn't a patron.
pub fn wedding(
  place: Str = "bamako",
  starts: Str = "10:00",
  ends: Str = "14:00",
  singers: Int = 0,
) -> json.Writer {
  ceremony("wedding", place, starts, ends, singers).put("lineages", ["traore"])
}

// A decision by hand, with each engagement's party as JSON.
pub fn send(elder: TestClient, parties: [(Text, Text)]) -> Reply {
  members = parties.map(((id, party)) => "{json.quote(id)}:{party}").join(",")
  elder.post("/decisions", "\{\"parties\":\{{members}}}")
}

pub fn reread(client: TestClient, id: Str) -> Reply { client.get("/engagements/{id}") }

pub fn proposals_for(client: TestClient, id: Str) -> Reply {
  client.get("/engagements/{id}/proposals")
}
