// Helpers for the scenes about absences and cover. All times are on the scene's second day.
import json
import server/scenarios { Reply, TestClient }

// A decision by hand, with each engagement's party as JSON.
pub fn send(elder: TestClient, parties: [(Text, Text)]) -> Reply {
  members = parties.map(((id, party)) => "{json.quote(id)}:{party}").join(",")
  elder.post("/decisions", "\{\"parties\":\{{members}}}")
}

pub fn reread(client: TestClient, id: Str) -> Reply { client.get("/engagements/{id}") }

pub fn proposals_for(client: TestClient, id: Str) -> Reply {
  client.get("/engagements/{id}/proposals")
}
