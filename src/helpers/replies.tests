// What a scene looks for in the server's replies.
import server/scenarios { Reply, TestClient }
import ./requests { proposals_for }

pub fn is_refused(reply: Reply, status: Int, code: Str) -> Bool {
  reply.status() == status and reply.text_at("error") == code
}

pub fn is_short(shown: Reply) -> Bool {
  shown.text_at("status") == "waiting" and shown.text_at("obstacle.reason") == "short_of_people"
}

pub fn is_behind(shown: Reply, first: Str) -> Bool {
  shown.text_at("status") == "waiting"
    and shown.text_at("obstacle.reason") == "behind_patron"
    and shown.text_at("obstacle.engagement") == first
}

// Returns the only proposal, as the JSON at that path within it.
pub fn only_proposal(client: TestClient, id: Str, path: Str) -> Text {
  offered = proposals_for(client, id)
  expect offered.int_at("proposals.size") == 1 and offered.json_at("was_cut_short") == "false"
  offered.json_at("proposals.0.{path}")
}

// Returns its decision, as JSON.
pub fn first_proposal(client: TestClient, id: Str) -> Text {
  proposals_for(client, id).json_at("proposals.0.decision")
}
