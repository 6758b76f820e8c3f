// The elder's records. Any relative may read them.
import server/http { Request, Response, SignedIn, Staff }
import server/verbs { Verbs }
import ../records { Lineage, LineageId }
import ../state { database }

pub fn add_routes(edit router: http.Router<Text>) {
  router.read("GET /lineages", list_lineages)

  // allow(mass-assignment): the elder sets every field.
  router.write("PUT /lineages/:id", put_lineage)
}

fn list_lineages(_: SignedIn<Text>, request: Request) -> Map<LineageId, Lineage> {
  database.read(request, state => state.lineages.all().to_map())
}

fn put_lineage(elder: Staff<Text>, request: Request, id: LineageId, lineage: Lineage) -> Response {
  database.write(request, elder, (state, _) => {
    state.lineages.put(id, lineage)
    http.json_of(200, lineage)
  })
}
