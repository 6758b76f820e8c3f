// The elder's records. Any relative may read them.
import error
import server/http { Request, Response, SignedIn, Staff }
import server/verbs { Verbs }
import ../availability { Absences }
import ../booking
import ../diary
import ../records { Lineage, LineageId, Patron, PatronId, Performer, PerformerId }
import ../state { database }

pub fn add_routes(edit router: http.Router<Text>) {
  router.read("GET /lineages", list_lineages)
  router.read("GET /performers", list_performers)
  router.read("GET /performers/:id/attendance", show_attendance)
  router.read("GET /patrons", list_patrons)

  // allow(mass-assignment): the elder sets every field.
  router.write("PUT /lineages/:id", put_lineage)

  // allow(mass-assignment): the elder sets every field.
  router.write("PUT /performers/:id", put_performer)

  // allow(mass-assignment): the elder sets every field.
  router.write("PUT /patrons/:id", put_patron)
}

fn list_lineages(_: SignedIn<Text>, request: Request) -> Map<LineageId, Lineage> {
  database.read(request, state => state.lineages.all().to_map())
}

fn put_lineage(elder: Staff<Text>, request: Request, id: LineageId, lineage: Lineage) -> Response {
  database.write(request, elder, (state, _) => {
    state.lineages.put(id, lineage)
    http.json_of(200, lineage)
  })
}

fn list_performers(_: SignedIn<Text>, request: Request) -> Map<PerformerId, Performer> {
  database.read(request, state => state.performers.all().to_map())
}

// How often someone has heard each lineage from the learner's place. It's only for the elder to
// weigh.
fn show_attendance(_: SignedIn<Text>, request: Request, id: PerformerId) -> Map<LineageId, Int> {
  now = Clock.now()
  database.read(request, state => {
    if not state.performers.has(id) { fail error.not_found() }

    absences = Absences(state)
    var heard = Map<LineageId, Int>()
    for row in state.engagements.all_with_key(it => it.learner, id) {
      ceremony = row.value().ceremony
      if ceremony.visit.ends > now or absences.absent_for(state, ceremony.visit).has(id) {
        continue
      }

      for lineage in ceremony.lineages { heard.increment(lineage) }
    }

    heard
  })
}

fn put_performer(
  elder: Staff<Text>,
  request: Request,
  id: PerformerId,
  performer: Performer,
) -> Response {
  claim before diary.record_performer(_, whose, record, _) {
    whose == id and identical(record, performer)
  }

  database.write(request, elder, (state, tx) => {
    diary.record_performer(edit state, id, performer, tx.now)
    booking.book_waiting(edit state, tx.now)
    http.json_of(200, performer)
  })
}

fn list_patrons(_: SignedIn<Text>, request: Request) -> Map<PatronId, Patron> {
  database.read(request, state => state.patrons.all().to_map())
}

fn put_patron(elder: Staff<Text>, request: Request, id: PatronId, patron: Patron) -> Response {
  database.write(request, elder, (state, tx) => {
    diary.record_patron(edit state, id, patron)
    booking.book_waiting(edit state, tx.now)
    http.json_of(200, patron)
  })
}
