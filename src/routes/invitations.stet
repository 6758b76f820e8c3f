// Entering, moving and withdrawing invitations, and reading what became of them.
import json { Json }
import time
import server/http { Created, Reply, Request, Response, SignedIn, Staff }
import server/verbs { Verbs }
import ../availability { Absences }
import ../booking
import ../diary
import ../engagements { Ceremony, EngagementId, Occasion, Seats, Signature }
import ../records { LineageId, Lineages, Name, PatronId, PerformerId }
import ../refusals { refusal }
import ../state { database, State }
import ../travel { PlaceId, Visit }
import ./views { EngagementView, StatusName }

pub fn add_routes(edit router: http.Router<Text>) {
  router.read("GET /engagements", list)
  router.read("GET /engagements/:id", show)
  router.write("POST /engagements", enter)
  router.write("POST /engagements/:id/move", move)
  router.write("POST /engagements/:id/withdraw", withdraw)
}

data Invitation is Json {
  occasion: Occasion,
  host: Name,
  patron: PatronId? = none,
  place: PlaceId,
  starts: Moment,
  ends: Moment,
  lineages: List<LineageId> = [],
  singers: Seats = 1,
  musicians: Seats = 1,
}

// The patron's lineages as they're recorded now, and then those that the invitation adds.
spec fn Invitation.needs(self, state: State) -> [LineageId] {
  if @patron is some(id) and state.patrons.row(id) is some(patron) {
    patron.lineages + @lineages
  } else {
    @lineages
  }
}

// These are the lineages that it needs and no others. The first stays first, since its reciter
// leads.
spec fn Invitation.is_met_by(self, state: State, lineages: [LineageId]) -> Bool {
  needed = @needs(state)
  lineages.first() == needed.first()
    and every lineage: LineageId { lineages.has(lineage) == needed.has(lineage) }
}

// An invitation can add to a patron's lineages, but can't leave one out.
fn Invitation.required_lineages(self, state: State) -> Lineages {
  claim if succeeds { @is_met_by(state, result) }

  // It isn't refused if its patron is recorded, and it comes to 1 to 12 lineages.
  claim if (@patron is not some(id) or state.patrons.row(id) is not none)
      and 1 <= @needs(state).size <= 12 {
    succeeds
  }

  var required = List<LineageId>()
  if @patron is some(id) {
    patron = state.patrons.get(id) else fail refusal(:unknown_patron, [id])
    required.extend(patron.lineages)
  }

  required.extend(@lineages)
  Lineages.of(Set.of(required).keys()) else fail refusal(:bad_lineage_count)
}

fn Invitation.ceremony(self, state: State) -> Ceremony {
  Ceremony {
    occasion: @occasion,
    host: @host,
    patron: @patron,
    visit: Visit(@place, @starts, @ends),
    lineages: @required_lineages(state),
    singers: @singers,
    musicians: @musicians,
  }
}

fn enter(caller: SignedIn<Text>, request: Request, invitation: Invitation) -> Response {
  // What's entered is what the relative asked for.
  claim before diary.enter(state, _, ceremony, _) {
    invitation.is_met_by(state, ceremony.lineages)
      and (ceremony.occasion, ceremony.host) == (invitation.occasion, invitation.host)
      and (ceremony.patron, ceremony.visit.place) == (invitation.patron, invitation.place)
      and (ceremony.visit.starts, ceremony.visit.ends) == (invitation.starts, invitation.ends)
      and (ceremony.singers, ceremony.musicians) == (invitation.singers, invitation.musicians)
  }

  database.write(request, caller, (state, tx) => {
    id = tx.new_id()
    diary.enter(edit state, id, invitation.ceremony(state), tx.now)
    booking.book_waiting(edit state, tx.now)
    Created(views.engagement(state, id, tx.now)).respond()
  })
}

data NewTimes is Json { starts: Moment, ends: Moment, anyway: Bool = false }

fn move(elder: Staff<Text>, request: Request, id: EngagementId, times: NewTimes) -> Response {
  claim before diary.move(_, which, starts, ends, _, anyway) {
    which == id and (starts, ends, anyway) == (times.starts, times.ends, times.anyway)
  }

  database.write(request, elder, (state, tx) => {
    diary.move(edit state, id, times.starts, times.ends, tx.now, times.anyway)
    booking.book_waiting(edit state, tx.now)
    http.json_of(200, views.engagement(state, id, tx.now))
  })
}

fn withdraw(caller: SignedIn<Text>, request: Request, id: EngagementId) -> Response {
  database.write(request, caller, (state, tx) => {
    diary.withdraw(edit state, id, Signature { by: tx.user_id, at: tx.now })
    booking.book_waiting(edit state, tx.now)
    http.json_of(200, views.engagement(state, id, tx.now))
  })
}

fn show(_: SignedIn<Text>, request: Request, id: EngagementId) -> EngagementView {
  now = Clock.now()
  database.read(request, state => views.engagement(state, id, now))
}

data Filter is http.Query {
  from: time.Date? = none,
  status: StatusName? = none,
  performer: PerformerId? = none,
  missing: Bool = false,
  cursor: Text = "",
}

fn Filter.admits(self, view: EngagementView) -> Bool {
  if @status is some(status) and status != view.status { return false }
  if @missing and view.missing is none | some([]) { return false }
  person = @performer else return true
  view.party is some(party) and party.people().has(person)
}

data Listing { engagements: List<EngagementView>, next: Text? }
Listing is Json { writes_null = true }

const page_size = 100

// Lists the ceremonies that aren't over, or weren't when the day `from` began, earliest first.
fn list(_: SignedIn<Text>, request: Request, filter: Filter) -> Listing {
  from = filter.from?.start_of_day() else Clock.now()
  database.read(request, state => {
    absences = Absences(state)
    rows = state.engagements.all_by(it => it.starts).after(from - travel.longest_visit)
    page = rows.page(filter.cursor, page_size, (id, engagement) => {
      view = EngagementView(state, absences, id, engagement)
      if view.ends > from and filter.admits(view) { some(view) } else { none }
    })

    Listing { engagements: page.items, next: page.next }
  })
}
