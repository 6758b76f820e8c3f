// Who is ill or away. Any relative may record that, and it never changes a confirmed party.
import format
import json { Json }
import server/http { Request, Response, SignedIn }
import server/verbs { Verbs }
import ../availability { Absence, AbsenceId, Note, longest_absence }
import ../booking
import ../diary
import ../engagements { EngagementId }
import ../records { PerformerId }
import ../refusals { refusal }
import ../state { database }

pub fn add_routes(edit router: http.Router<Text>) {
  router.read("GET /absences", list)
  router.write("PUT /absences/:id", put)
  router.write("DELETE /absences/:id", remove)
}

fn list(_: SignedIn<Text>, request: Request) -> Map<AbsenceId, Absence> {
  database.read(request, state => state.absences.all().to_map())
}

data Notice is Json { performer: PerformerId, starts: Moment, ends: Moment, note: Note? = none }

fn Notice.absence(self) -> Absence {
  if @ends <= @starts or @ends - @starts > longest_absence { fail refusal(:bad_absence) }
  Absence { performer: @performer, starts: @starts, ends: @ends, note: @note }
}

data SavedAbsence is Json { absence: format.Flat<Absence>, affects: List<EngagementId> }

fn put(caller: SignedIn<Text>, request: Request, id: AbsenceId, notice: Notice) -> Response {
  database.write(request, caller, (state, tx) => {
    absence = notice.absence()
    diary.record_absence(edit state, id, absence)
    booking.book_waiting(edit state, tx.now)
    http.json_of(200, SavedAbsence {
      absence: format.Flat(absence),
      affects: absence.affects(state, tx.now),
    })
  })
}

fn remove(caller: SignedIn<Text>, request: Request, id: AbsenceId) -> Response {
  database.write(request, caller, (state, tx) => {
    diary.remove_absence(edit state, id)
    booking.book_waiting(edit state, tx.now)
    http.empty(204)
  })
}
