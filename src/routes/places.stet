// Places and travel times. Any relative may record them, since an invitation to a new village can't
// wait for the elder. But only the elder may alter whether a confirmed party has set out.
import json { Json }
import server/http { Request, Response, SignedIn }
import server/verbs { Verbs }
import ../booking
import ../diary
import ../engagements { EngagementId }
import ../refusals { refusal }
import ../state { database, elder_role }
import ../travel { Minutes, Place, PlaceId }

pub fn add_routes(edit router: http.Router<Text>) {
  router.read("GET /places", list_places)
  router.read("GET /roads", list_roads)
  router.write("PUT /roads/:from/:to", put_road)

  // allow(mass-assignment): a relative sets every field.
  router.write("PUT /places/:id", put_place)
}

fn list_places(_: SignedIn<Text>, request: Request) -> Map<PlaceId, Place> {
  database.read(request, state => state.atlas.places.all().to_map())
}

data SavedPlace is Json { name: Text, minutes_from_home: Minutes, affects: List<EngagementId> }

fn put_place(caller: SignedIn<Text>, request: Request, id: PlaceId, place: Place) -> Response {
  database.write(request, caller, (state, tx) => {
    affects = diary.record_place(edit state, id, place, tx.now)
    if tx.role < elder_role and not affects.is_empty() { fail refusal(:changes_departure, affects) }
    booking.book_waiting(edit state, tx.now)
    http.json_of(200, SavedPlace {
      name: place.name,
      minutes_from_home: place.minutes_from_home,
      affects,
    })
  })
}

data Road is Json { from: PlaceId, to: PlaceId, minutes: Minutes }

fn list_roads(_: SignedIn<Text>, request: Request) -> List<Road> {
  database.read(request, state => {
    state.atlas.roads.all().to_list().map((((from, to), minutes)) => Road { from, to, minutes })
  })
}

data RoadTime is Json { minutes: Minutes }

fn put_road(
  caller: SignedIn<Text>,
  request: Request,
  from: PlaceId,
  to: PlaceId,
  time: RoadTime,
) -> Response {
  database.write(request, caller, (state, tx) => {
    diary.record_road(edit state, from, to, time.minutes, tx.now)
    booking.book_waiting(edit state, tx.now)
    http.json_of(200, Road { from, to, minutes: time.minutes })
  })
}
