// Builds a State, for the tests that work on one directly and run no server.
import ../booking
import ../diary
import ../engagements { Ceremony, Party, Seats, Signature }
import ../records { Lineage, LineageId, Patron, PatronId, Performer, PerformerId }
import ../state { State }
import ../travel { Place, Visit }

pub const today = Moment.epoch()
pub const by_elder = Signature { by: "elder", at: today }

// Has the lineages "keita" and "traore", and the patrons "first" and "second".
pub fn new_family() -> State {
  var state = State {}
  for id in ["keita", "traore"] { state.lineages.put(id, Lineage { family: "A family" }) }
  state.patrons.put("first", Patron { name: "First", rank: 1, lineages: ["keita"] })
  state.patrons.put("second", Patron { name: "Second", rank: 2, lineages: ["keita"] })
  state.atlas.places.put("home", Place { name: "Home", minutes_from_home: 0 })
  state
}

pub fn add_performer(
  edit state: State,
  id: PerformerId,
  knows: [LineageId] = [],
  sings: Bool = false,
) {
  state.performers.put(id, Performer { name: "A performer", sings, knows: Set.of(knows) })
}

// A two-hour ceremony at home.
pub fn naming(
  lineage: LineageId,
  patron: PatronId? = none,
  singers: Seats = 0,
  hour: Int = 10,
) -> Ceremony {
  visit = Visit { place: "home", starts: today + 1h * hour, ends: today + 1h * (hour + 2) }
  Ceremony {
    occasion: :naming,
    host: "A host",
    patron,
    visit,
    lineages: [lineage],
    singers,
    musicians: 0,
  }
}

// Enters the ceremony, and books whatever can be.
pub fn invite(edit state: State, id: Str, ceremony: Ceremony, now: Moment = today) {
  diary.enter(edit state, id, ceremony, now)
  booking.book_waiting(edit state, now)
}

pub fn reciting(
  lineage: LineageId,
  reciter: PerformerId,
  take singers: List<PerformerId> = [],
) -> Party {
  Party { reciters: Map.of_pairs([(lineage, reciter)]), singers }
}
