// Where ceremonies are held, and whether one person can be at two of them.
import json { Json }
import server/store
import ./records { Id, Name }
import ./refusals { refusal }
import ./soundness { leaves_time }

pub type PlaceId = Id

pub type Minutes = Int where 0 <= it <= 4_320, "must be 0 to 4320, which is three days"

pub const longest_leg: Duration = 72h

// Two of the longest legs, by way of home.
pub const longest_journey: Duration = 144h
pub const longest_visit: Duration = 336h

pub data Place { name: Name, minutes_from_home: Minutes }
pub Place is Json

pub data Visit { place: PlaceId, starts: Moment, ends: Moment }
  where starts < ends and ends - starts <= longest_visit

pub fn Visit.new(place: PlaceId, starts: Moment, ends: Moment) -> Visit {
  if ends <= starts or ends - starts > longest_visit { fail refusal(:bad_length) }
  Visit { place, starts, ends }
}

pub type Atlas {
  pub places: store.Table<PlaceId, Place> = store.Table(max_rows: 5_000),
  pub roads: store.Table<(PlaceId, PlaceId), Minutes> = store.Table(max_rows: 20_000),
}

pub Atlas is store.Tables

// A road takes as long in either direction, so it's stored once.
pub fn road_key(a: PlaceId, b: PlaceId) -> (PlaceId, PlaceId) {
  if a < b { (a, b) } else { (b, a) }
}

pub fn Atlas.time_from_home(self, id: PlaceId) -> Duration {
  place = @places.get(id) else panic("a visit's place is recorded, and never removed")
  1m * place.minutes_from_home
}

// Without a recorded road, the way between two places is through home.
pub fn Atlas.time_between(self, a: PlaceId, b: PlaceId) -> Duration {
  if a == b { return 0s }
  if @roads.get(road_key(a, b)) is some(minutes) { return 1m * minutes }
  @time_from_home(a) + @time_from_home(b)
}

// The last moment at which a party can leave home.
pub fn Atlas.departure(self, visit: Visit) -> Moment { visit.starts - @time_from_home(visit.place) }

// Returns true if one person can't be at the whole of both.
pub fn Atlas.clash(self, a: Visit, b: Visit) -> Bool {
  claim result == not (leaves_time(self, a, b) or leaves_time(self, b, a))

  gap = max(b.starts - a.ends, a.starts - b.ends)
  gap < 0s or (gap < longest_journey and gap < @time_between(a.place, b.place))
}
