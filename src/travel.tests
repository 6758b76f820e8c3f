fn mali() -> Atlas {
  var atlas = Atlas {}
  atlas.places.put("kita", Place { name: "Kita", minutes_from_home: 180 })
  atlas.places.put("kayes", Place { name: "Kayes", minutes_from_home: 600 })
  atlas.places.put("segou", Place { name: "Ségou", minutes_from_home: 240 })
  atlas.roads.put(road_key("kita", "kayes"), 420)
  atlas
}

fn hour_at(place: PlaceId, starts: Duration) -> Visit {
  Visit { place, starts: Moment.epoch() + starts, ends: Moment.epoch() + starts + 1h }
}

test "two visits clash unless the gap between them covers the journey" {
  (a, b, journey) = each(
    ("kita", "kita", 0s),
    ("kita", "kayes", 7h),
    ("kayes", "kita", 7h),
    ("kita", "segou", 7h),
    ("segou", "kayes", 14h),
  )

  (first, in_time, late) = (hour_at(a, 0s), hour_at(b, 1h + journey), hour_at(b, 59m + journey))
  expect not mali().clash(first, in_time) and not mali().clash(in_time, first)
  expect mali().clash(first, late) and mali().clash(late, first)
}

test "a party leaves home in time to arrive" {
  expect mali().departure(hour_at("kita", 10h)) == Moment.epoch() + 7h
}
