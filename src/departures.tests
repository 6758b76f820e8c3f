// Who has set out, and who can be home in time to join a party.
import server/scenarios { move_clock }
import ./helpers/family { record_family }
import ./helpers/replies { is_short }
import ./helpers/requests { decide, enter, invitation, move, proposals_for, reread }
import ./helpers/scenes { set_clock, with_server }
import ./helpers/setups {
  enter_patron_at_home, enter_two_in_kita, mamadou_alone, send_mamadou_to_kita,
}

with scenarios

test "until a ceremony ends, its people are booked by the direct road from it" {
  with_server(() => {
    elder = send_mamadou_to_kita()
    set_clock("11:00")
    next = enter(elder, invitation("kangaba", "15:30", "17:30"))
    expect next.text_at("lead") == "mamadou"

    // He keeps that place afterward.
    set_clock("13:00")
    expect enter(elder, invitation("bamako", "20:00", "22:00")).text_at("lead") == "mamadou"
    expect reread(elder, next.text_at("id")).text_at("lead") == "mamadou"
  })
}

test "once a ceremony has ended, its people are booked only if they can be home to leave" {
  // He can be home at 15:00.
  (place, starts, is_booked) = each(
    ("kangaba", "15:30", false),
    ("kangaba", "16:59", false),
    ("kangaba", "17:00", true),
    ("kita", "17:59", false),
    ("kita", "18:00", true),
  )

  with_server(() => {
    elder = send_mamadou_to_kita()
    set_clock("13:00")
    entered = enter(elder, invitation(place, starts, "20:00"))
    expect if is_booked { entered.text_at("lead") == "mamadou" } else { is_short(entered) }
  })
}

test "no proposal sends someone who is on the road home, but the elder may" {
  with_server(() => {
    elder = send_mamadou_to_kita()
    set_clock("13:00")
    id = enter(elder, invitation("kangaba", "15:30", "17:30")).text_at("id")
    expect proposals_for(elder, id).json_at("proposals") == "[]"
    expect decide(elder, [(id, mamadou_alone)]).text_at("0.lead") == "mamadou"
  })
}

test "no proposal counts on someone who stayed away between two ceremonies being at home" {
  with_server(() => {
    elder = record_family()
    _ = enter_two_in_kita(elder)
    move_clock(7h + 30m)
    patron = enter_patron_at_home(elder, 18).text_at("id")
    expect proposals_for(elder, patron).int_at("proposals.size") == 0
  })
}

test "no proposal takes from a party that is still on the road after a move" {
  starts = each("10:30", "13:00")
  with_server(() => {
    elder = record_family(["mamadou"])
    id = enter(elder, invitation("kita", "10:00", "12:00")).text_at("id")
    set_clock("08:00")
    expect move(elder, id, starts, "15:00").text_at("lead") == "mamadou"
    patron = enter(elder, invitation("bamako", "14:00", "16:00", patron: "keita")).text_at("id")
    expect proposals_for(elder, patron).json_at("proposals") == "[]"
  })
}
