import server/scenarios { day, kill, move_clock, start }
import ./helpers/family { record_family, record_performer }
import ./helpers/replies { first_proposal, is_refused }
import ./helpers/requests { absence, decide, enter, invitation, move, proposals_for, reread }
import ./helpers/scenes { new_relative, set_clock, sunday, with_server }
import ./helpers/setups {
  enter_clash, enter_patron_at_home, enter_two_in_kita, mamadou_alone, send_mamadou_to_kita,
}

with scenarios

test "a proposal is out of date once the records change, or a party should have left" {
  with_server(() => {
    elder = record_family()
    (_, patron) = enter_clash(elder)
    stale = first_proposal(elder, patron)
    record_performer(elder, "tata", `{"name":"Tata","knows":["keita"]}`)
    expect elder.post("/decisions", stale).text_at("error") == "out_of_date"

    // With a second reciter the family can divide, though it has only one musician.
    expect proposals_for(elder, patron).int_at("proposals.0.effects.1.short.musicians") == 1
    fresh = first_proposal(elder, patron)
    move_clock(day * 5)
    expect elder.post("/decisions", fresh).text_at("error") == "out_of_date"
    expect proposals_for(elder, patron).text_at("error") == "too_late"
  })
}

test "a proposal can be approved until its first party has to leave, and no later" {
  is_late = each(false, true)
  with_server(() => {
    elder = record_family()
    (_, patron) = enter_clash(elder)
    decision = first_proposal(elder, patron)

    // The patron's party leaves at 07:00 on the 6th, three hours before the other.
    move_clock(day * 4 + 22h - if is_late { 0s } else { 1m })
    expect elder.post("/decisions", decision).status() == if is_late { 409 } else { 200 }
  })
}

test "any change makes a proposal out of date, so one made at an old rank gives nothing up" {
  with_server(() => {
    elder = record_family()
    (stranger, patron) = enter_clash(elder)
    changes = [
      ("/patrons/keita", `{"name":"The Keïta","rank":2,"lineages":["keita"]}`),
      ("/lineages/sissoko", `{"family":"Sissoko"}`),
      ("/places/kita", `{"name":"Kita","minutes_from_home":170}`),
      ("/roads/bamako/kita", `{"minutes":160}`),
    ]

    for (path, body) in changes {
      stale = first_proposal(elder, patron)
      expect elder.put(path, body).status() == 200
      expect elder.post("/decisions", stale).text_at("error") == "out_of_date"
    }

    before_entry = first_proposal(elder, patron)
    expect enter(elder, invitation("kita", date: 9, patron: "keita", singers: 1, musicians: 1))
        .status()
      == 201
    expect elder.post("/decisions", before_entry).text_at("error") == "out_of_date"
    expect reread(elder, stranger).text_at("status") == "confirmed"

    // None of these changes the records or the diary.
    fresh = first_proposal(elder, patron)
    expect elder.put(changes[0].0, changes[0].1).status() == 200
    _ = new_relative(elder, "awa")
    kill()
    start([])
    expect elder.post("/decisions", fresh).status() == 200
  })
}

test "each change to an absence puts proposals out of date" {
  with_server(() => {
    elder = record_family(["mamadou"])
    id = enter(elder, invitation("bamako", "10:00", "12:00", singers: 1)).text_at("id")
    for until in [some("02:00"), some("03:00"), none] {
      stale = first_proposal(elder, id)
      if until is some(ends) {
        expect elder.put("/absences/a", absence("mamadou", "01:00", ends).finish()).status() == 200
      } else {
        expect elder.delete("/absences/a").status() == 204
      }

      expect elder.post("/decisions", stale).text_at("error") == "out_of_date"
    }
  })
}

test "a move puts proposals out of date, unless it leaves the times as they were" {
  (which, to) = (each(0, 1), each(14, 15))
  with_server(() => {
    elder = record_family(["mamadou"])
    ids = [
      enter(elder, invitation(date: sunday)),
      enter(elder, invitation(date: sunday, patron: "keita")),
    ].map(entered => entered.text_at("id"))
    decision = first_proposal(elder, ids[1])
    expect move(elder, ids[which], "10:00", "{to}:00", date: sunday).status() == 200

    reply = elder.post("/decisions", decision)
    expect if to == 14 { reply.status() == 200 } else { is_refused(reply, 409, "out_of_date") }
  })
}

test "a proposal has to be approved before someone stays away for a ceremony that it gives up" {
  with_server(() => {
    elder = record_family()
    _ = enter_two_in_kita(elder)
    offered = proposals_for(elder, enter_patron_at_home(elder, 18).text_at("id"))
    expect offered.text_at("proposals.0.decide_by") == "2027-03-01T15:00:00.000Z"

    move_clock(7h + 30m)
    expect elder.post("/decisions", offered.json_at("proposals.0.decision")).status() == 409
  })
}

test "a proposal that relies on the direct road has to be approved by the first ceremony's end" {
  (approved_at, is_in_time) = each(("12:00", true), ("12:01", false))
  with_server(() => {
    elder = send_mamadou_to_kita()
    set_clock("11:00")
    id = enter(elder, invitation("kangaba", "15:30", "17:30", singers: 1)).text_at("id")
    offered = proposals_for(elder, id)
    expect offered.json_at("proposals.0.effects.0.joining") == `["mamadou"]`
    expect offered.text_at("proposals.0.decide_by") == "2027-03-02T12:00:00.000Z"

    set_clock(approved_at)
    reply = elder.post("/decisions", offered.json_at("proposals.0.decision"))
    expect reply.status() == if is_in_time { 200 } else { 409 }
    expect is_in_time or reply.text_at("error") == "out_of_date"
  })
}

test "a decision by hand is held to a proposal's limits on time only if it has a revision" {
  with_server(() => {
    elder = record_family(["mamadou"])
    set_clock("08:00")
    late = enter(elder, invitation("kita", "10:00", "12:00"))
    expect late.text_at("obstacle.reason") == "too_late"
    other = enter(elder, invitation(date: sunday, singers: 1)).text_at("id")
    revision = proposals_for(elder, other).int_at("proposals.0.decision.revision")

    parties: List<(Text, Text)> = [(late.text_at("id"), mamadou_alone)]
    expect is_refused(decide(elder, parties, revision: revision), 409, "out_of_date")
    expect decide(elder, parties).text_at("0.status") == "confirmed"
  })
}
