# A griot family's engagements

An HTTP service that books one family of praise singers and historians for ceremonies. The elder records lineages, performers and patrons. A relative enters an invitation, and the service confirms it with a party, allowing for travel and a learner's place. If the people it needs are booked elsewhere, the invitation waits, and the service proposes ways to divide the family for the elder to choose from. If someone in a confirmed party is ill or away, it proposes cover in the same way. If a host changes the day or the hour, the elder moves the ceremony. NOTES.md has the finer rules.

## Running it

    stet build
    ELDER_NAME=elder ELDER_PASSWORD='a long password' tmp/main

It listens on 127.0.0.1:8080 and saves to data/. `HOST`, `PORT` and `DATA` change those. The elder's account is made at the first start.

## A first clash

This uses curl, and Python to pick fields out of the replies.

```sh
field() { python3 -c "import json, sys; print(json.dumps(json.load(sys.stdin)$1).strip('\"'))"; }
token=$(curl -s 127.0.0.1:8080/login --json '{"name":"elder","password":"a long password"}' | field "['token']")
call() { curl -s -w '\n' -X "$1" "127.0.0.1:8080$2" -H "Authorization: Bearer $token" --json "${3:-}"; }

call PUT /lineages/keita '{"family":"Keïta","branch":"Kangaba"}'
call PUT /lineages/traore '{"family":"Traoré"}'
call PUT /performers/mamadou '{"name":"Mamadou","plays":true,"knows":["keita","traore"]}'
call PUT /performers/ami '{"name":"Ami","sings":true}'
call PUT /patrons/keita '{"name":"The Keïta of Kangaba","rank":1,"lineages":["keita"]}'
call PUT /places/bamako '{"name":"Bamako","minutes_from_home":0}'
call PUT /places/kangaba '{"name":"Kangaba","minutes_from_home":120}'

# Mamadou and Ami are booked for a wedding. Later the elder records two more performers.
call POST /engagements '{"occasion":"wedding","host":"Oumar Traoré","lineages":["traore"],
  "place":"bamako","starts":"2035-03-04T09:00:00Z","ends":"2035-03-04T14:00:00Z"}'
call PUT /performers/kandia '{"name":"Kandia","sings":true,"knows":["traore"]}'
call PUT /performers/balla '{"name":"Balla","plays":true}'

# The patron's ceremony waits, since only Mamadou knows their lineage and he can't get there in time.
id=$(call POST /engagements '{"occasion":"naming","host":"Modibo Keïta","patron":"keita",
  "place":"kangaba","starts":"2035-03-04T15:00:00Z","ends":"2035-03-04T18:00:00Z"}' | field "['id']")
call GET /engagements/$id/proposals

# The elder approves the first proposal, in which Kandia recites at the wedding instead.
call POST /decisions "$(call GET /engagements/$id/proposals | field "['proposals'][0]['decision']")"
```

## Routes

Bodies are JSON. Every route but `/login` and `/healthz` needs a bearer token.

| Route | Who | Body or query |
|-|-|-|
| `POST /login` | anyone | `name`, `password` |
| `POST /logout`, `POST /password` | a relative | nothing; `old_password`, `password` |
| `POST /relatives` | the elder | `name`, `password` |
| `GET /relatives`, `DELETE /relatives/:id` | the elder | |
| `PUT /lineages/:id` | the elder | `family`, `branch`? |
| `PUT /performers/:id` | the elder | `name`, `sings`?, `plays`?, `knows`?, `learning`? |
| `PUT /patrons/:id` | the elder | `name`, `rank` (1 comes first), `lineages` |
| `PUT /places/:id` | a relative | `name`, `minutes_from_home` |
| `PUT /roads/:from/:to` | a relative | `minutes` |
| `PUT /absences/:id` | a relative | `performer`, `starts`, `ends`, `note`? |
| `DELETE /absences/:id` | a relative | |
| `GET /lineages`, `/performers`, `/patrons`, `/places`, `/roads`, `/absences` | a relative | |
| `GET /performers/:id/attendance` | a relative | |
| `POST /engagements` | a relative | `occasion` (`wedding`, `naming` or `other`), `host`, `patron`?, `place`, `starts`, `ends`, `lineages`?, `singers`?, `musicians`? |
| `GET /engagements` | a relative | `from`? (a date), `status`?, `performer`?, `missing`? (`true`), `cursor`? (the last page's `next`) |
| `GET /engagements/:id` | a relative | |
| `POST /engagements/:id/move` | the elder | `starts`, `ends`, `anyway`? |
| `POST /engagements/:id/withdraw` | a relative | |
| `GET /engagements/:id/proposals` | a relative | |
| `POST /decisions` | the elder | `parties`?, `give_up`?, `revision`? |

- You choose the id in a `PUT`, from up to 40 lower-case letters, digits and hyphens. Any other id gets 404. A `PUT` replaces the whole record.
- The reply to `PUT /places/:id` has `affects`, the confirmed engagements whose party now counts as having set out, or no longer does. They go by start and then by order of entry, and leave out ceremonies that are over. Only the elder may make a change that affects any. A relative gets 403 `changes_departure`, with them in `about`.
- The reply to `PUT /absences/:id` has the record and `affects`, the confirmed engagements whose party has that person and which the absence overlaps, counting the journeys there and back. They're in the same order, and also leave out ceremonies that are over.
- An absence's id stays with its performer until it's deleted, even once it's over. A `PUT` of it for anyone else gets 409 `id_in_use`, with the id and that performer in `about`. Bad input gets 400 first.
- A confirmed engagement has `missing`, those of its party who are absent for it, by id. `missing=true` lists only those with someone missing. A decision that gives an absent person a place or a new duty gets 409 `absent`.
- An engagement is `waiting`, `confirmed`, `withdrawn` or `given_up`. Read on its own, a waiting one has an `obstacle`, whose `reason` is `short_of_people`, `behind_patron` or `too_late`. It may have none for up to a minute after the ceremony that held it up has ended, until the service tries it again.
- A proposal has its `effects` on each host, a time to `decide_by`, and a `decision` to send to `/decisions` as it is. Its `ahead_of` has the ids of all the engagements that hold its own up, or would if it were waiting, in order of precedence, since approving it may take the people whom they need. The elder can also write one by hand, as in `{"give_up":["ID"]}` or `{"parties":{"ID":{"reciters":{"keita":"mamadou"},"singers":["ami"],"musicians":[],"learner":"sira"}}}`.
- A confirmed engagement with someone missing has proposals too, each of which takes out everyone who's missing. With nobody missing it gets 409 `not_waiting`, and once its party has set out, 409 `too_late`.
- A move changes only the times of a waiting or confirmed engagement, and replies with it. It keeps its place in the order of entry, and any party. The new times have a new invitation's limits (400 `bad_length` or `has_begun`). A ceremony that has begun gets `has_begun` too, one that was withdrawn or given up gets 409 `closed`, and a party with someone who is expected elsewhere then gets 409 `double_booked`. Look at the reply's `missing`, since an absence doesn't stop a move.
- After those refusals, a move gets 409 `too_late` if anyone in the confirmed party hasn't set out for it, but would count as having set out by the new times. If people are nearby, send `"anyway": true`, which skips just this refusal. The refusal doesn't cover a waiting invitation or people who have already set out, so a party whose people are all on the road can be moved to a time that they can't make.
- A refusal has an `error` code and a `message`, and often the ids that it's `about`.
- Send an `Idempotency-Key` header with an invitation, and a retry won't enter it twice.

## Where people are

The service can't know where anyone is, so it goes by one rule. Until a ceremony ends, its people can be booked for another by the direct road. Afterward they count as on the way home from its end, and are booked or added by a proposal only if they could be home by the time that the new party has to leave. That holds even for the same place.

So an invitation may wait although someone who stayed nearby could serve it, and the elder can then send them by hand. Someone who lingers, or goes somewhere other than home, may be home later than the service thinks.

**To put off or call off a trip with several stops, move or give up its last stop first.** Separate requests count one after another, and someone who is called back from the first stop may then count as having set out for the next, and get the time to come home from there. Within one decision the order doesn't matter.

## What's proved, and what's tested

The proofs trust the library's store and sign-in, and that the clock isn't set back. They begin once a request has been read, and end before its reply is written as JSON.

Two ceremonies *clash* if one person hasn't the time to be at both. Someone has *set out* once their party has had to leave home, or if they can't get home before it has to. They're *called back* if the elder then takes them out of the party, gives the engagement up, or puts it off until they needn't have left yet.

The rules on travel share three gaps:
- Nothing checks that people can get there in time from home, or after a call-back, when the elder sends them by hand, moves their ceremony `anyway`, or moves it after they have set out.
- The time at which someone who is called back counts as home is fixed at the call-back. Correcting the place's travel time afterward doesn't change it.
- That time is proved to cover only the way home from the ceremony's place. The extra time for someone who is on a road between two places is only tested. They can lose it if a place's time is first corrected so that they had time to go by way of home.

### Proved of every change that's saved, by a route or as time passes
- A new invitation requires all the lineages that its patron then has.
- An invitation is never removed, and no detail but its times ever changes. Those change only to what the elder sent to `POST /engagements/:id/move`, for a waiting or confirmed engagement that hasn't begun by the old times or the new.
- Until its ceremony is over, a confirmed party has a reciter for each of the engagement's lineages, whom the elder's records show as knowing it.
- Nobody in such a party is also in the party of a confirmed ceremony that clashes with it.
- Only the elder changes the lineages, performers and patrons. A performer comes to know a lineage only if the elder sent it to `PUT /performers/:id`, so attending as a learner can't qualify anyone.
- A confirmed engagement that is moved is still confirmed, with the same people in the same duties.
- Apart from a move, an engagement that is no longer waiting changes only if it's named in a decision that the elder sent to `POST /decisions`. A confirmed one ends only by being given up in the elder's name. So recording, changing or removing an absence never changes or gives up a confirmed party.
- Nobody is given a place or a duty at a ceremony for which they're absent, even by the elder. That goes by the absences and travel times as they are when it's saved. They may be left with what they have, as after a move.
- Recording or changing one person's absence leaves everyone else's as they were.
- Only the elder's decision confirms an invitation that a patron's engagement holds up. The elder can still move one that's already confirmed to the patron's time.
  - A patron's engagement holds up those that clash with it and come after it, while it's waiting or missing anyone but its learner. It holds up nothing once it's over, or if nobody knows one of its lineages.
  - Patrons come in order of rank, and other hosts last. Between equals, the lower id comes first.
- When the service books a party by itself, the party can still leave home in time. Anyone in it who was called back, or whose last ceremony has ended, counts as home by then.
- Anyone who is taken from a party after setting out for it counts as away for the whole way home from its place, and nothing shortens that.
- Anyone who has set out for a ceremony that is then moved either still counts as having set out for it, or counts as away for the whole way home.
- Only the elder's changes alter whether a confirmed party has set out, for a ceremony that isn't over.

The rules on reciters and on clashing parties hold because each party is checked before it's saved, and again when its ceremony is moved, or a performer, a place or a road changes. The proof shows that those checks are right and that no route gets round them. The rules that have a name in `State.rules` are also checked at run time, on every change.

### Proved of entering and booking
- `POST /engagements` enters the details that it was sent. The lineages are the patron's and those that the invitation adds, with none dropped and none made up, and the first stays first.
- A move that's accepted gives the engagement the times that were sent. Unless it said `anyway`, everyone in the party who hadn't set out can still leave home in time.
- A change to a place finds exactly the engagements whose party now counts as having set out, or no longer does. That `affects` and `about` list those, in order, is only tested.
- An engagement's missing people are found exactly, and so are the engagements that an absence affects. That `missing` and `affects` list those, in order, is only tested.
- An invitation is held behind another only if that one comes before it as described above, and two never hold each other up.

### Proved of proposals and decisions
- Every proposal sends a party to the engagement that it's for, with nobody who is absent for it. So cover leaves nobody missing from that party, if it's applied to the same diary. It gives up only confirmed engagements that clash with that one, haven't set out, and are for a patron of lower rank or a host who isn't one. Only a patron's proposal gives anything up.
- A proposal adds nobody to a party who is absent for it. Anyone it adds who was called back, or whose last ceremony has ended, counts as home by the time that the party has to leave. That it offers no new duty to an absent person who stays in one of the other parties is only tested, though that could never be saved.
- If a proposal sends someone straight on from an earlier ceremony, with no time to go home first, its `decide_by` is no later than that ceremony's end, and it can't be approved after that end.
- A proposal's `effects` name just the engagements that its `decision` does. If that's applied to the same diary, each has the `outcome`, the people `joining` and `leaving`, and the `short` that were shown.
- A proposal's `ahead_of` has just the engagements that hold its own up, or would if it were waiting. Their order is only tested.
- Applying a decision does what it says to the engagements that it names. The only other thing that can then happen to one is what any change may do without the elder, such as booking a waiting invitation in its turn.
- A proposal's decision is applied only while the diary has the `revision` that it was made at. That the revision goes up with each change to the records, the absences or the diary is only tested.

### Only tested
A server that refused every request, or proposed nothing, would keep the rules above. So tests cover these:
- Valid requests are accepted, a full party is found whenever enough people are free, and learners take turns.
- The service by itself confirms only a full party, and a waiting invitation is withdrawn only when a relative asks.
- An invitation that nothing holds up is booked as soon as a change frees its people, or within a minute of the end of the ceremony that held it up. A try that books nothing leaves proposals in date. Freed people go to patrons in order of rank, and then of entry. Ids follow the order of entry.
- Someone who was called back, or whose ceremony has ended, is booked and proposed again for a party that leaves once they can be home. Someone who was between two places first gets the time to reach the second, however often its ceremony was moved, and across a restart.
- A decision has the same result in whatever order it lists its engagements.
- A move is refused only for the reasons above, and then changes nothing. It puts proposals out of date, and the waiting invitations are tried again, then and at its new end. A party that would have set out by the new times too isn't called back.
- An absence is saved as it was sent, and isn't refused because of a party. The elder can leave someone who is absent with what they have. A learner's attendance leaves out what they were absent for.
- Cover is proposed until a party sets out. If free people can take over, the first proposal leaves everyone else's duties as they are.
- People who follow the diary can reach each ceremony from where they are, as plans change. That's tried only where every journey is by way of home, and can fail where there are direct roads (see REVIEWS.md).
- The elder can approve every proposal until its `decide_by`, and not afterward. None changes a party that has set out. Unless the search `was_cut_short`, none gives up an engagement that it could keep too, and parties are made smaller in order of rank. The search for a division is compared with trying every arrangement, on small cases.
- Where a proposal fills a learner's place, it goes to the learner with the fewest turns whom the party can spare, and no party loses anyone for that. NOTES.md says who can be spared.
- Singers and musicians are recorded as singing and playing, and nobody has two of those places. That's checked at run time for every party.
- What was acknowledged survives crashes and disk faults, and relatives can act at the same time.
- The built server copes with 200 performers, 5,000 absences and 500 ceremonies to come (test/run.stet).
