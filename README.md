# A griot family's engagements

This is an HTTP service that books one family of praise singers and historians for ceremonies. The family's elder records its performers, the lineages that each of them knows, and its longstanding patrons. Any relative can enter an invitation, and the service confirms it with a party that can recite the host's lineage, allowing for travel and for a learner's place.

If the people that an invitation needs are booked elsewhere, it waits, and the service proposes ways to divide the family for the elder to choose from. If someone in a confirmed party is ill or away, it proposes cover in the same way. If a host changes the day or the hour, the elder moves the ceremony. NOTES.md has the finer rules.

## Running it

    stet build
    ELDER_NAME=elder ELDER_PASSWORD='a long password' tmp/main

The server listens on 127.0.0.1:8080 and saves to data/. You can change those with `HOST`, `PORT` and `DATA`. It makes the elder's account at its first start.

## A first clash

Start the server with no data, and run these steps in a second terminal. They use curl, and Python to pick fields out of the replies.

First the elder signs in, and records the family. Each `PUT` replies with what was saved.

```sh
field() { python3 -c "import json, sys; print(json.dumps(json.load(sys.stdin)$1).strip('\"'))"; }
token=$(curl -s 127.0.0.1:8080/login --json '{"name":"elder","password":"a long password"}' | field "['token']")
call() { curl -s -w '\n' -X "$1" "127.0.0.1:8080$2" -H "Authorization: Bearer $token" --json "${3:-}"; }

call PUT /lineages/keita '{"family":"Keïta","branch":"Kangaba"}'
call PUT /lineages/traore '{"family":"Traoré"}'
call PUT /performers/mamadou '{"name":"Mamadou","plays":true,"knows":["keita","traore"]}'
call PUT /performers/ami '{"name":"Ami","sings":true}'
call PUT /patrons/keita '{"name":"The Keïta of Kangaba","rank":1,"lineages":["keita"]}'
call PUT /places/bamako '{"name":"Bamako","minutes_from_home":0}'
call PUT /places/kangaba '{"name":"Kangaba","minutes_from_home":120}'
```

An invitation to a wedding comes in, and is confirmed at once. The elder sees its party, in which Mamadou recites and plays, and Ami sings.

```sh
call POST /engagements '{"occasion":"wedding","host":"Oumar Traoré","lineages":["traore"],
  "place":"bamako","starts":"2035-03-04T09:00:00Z","ends":"2035-03-04T14:00:00Z"}' | field "['party']"
# {"reciters": {"traore": "mamadou"}, "singers": ["ami"], "musicians": ["mamadou"]}
```

The elder records two more performers, and then a patron announces a naming for the same afternoon. Only Mamadou knows their lineage, and he can't get there in time from the wedding. So the naming waits, and the elder sees what it lacks.

```sh
call PUT /performers/kandia '{"name":"Kandia","sings":true,"knows":["traore"]}'
call PUT /performers/fode '{"name":"Fodé","plays":true}'
id=$(call POST /engagements '{"occasion":"naming","host":"Modibo Keïta","patron":"keita",
  "place":"kangaba","starts":"2035-03-04T15:00:00Z","ends":"2035-03-04T18:00:00Z"}' | field "['id']")
call GET /engagements/$id | field "['obstacle']"
# {"reason": "short_of_people", "short": {"lineages": ["keita"], "singers": 0, "musicians": 0}}
```

The elder asks for proposals, and sees what the first would mean for each host. The naming would be `booked`, with Mamadou and Ami `joining`. The wedding would be `changed`, with those two `leaving`, and Kandia and Fodé `joining`. Neither has a `short`, so both parties would be full.

```sh
call GET /engagements/$id/proposals | field "['proposals'][0]['effects']"
```

The elder approves it by sending its `decision` back. The reply lists both engagements, which are now confirmed, and Mamadou leads at the naming.

```sh
call POST /decisions "$(call GET /engagements/$id/proposals | field "['proposals'][0]['decision']")"
call GET /engagements/$id | field "['lead']"
# mamadou
```

## Routes

Bodies are JSON, and every route but `/login` and `/healthz` needs a bearer token. A field that's marked `?` can be left out. A refusal has an `error` code and a `message`, and often the ids that it's `about`.

| Route | Who | Body or query |
|-|-|-|
| `POST /login` | anyone | `name`, `password` |
| `POST /logout`, `POST /password` | a relative | nothing; `old_password`, `password` |
| `POST /relatives` | the elder | `name`, `password` |
| `GET /relatives`, `DELETE /relatives/:id` | the elder | |
| `PUT /lineages/:id` | the elder | `family`, `branch`? |
| `PUT /performers/:id` | the elder | `name`, `sings`?, `plays`?, `knows`?, `learning`? |
| `PUT /patrons/:id` | the elder | `name`, `rank` (1 comes first), `lineages` |
| `PUT /places/:id` | a relative | `name`, `minutes_from_home` |
| `PUT /roads/:from/:to` | a relative | `minutes` |
| `PUT /absences/:id` | a relative | `performer`, `starts`, `ends`, `note`? |
| `DELETE /absences/:id` | a relative | |
| `GET /lineages`, `/performers`, `/patrons`, `/places`, `/roads`, `/absences` | a relative | |
| `GET /performers/:id/attendance` | a relative | |
| `POST /engagements` | a relative | `occasion` (`wedding`, `naming` or `other`), `host`, `patron`?, `place`, `starts`, `ends`, `lineages`?, `singers`?, `musicians`? |
| `GET /engagements` | a relative | `from`? (a date), `status`?, `performer`?, `missing`? (`true`), `cursor`? (the last page's `next`) |
| `GET /engagements/:id` | a relative | |
| `POST /engagements/:id/move` | the elder | `starts`, `ends`, `anyway`? |
| `POST /engagements/:id/withdraw` | a relative | |
| `GET /engagements/:id/proposals` | a relative | |
| `POST /decisions` | the elder | `parties`?, `give_up`?, `revision`? |

### Records and places
- You choose the id in a `PUT`, from up to 40 lower-case letters, digits and hyphens. Any other id gets 404. A `PUT` replaces the whole record.
- The reply to `PUT /places/:id` has `affects`, which lists the confirmed engagements whose party now counts as having set out, or no longer does. They go by start and then by order of entry, and leave out ceremonies that are over.
- Only the elder may make a change to a place that affects any. A relative gets 403 `changes_departure`, with them in `about`.

### Invitations
- An engagement is `waiting`, `confirmed`, `withdrawn` or `given_up`.
- When you read a waiting one on its own, it has an `obstacle`, whose `reason` is `short_of_people`, `behind_patron` or `too_late`.
- A withdrawn or given-up one has `closed`, with the id of the account that did it in `by` and the time in `at`.
- `GET /engagements` lists 100 to a page, earliest first. Its `next` is null on the last page.
- If you send an `Idempotency-Key` header with an invitation, a retry won't enter it twice.

### Absences
- The reply to `PUT /absences/:id` has the record and `affects`. That lists the confirmed engagements whose party has that person and which the absence overlaps, counting the journeys there and back. They go by start and then by order of entry, and leave out ceremonies that are over.
- An absence's id stays with its performer until it's deleted, even once it's over. A `PUT` of it for anyone else gets 409 `id_in_use`, with the id and that performer in `about`. Bad input gets 400 first.
- A confirmed engagement has `missing`, which lists those of its party who are absent for it, by id. With `missing=true`, the list of engagements has only those with someone missing.

### Proposals and decisions
- You can ask for the proposals of a waiting invitation, or of a confirmed engagement with someone missing. Each proposal for cover takes out everyone who's missing. With nobody missing you get 409 `not_waiting`, and once the party has set out, 409 `too_late`.
- A proposal has its `effects` on each host, a time to `decide_by`, and a `decision` to send to `/decisions` as it is.
- Its `ahead_of` has the ids of all the engagements that hold its own up, or would if it were waiting, in order of precedence. Approving it may take the people whom they need.
- The elder can also write a decision by hand, as in `{"give_up":["ID"]}` or `{"parties":{"ID":{"reciters":{"keita":"mamadou"},"singers":["ami"],"musicians":[],"learner":"sira"}}}`.
- A decision that gives an absent person a place or a new duty gets 409 `absent`.

### Moves
- A move changes only the times of a waiting or confirmed engagement, and replies with it. The engagement keeps its place in the order of entry, and any party. An absence doesn't stop a move, so look at the reply's `missing`.
- An engagement that was withdrawn or given up gets 409 `closed`. The new times have a new invitation's limits (400 `bad_length` or `has_begun`), and a ceremony that has begun gets `has_begun` too. A party with someone who is expected elsewhere at the new time gets 409 `double_booked`.
- After those refusals, a move gets 409 `too_late` if anyone in the confirmed party hasn't set out for it, but would count as having set out by the new times. If people are nearby, send `"anyway": true`, which skips just this refusal.

## Where people are

Two ceremonies *clash* if one person hasn't the time to be at both. Someone has *set out* once their party has had to leave home, or if they can't get home before it has to. They're *called back* if the elder then takes them out of the party, gives the engagement up, or puts it off until they needn't have left yet.

The service can't know where anyone is, so it goes by one rule. Until a ceremony ends, its people can be booked for another by the direct road. Afterward they count as on the way home from its end, and are booked or added by a proposal only if they could be home by the time that the new party has to leave. That holds even for the same place.

## Known limits

### Travel
- An invitation may wait although someone who stayed nearby could serve it, and the elder can then send them by hand. Someone who lingers, or goes somewhere other than home, may be home later than the service thinks.
- Nothing checks that people can get there in time from home, or after a call-back, when the elder sends them by hand, moves their ceremony `anyway`, or moves it after they have set out. Nor is a waiting invitation's move refused as too late.
- After a move with `anyway`, people who couldn't leave in time count as having set out. Moving it back calls them back, though they may never have left.
- **To put off or call off a trip with several stops, move or give up its last stop first.** Separate requests count one after another. Someone who is called back from the first stop may then count as having set out for the next, and get the time to come home from there. Within one decision the order doesn't matter.
- Someone who has set out can be booked at home, if a road from there is recorded as quicker than the time from home.
- The time at which someone who is called back counts as home is fixed at the call-back. Correcting the place's travel time afterward doesn't change it.
- Someone who is called back between two places can lose the time for the rest of that road, if a place's time is first corrected so that they could have gone by way of home.
- A relative may change the time to a place while people are on that road, so long as it doesn't alter whether a confirmed party has set out. `affects` is then empty, so a longer time gives no warning that a party will be late. A shorter one makes someone whose ceremony there has ended count as home sooner, and they may be booked at once.

### Proposals
- A proposal can take a party's stand-in and show no `short`, since someone who is missing counts as going.
- `ahead_of` leaves out a waiting patron whose reciter a proposal moves into a third party.
- The search has a limited effort. `was_cut_short` says that it ran out, so that there may be a better way than those shown. That's usual when a family of 20 or more has too few singers or musicians.

### Invitations and moves
- Any relative can withdraw a patron's waiting invitation, and nobody can undo that. Entering it again loses its place in the order of entry.
- The elder can move a confirmed engagement to the time of a patron's waiting invitation, and the reply doesn't say that it takes people whom the patron needs.
- A move can leave a ceremony with its only reciter missing, and with no proposals for cover.
- A waiting invitation may show no `obstacle` for up to a minute after the ceremony that held it up has ended, until the service tries it again.

### Sizes
- There may be 200 performers, 5,000 each of lineages, patrons, places and absences, 20,000 roads, and 500 open ceremonies to come. A performer may know 500 lineages and be learning 500.
- A ceremony lasts at most 14 days, and asks for at most 12 lineages, 20 singers and 20 musicians. A road or the way from home takes at most three days. An absence lasts at most 366 days, and its note has at most 120 characters.

## What's proved, and what's tested

`stet prove` checks the proofs, and `stet test --scripts` runs the tests. The proofs trust the library's store and sign-in, and that the clock isn't set back. They begin once a request has been read, and end before its reply is written as JSON. They go by the rules under "Where people are", so they don't rule out the known limits.

### Proved of every change that's saved, by a route or as time passes
- A new invitation requires all the lineages that its patron then has.
- An invitation is never removed, and no detail but its times ever changes. Those change only to what the elder sent to `POST /engagements/:id/move`, for a waiting or confirmed engagement that hasn't begun by the old times or the new.
- Until its ceremony is over, a confirmed party has a reciter for each of the engagement's lineages, whom the elder's records show as knowing it.
- Nobody in such a party is also in the party of a confirmed ceremony that clashes with it.
- Only the elder changes the lineages, performers and patrons. A performer comes to know a lineage only if the elder sent it to `PUT /performers/:id`, so attending as a learner can't qualify anyone.
- A confirmed engagement that is moved is still confirmed, with the same people in the same duties.
- Apart from a move, an engagement that is no longer waiting changes only if it's named in a decision that the elder sent to `POST /decisions`. A confirmed one ends only by being given up in the elder's name. So recording, changing or removing an absence never changes or gives up a confirmed party.
- Nobody is given a place or a duty at a ceremony for which they're absent, even by the elder. That goes by the absences and travel times as they are when it's saved. They may be left with what they have, as after a move.
- Recording or changing one person's absence leaves everyone else's as they were.
- Only the elder's decision confirms an invitation that a patron's engagement holds up.
  - A patron's engagement holds up those that clash with it and come after it, while it's waiting or missing anyone but its learner. It holds up nothing once it's over, or if nobody knows one of its lineages.
  - Patrons come in order of rank, and other hosts last. Between equals, the lower id comes first.
- When the service books a party by itself, the party can still leave home in time. Anyone in it who was called back, or whose last ceremony has ended, counts as home by then.
- Anyone who is taken from a party after setting out for it counts as away for the whole way home from its place, and nothing shortens that. The extra time for someone who is on a road between two places is only tested.
- Anyone who has set out for a ceremony that is then moved either still counts as having set out for it, or counts as away for the whole way home.
- Only the elder's changes alter whether a confirmed party has set out, for a ceremony that isn't over.

The rules on reciters and on clashing parties hold because each party is checked before it's saved, and again when its ceremony is moved, or a performer, a place or a road changes. The proof shows that those checks are right and that no route gets round them. The rules that have a name in `State.rules` are also checked at run time, on every change.

### Proved of entering and booking
- `POST /engagements` enters the details that it was sent. The lineages are the patron's and those that the invitation adds, with none dropped and none made up, and the first stays first.
- A move that's accepted gives the engagement the times that were sent. Unless it said `anyway`, everyone in the party who hadn't set out can still leave home in time.
- A change to a place finds exactly the engagements whose party now counts as having set out, or no longer does. That `affects` and `about` list those, in order, is only tested.
- An engagement's missing people are found exactly, and so are the engagements that an absence affects. That `missing` and `affects` list those, in order, is only tested.
- An invitation is held behind another only if that one comes before it as described above, and two never hold each other up.

### Proved of proposals and decisions
- Every proposal sends a party to the engagement that it's for, with nobody who is absent for it. So cover leaves nobody missing from that party, if it's applied to the same diary. It gives up only confirmed engagements that clash with that one, haven't set out, and are for a patron of lower rank or a host who isn't one. Only a patron's proposal gives anything up.
- A proposal adds nobody to a party who is absent for it. Anyone it adds who was called back, or whose last ceremony has ended, counts as home by the time that the party has to leave. That it offers no new duty to an absent person who stays in one of the other parties is only tested, though that could never be saved.
- If a proposal sends someone straight on from an earlier ceremony, with no time to go home first, its `decide_by` is no later than that ceremony's end, and it can't be approved after that end.
- A proposal's `effects` name just the engagements that its `decision` does. If that's applied to the same diary, each has the `outcome`, the people `joining` and `leaving`, and the `short` that were shown.
- A proposal's `ahead_of` has just the engagements that hold its own up, or would if it were waiting. Their order is only tested.
- Applying a decision does what it says to the engagements that it names. The only other thing that can then happen to one is what any change may do without the elder, such as booking a waiting invitation in its turn.
- A proposal's decision is applied only while the diary has the `revision` that it was made at. That the revision goes up with each change to the records, the absences or the diary is only tested.

### Only tested
A server that refused every request, or proposed nothing, would keep the rules above. So tests cover these:
- Valid requests are accepted, a full party is found whenever enough people are free, and learners take turns.
- The service by itself confirms only a full party, and a waiting invitation is withdrawn only when a relative asks.
- An invitation that nothing holds up is booked as soon as a change frees its people, or within a minute of the end of the ceremony that held it up. A try that books nothing leaves proposals in date. Freed people go to patrons in order of rank, and then of entry. Ids follow the order of entry.
- Someone who was called back, or whose ceremony has ended, is booked and proposed again for a party that leaves once they can be home. Someone who was between two places first gets the time to reach the second, however often its ceremony was moved, and across a restart.
- A decision has the same result in whatever order it lists its engagements.
- A move is refused only for the reasons above, and then changes nothing. It puts proposals out of date, and the waiting invitations are tried again, then and at its new end. A party that would have set out by the new times too isn't called back.
- An absence is saved as it was sent, and isn't refused because of a party. The elder can leave someone who is absent with what they have. A learner's attendance leaves out what they were absent for.
- Cover is proposed until a party sets out. If free people can take over, the first proposal leaves everyone else's duties as they are.
- People who follow the diary can reach each ceremony from where they are, as plans change. That's tried only where every journey is by way of home.
- The elder can approve every proposal until its `decide_by`, and not afterward. None changes a party that has set out. Unless the search `was_cut_short`, none gives up an engagement that it could keep too, and parties are made smaller in order of rank. The search for a division is compared with trying every arrangement, on small cases.
- Where a proposal fills a learner's place, it goes to the learner with the fewest turns whom the party can spare, and no party loses anyone for that. NOTES.md says who can be spared.
- Singers and musicians are recorded as singing and playing, and nobody has two of those places. That's checked at run time for every party.
- What was acknowledged survives crashes and disk faults, and relatives can act at the same time. An earlier release's data opens, and the tries that were still to come in it are made.
- The built server copes with 200 performers, 5,000 absences and 500 ceremonies to come (test/run.stet).
