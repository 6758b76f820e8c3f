# A griot family's engagements

An HTTP service that books one family of praise singers and historians for ceremonies. The elder records lineages, performers and patrons. A relative enters an invitation, and the service confirms it with a party, allowing for travel and a learner's place. If the people it needs are booked elsewhere, the invitation waits, and the service proposes ways to divide the family for the elder to choose from. NOTES.md has the finer rules.

## Running it

    stet build
    ELDER_NAME=elder ELDER_PASSWORD='a long password' tmp/main

It listens on 127.0.0.1:8080 and saves to data/. `HOST`, `PORT` and `DATA` change those. The elder's account is made at the first start.

## A first clash

This uses curl, and Python to pick fields out of the replies.

```sh
field() { python3 -c "import json, sys; print(json.dumps(json.load(sys.stdin)$1).strip('\"'))"; }
token=$(curl -s 127.0.0.1:8080/login --json '{"name":"elder","password":"a long password"}' | field "['token']")
call() { curl -s -w '\n' -X "$1" "127.0.0.1:8080$2" -H "Authorization: Bearer $token" --json "${3:-}"; }

call PUT /lineages/keita '{"family":"Keïta","branch":"Kangaba"}'
call PUT /lineages/traore '{"family":"Traoré"}'
call PUT /performers/mamadou '{"name":"Mamadou","plays":true,"knows":["keita","traore"]}'
call PUT /performers/ami '{"name":"Ami","sings":true}'
call PUT /patrons/keita '{"name":"The Keïta of Kangaba","rank":1,"lineages":["keita"]}'
call PUT /places/bamako '{"name":"Bamako","minutes_from_home":0}'
call PUT /places/kangaba '{"name":"Kangaba","minutes_from_home":120}'

# Mamadou and Ami are booked for a wedding. Later the elder records two more performers.
call POST /engagements '{"occasion":"wedding","host":"Oumar Traoré","lineages":["traore"],
  "place":"bamako","starts":"2035-03-04T09:00:00Z","ends":"2035-03-04T14:00:00Z"}'
call PUT /performers/kandia '{"name":"Kandia","sings":true,"knows":["traore"]}'
call PUT /performers/balla '{"name":"Balla","plays":true}'

# The patron's ceremony waits, since only Mamadou knows their lineage and he can't get there in time.
id=$(call POST /engagements '{"occasion":"naming","host":"Modibo Keïta","patron":"keita",
  "place":"kangaba","starts":"2035-03-04T15:00:00Z","ends":"2035-03-04T18:00:00Z"}' | field "['id']")
call GET /engagements/$id/proposals

# The elder approves the first proposal, in which Kandia recites at the wedding instead.
call POST /decisions "$(call GET /engagements/$id/proposals | field "['proposals'][0]['decision']")"
```

## Routes

Bodies are JSON. Every route but `/login` and `/healthz` needs a bearer token.

| Route | Who | Body or query |
|-|-|-|
| `POST /login` | anyone | `name`, `password` |
| `POST /logout`, `POST /password` | a relative | nothing; `old_password`, `password` |
| `POST /relatives` | the elder | `name`, `password` |
| `GET /relatives`, `DELETE /relatives/:id` | the elder | |
| `PUT /lineages/:id` | the elder | `family`, `branch`? |
| `PUT /performers/:id` | the elder | `name`, `sings`?, `plays`?, `knows`?, `learning`? |
| `PUT /patrons/:id` | the elder | `name`, `rank` (1 comes first), `lineages` |
| `PUT /places/:id` | a relative | `name`, `minutes_from_home` |
| `PUT /roads/:from/:to` | a relative | `minutes` |
| `GET /lineages`, `/performers`, `/patrons`, `/places`, `/roads` | a relative | |
| `GET /performers/:id/attendance` | a relative | |
| `POST /engagements` | a relative | `occasion` (`wedding`, `naming` or `other`), `host`, `patron`?, `place`, `starts`, `ends`, `lineages`?, `singers`?, `musicians`? |
| `GET /engagements` | a relative | `from`? (a date), `status`?, `performer`?, `cursor`? (the last page's `next`) |
| `GET /engagements/:id` | a relative | |
| `POST /engagements/:id/withdraw` | a relative | |
| `GET /engagements/:id/proposals` | a relative | |
| `POST /decisions` | the elder | `parties`?, `give_up`?, `revision`? |

- You choose the id in a `PUT`, from up to 40 lower-case letters, digits and hyphens. Any other id gets 404. A `PUT` replaces the whole record.
- An engagement is `waiting`, `confirmed`, `withdrawn` or `given_up`. Read on its own, a waiting one has an `obstacle`, whose `reason` is `short_of_people`, `behind_patron` or `too_late`.
- A proposal has its `effects` on each host, a time to `decide_by`, and a `decision` to send to `/decisions` as it is. The elder can also write one by hand, as in `{"give_up":["ID"]}` or `{"parties":{"ID":{"reciters":{"keita":"mamadou"},"singers":["ami"],"musicians":[],"learner":"sira"}}}`.
- A refusal has an `error` code and a `message`, and often the ids that it's `about`.
- Send an `Idempotency-Key` header with an invitation, and a retry won't enter it twice.

## What's proved, and what's tested

These are proved of every change that any route can save. The proofs trust the library's store and sign-in, and that the clock isn't set back.
- Until its ceremony is over, a confirmed party has a reciter for each of the engagement's lineages, whom the elder's records show as knowing it. Working out those lineages from the patron and the invitation is only tested.
- Nobody in such a party is in another confirmed one without the recorded travel time between the two.
- Only the elder changes what a performer is recognized as knowing, so attending as a learner can't qualify anyone.
- Only the elder changes a confirmed engagement, and it stops being confirmed only by being given up in the elder's name.
- An invitation is never removed, and its details never change.

The first two hold because each party is checked before it's saved, and again when a performer, a place or a road changes. The proof shows that those checks are right and that no route gets round them. It's also proved that applying a decision does just what the decision says to the engagements, and that booking the waiting invitations afterward touches no others.

These are proved of the step that books waiting invitations, which is how the service confirms one by itself:
- It books nothing that clashes with a patron's invitation that comes before it and is left waiting, unless that one's ceremony is over or nobody knows one of its lineages. Rank decides which comes before, and then the order of entry. That ids follow the order of entry is only tested.
- It holds an invitation behind another only for that reason, and two never hold each other up.

These are only tested:
- A full party is found whenever enough people are free, and learners take turns.
- An invitation that nothing holds up is booked as soon as a change frees its people. Those go to patrons in order of rank, and then of entry.
- A party isn't booked by the service unless it can arrive from home in time.
- The elder can approve every proposal, and none gives up an engagement of equal or higher rank. The search for a division is compared with trying every arrangement, on small cases.
- What was acknowledged survives crashes and disk faults, and relatives can act at the same time.
- The built server copes with 200 performers and 500 ceremonies to come (test/run.stet).
