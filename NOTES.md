# Notes

There are no open questions about the spec. README.md says what it means to clash, to set out and to be called back, and lists the known limits.

## Rules that must always hold
They hold for what the service books as time passes, as well as for every request.

1. Every party has someone whom the elder recognizes as knowing each required lineage. A ceremony requires all of its patron's lineages as they stood when it was entered, and any that the invitation adds.
2. Attending as a learner never qualifies anyone to lead. Only the elder's recognition does.
3. A confirmed engagement is never given up, or its party changed, without the elder's decision. Neither a move nor an absence does that.
4. An invitation that has been entered is never lost, or changed into another. Its times change only when the elder moves it, and its other details never change.
5. While a patron's invitation waits for people, or their confirmed engagement is missing anyone but its learner, the service by itself books no clashing invitation that comes after it, whether by rank or, at equal rank, by being entered later. That includes the same patron's. Two invitations never hold each other up.
6. Nobody is expected at two ceremonies without the time to travel between them.
7. Someone who has set out for a ceremony, and is then taken from its party, is called back. If it's moved, they either still count as having set out for it, or are called back.
8. Neither the service nor an approved proposal gives a new place to someone who was called back, or whose ceremony has ended, in a party that has to leave before they can be home.
9. No relative's change to a place alters whether a confirmed party has set out.
10. Nobody is given a place or a duty at a ceremony for which they're absent. A duty is a lineage to recite, singing or playing. They may be left with what they already have.
11. Recording one person's absence never ends another's.
12. A proposal only gives up an engagement for a patron of higher rank. It never gives up one of equal rank, whichever was entered first.
13. A proposal's effects are just what its decision does, and approved cover leaves nobody missing from that party.
14. An accepted decision has the same result in whatever order it lists its engagements. Who has set out, and for what, goes by the diary as it stood before it.

## Other rules
**Invitations**
- Every ceremony requires at least one lineage, and whoever recites the first one leads.
- An invitation asks for one singer and one musician unless it says otherwise.
- A ceremony that has begun can't be entered, and one that's over can't be decided on.
- A waiting invitation is tried again until it's too late, so withdraw one that the family has turned down, or it may yet be confirmed. A try that falls due while the server is stopped is made within a minute of its start.
- A patron's engagement goes on holding others up until its ceremony is over, even if it's itself held up, its only reciter is absent, its party has set out, or it's too late to leave home for. The elder may yet send people who are nearby. Withdraw a waiting one to free the others.
- `behind_patron` names the engagement that comes first, of those that hold this one up. The elder can still book either.

**Parties**
- A reciter may also sing or play, but nobody counts as both a singer and a musician.
- The service sends few people, and prefers those who know the fewest lineages, so that the rest stay free.
- The elder may send a party of any size by hand, with anyone as its learner. It may have fewer singers and musicians than the host asked for, but it never lacks a lineage.
- The elder can't stop recognizing someone, or recording them as singing or playing, while a party depends on that. To retire a performer, change or give up those parties, and then record them with nothing but a name.
- A decision that gives an engagement up twice, or both gives it up and sends it a party, gets 409 `closed`.

**Learners**
- Each party has a learner's place, which stays empty if no learner can come. The learner is booked like anyone else, and only the elder can take the place away.
- It goes to someone who is learning one of the ceremony's lineages and has had the fewest turns, of those whom the party can spare, counting the people who are free. Turns are counted from the diary as it stands.
- Between equals, the service by itself picks the first by id, and a proposal picks one who has no duty in that party.
- A proposal fills an empty learner's place in each party that it changes. No party is left with fewer singers or musicians for that, even if it has more than the host asked for. Nobody is taken from another party for it, even one in which the same proposal has just put them.
- A learner who could lead gets the learner's place in the first proposal of each kind. A later one may offer them as its lead, so that the elder keeps a choice of leads.
- Cover by free people leaves everyone else's duties as they are. So a learner who already sings, plays or recites in that party isn't moved to the learner's place, which may stay empty or go to someone with more turns. Any other proposal may move them.

**Absences**
- Someone is absent for a ceremony if an absence overlaps the time from leaving home for it until being home again, by the current travel times. Merely touching is no overlap. So a change to a place can leave someone missing, and isn't refused for that.
- An absence may start in the past, and may overlap others.
- Someone who is missing stays in the party until the elder takes them out. They count as going, even for a learner's turns, but a learner's attendance leaves that ceremony out.
- `missing=false` filters nothing. A ceremony that is over still shows who was missing.
- An absent performer can't be moved to the learner's place, nor an absent learner given a duty.

**Travel**
- Travel takes no time within a place, the recorded time on a road in either direction, and otherwise the time by way of home.
- A change to a place or a road is refused if it would leave a confirmed party too little time between two ceremonies. That binds the elder too, and comes before `changes_departure`.
- A change to a place can affect a party that is bound elsewhere, if one of its people is coming on from there.
- A ceremony's last moment is still in time for the direct road from it. People keep the places that they were given by then.
- A party has set out once any of its people has. Someone who can't get home between two ceremonies sets out for the second when the first ends. Someone who was called back too late for a party that they're still in has set out for it already.
- Someone who is called back gets the time for the whole way home, however far they had gone. If they were between two places, they first get the time to reach the second, by the road's time as it is at the call-back. They keep their places in other parties, and in one that was put off.

**Moves**
- A party isn't moved to a time when one of its people is expected elsewhere, even if that's its learner, and whatever the hosts' ranks. The elder first changes one of the parties, or gives one up.
- A move to the times that a ceremony already has is accepted, and leaves proposals in date.

**Proposals**
- A proposal's effects don't list the waiting invitations that it lets in, though the people whom it frees may be booked for those.
- If the family can divide with no party left shorter, only such divisions are proposed. Otherwise smaller parties come first, and then giving up. There are at most three of each kind, with different leads or different engagements given up. A lead who isn't missing is never replaced just to give a choice.
- Whose party a proposal makes smaller, and who gets the people left over, goes by rank and not by who asked first. The lowest rank goes short first, even if that can't make the waiting invitation's party full. The elder is also shown ways in which only that invitation goes short.
- A proposal can't be approved after any change to the records, the absences or the diary, after one of its parties has set out or should have, or after the end of a ceremony whose direct road it relies on. That holds for any decision that has a `revision`, even one written by hand.

**Cover**
- If free people can take over the missing people's duties, only that is proposed, with a choice of up to three leads if the lead is missing. People who are already in the party don't count as free.
- Otherwise cover follows the rules for a waiting invitation from that host. The party counts as smaller only against the singers and musicians that it has now, and a missing learner needs no replacement.
- A singer or musician beyond what the host asked for is replaced if free people can take over every missing person's duties. Otherwise the party doesn't count as smaller without them, so no other host loses anyone for their sake.

**Accounts and records**
- Every relative sees the whole diary. One who forgets their password is removed and added again by the elder.
- Starting the server with a new `ELDER_NAME` adds a successor, who can then remove the former elder's account. The successor needs a name that has never been used. With a relative's, the server logs a warning and carries on.
- Lineages, performers, patrons, places and roads can be changed but not deleted.
