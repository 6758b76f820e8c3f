# Notes

## Rules that must always hold
They hold for what the service books as time passes, as well as for every request.

1. Every party has someone whom the elder recognizes as knowing each required lineage. A ceremony requires all of its patron's lineages as they stood when it was entered, and any that the invitation adds.
2. Attending as a learner never qualifies anyone to lead. Only the elder's recognition does.
3. A confirmed engagement is never given up, or its party changed, without the elder's decision. Neither a move nor an absence does that.
4. An invitation that has been entered is never lost, or changed into another. Its times change only when the elder moves it, and its other details never change.
5. While a patron's invitation waits for people, or their confirmed engagement is missing anyone but its learner, the service by itself books no clashing invitation that comes after it, whether by rank or, at equal rank, by being entered later. That includes the same patron's. Two invitations never hold each other up.
6. Nobody is expected at two ceremonies without the time to travel between them.
7. Someone who has set out for a ceremony, and is then taken from its party, is called back. If it's moved, they either still count as having set out for it, or are called back.
8. Neither the service nor an approved proposal gives a new place to someone who was called back, or whose ceremony has ended, in a party that has to leave before they can be home.
9. No relative's change to a place alters whether a confirmed party has set out.
10. Nobody is given a place or a duty at a ceremony for which they're absent. A duty is a lineage to recite, singing or playing. They may be left with what they already have.
11. Recording one person's absence never ends another's.
12. A proposal only gives up an engagement for a patron of higher rank. It never gives up one of equal rank, whichever was entered first.
13. A proposal's effects are just what its decision does, and approved cover leaves nobody missing from that party.
14. An accepted decision has the same result in whatever order it lists its engagements. Who has set out, and for what, goes by the diary as it stood before it.

## Other rules
**Invitations**
- An invitation is confirmed as soon as a full party can be formed from people who are free. Otherwise it waits.
- The elder ranks the patrons, and other hosts come after them all. Between equals, the invitation that was entered first comes first.
- Every ceremony requires at least one lineage, and whoever recites the first one leads.
- An invitation asks for one singer and one musician unless it says otherwise.
- Any relative may withdraw a waiting invitation.
- A ceremony that has begun can't be entered, and one that's over can't be decided on.
- Waiting invitations are tried again, in order of precedence, after each change that could help them. They're also tried within a minute of the end of a patron's ceremony that was left waiting or missing someone, or of the server's start if it was stopped then. So withdraw one that the family has turned down, or it may yet be confirmed.
- A waiting invitation holds nothing up if its host isn't a patron, or if nobody knows one of its lineages. One that is itself held up still holds up others, and so does one whose only reciter is absent.
- A patron's confirmed engagement that's missing anyone but its learner holds others up just as it would if it were waiting, even once its party has set out.
- A patron's invitation that's too late to leave home for still holds others up until its ceremony is over, since the elder may send people who are nearby. Withdraw it to free the others.
- `behind_patron` names the engagement that comes first, of those that hold this one up. The elder can still book either.

**Moves**
- A confirmed engagement can't be moved to a time when one of its party, even the learner, is expected elsewhere or lacks the time to travel. The elder first changes one of the parties, or gives one up. Rank makes no difference.
- The elder may move a confirmed engagement to the time of a patron's waiting invitation, though that takes people whom the patron needs. A waiting one that is moved is booked only in its turn.
- After a move with `anyway`, people who couldn't leave in time count as having set out. Moving it back calls them back, though they may never have left.
- A party that has set out carries on if it would have set out by the new times too. Otherwise its people are called back, and keep their places in it.
- An engagement that was withdrawn or given up gets `closed`, whatever the times. A ceremony that is over gets `has_begun`.
- A move to the times that a ceremony already has is accepted, and leaves proposals in date.

**Parties**
- A reciter may also sing or play, but nobody counts as both a singer and a musician.
- The service sends few people, and prefers those who know the fewest lineages, so that the rest stay free.
- Each party has a learner's place, which stays empty if no learner can come.
- The learner's place goes to someone who is learning one of the ceremony's lineages and has had the fewest turns. Between equals, the service picks the first by id. The learner is booked like anyone else, and only the elder can take the place away.
- A party may have fewer singers and musicians than the host asked for, but only by the elder's decision. It never lacks a lineage.
- The elder may send a party of any size by hand, with anyone as its learner.
- The elder can't stop recognizing someone on whom a party depends, until that party is changed or the engagement is given up.
- Someone can't stop being recorded as singing or playing while a party depends on that. To retire a performer, record them with nothing but a name.

**Absences**
- Someone is absent for a ceremony if an absence overlaps the time from leaving home for it until being home again, by the current travel times. Merely touching is no overlap. So a change to a place can leave someone missing, and isn't refused for that.
- An absence may start in the past, and may overlap others. It's never refused because of a party.
- Someone who is missing stays in the party until the elder takes them out. Every other rule treats them as going, including a learner's turns, except that a learner's attendance leaves that ceremony out.
- `missing=false` filters nothing. A ceremony that is over still shows who was missing.
- An absent performer can't be moved to the learner's place, nor an absent learner given a duty.

**Travel**
- Travel takes no time within a place, the recorded time on a road in either direction, and otherwise the time by way of home.
- A change to a place or a road is refused if it would leave a confirmed party too little time between two ceremonies. That binds the elder too, and comes before `changes_departure`.
- A change to a place can affect a party that is bound elsewhere, if one of its people is coming on from there. An affected engagement stays confirmed.
- A relative may change the time to a place while people are on that road, so long as it doesn't alter whether a confirmed party has set out, and `affects` is then empty. So a longer time gives no warning that a party that has left will be late. A shorter one makes someone whose ceremony there has ended count as home sooner, and they may be booked at once.
- The service only books a party that could still leave home in time. The elder, who may know that people are already nearby, isn't held to that in a decision written by hand.
- A ceremony's last moment is still in time for the direct road from it. People keep the places that they were given by then.
- A party sets out when it has to leave home, or sooner if one of its people can't be home by then. Someone who can't get home between two ceremonies sets out for the second when the first ends. Someone who was called back too late for a party that they're still in has set out for it already.
- Someone who has set out and is called back gets the time for the whole way home, however far they had gone. If they were between two places, they first get the time to reach the second, however often its ceremony was moved meanwhile. That goes by the road's time as it is at the call-back. They keep their places in other parties, and the elder may still send them by hand.

**Proposals**
- Any waiting invitation can have proposals, though only a patron's can offer to give something up.
- A proposal's effects cover the engagements that its decision names, and don't list the waiting invitations that it lets in. The people whom it frees may be booked for those, as after any change.
- If the family can divide with no party left shorter, only such divisions are proposed. Otherwise smaller parties come first, and then giving up. There are at most three of each kind, with different leads or different engagements given up.
- Whose party a proposal makes smaller, and who gets the people left over, goes by rank and not by who asked first. The lowest rank goes short first, even if that can't make the waiting invitation's party full. The elder is also shown ways in which only that invitation goes short.
- In each party that a proposal changes, an empty learner's place goes to the learner with the fewest turns whom the party can spare, counting the people who are free. Between equals, it goes to one who has no duty there. Turns are counted from the diary as it stands.
- A learner who could lead gets the learner's place in the first proposal of each kind. A later one may offer them as its lead, so that the elder keeps a choice of leads.
- No party is left with fewer singers or musicians for a learner's sake, even if it has more than the host asked for. Nobody is taken from another party for that, even one in which the same proposal has just put them.
- Only engagements that clash directly are offered up, and a party that has set out is left alone.
- A decision that has a `revision` is held to a proposal's limits on time, even if the elder wrote it by hand.
- The search has a limited effort. `was_cut_short` says that it ran out, so that there may be a better way than those shown. That's usual when a family of 20 or more has too few singers or musicians.
- A proposal can't be approved after any change to the records, the absences or the diary, after one of its parties has set out or should have, or after the end of a ceremony whose direct road it relies on. A try that books nothing isn't a change.

**Cover**
- A confirmed engagement with someone missing has proposals until its party sets out, and is then left to the elder's hand. Each takes out everyone who's missing.
- If free people can take over their duties, only that is proposed, with a choice of up to three leads if the lead is missing. People who are already in the party don't count as free.
- That cover also fills an empty learner's place, but leaves everyone else's duties as they are. So a learner who already sings, plays or recites in the party isn't moved to it, and it may stay empty or go to someone with more turns.
- Otherwise cover follows the rules for a waiting invitation from that host. The party counts as smaller only against the singers and musicians that it has now, and a missing learner needs no replacement.
- A singer or musician beyond what the host asked for is replaced if free people can take over every missing person's duties. Otherwise the party doesn't count as smaller without them, so no other host loses anyone for their sake.
- A lead who isn't missing is never replaced just to give the elder a choice of leads.

**Accounts and limits**
- Every relative sees the whole diary. One who forgets their password is removed and added again by the elder.
- Starting the server with a new `ELDER_NAME` adds a successor, who can then remove the former elder's account. The successor needs a name that has never been used. With a relative's, the server logs a warning and carries on.
- Lineages, performers, patrons, places and roads can be changed but not deleted.
- There may be 200 performers, 5,000 each of lineages, patrons, places and absences, 20,000 roads, and 500 open ceremonies to come. A performer may know 500 lineages and be learning 500.
- A ceremony lasts at most 14 days, and asks for at most 12 lineages, 20 singers and 20 musicians. A road or the way from home takes at most three days. An absence lasts at most 366 days, and its note has at most 120 characters.
