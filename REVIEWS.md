# Reviews

## 2027-01-09, of c1d5399

### What was tried
All of this ran against the built server, and found one bug.
- 400 random small families, with 17,000 requests for proposals, 1,200 approvals and 2,000 moves. Bookings, `missing`, refused moves and the kind of division proposed matched trying every arrangement, and each diary survived `kill -9`.
- Strangers, relatives, a removed relative, 230 accounts and a successor. Repeats with an `Idempotency-Key`, also across a restart. Twenty moves at once to the same time, and twenty invitations.
- Years 0 and 9999, offsets, leap seconds, unknown and repeated fields, contradictory decisions, bad queries, and paging through a full diary.
- 200 performers, 4,990 absences and 500 ceremonies, with 498 released at once, by a withdrawal and by a ceremony's end. The slowest request took about a second.
- Moves, call-backs and changes to places while people are on the road.

### Bug: after a small postponement, someone between two places counts as home too soon
**Input.** Mamadou is the only performer, and no ceremony asks for a singer or musician. Kita is 180 minutes from home, Kangaba 120 and Bamako 0. The road from Kita to Kangaba takes 200.
1. He's confirmed for Kita from 10:00 to 12:00, and for Kangaba from 15:20 to 17:20. A wedding in Bamako at 17:10 waits.
2. At 15:05, while he's on the road to Kangaba, the elder moves that ceremony to 17:00 to 19:00. He carries on.
3. At 15:06 the elder gives it up, or moves it again, to the next week.

**The right answer.** The Bamako wedding goes on waiting, as it does if step 2 is left out. He reaches Kangaba at 15:20, and can't be home before 17:20. NOTES.md says that people who are called back between two places "first get the time to reach the second", and rules 10 and 18 forbid booking them before they can be home.

**What the program did.** It confirmed the Bamako wedding with Mamadou, for a time when he's still on the road, and gave no warning.

Those times ran on the tests' simulated clock. To see it on the built server in five minutes, put both places 2 minutes from home and 3 apart. Let the first ceremony end at T, the second start at T+3:00, and Bamako's at T+4:15. At T+2:03, move the second to T+4:00, and then give it up.

### For the owner to decide
Each of these was seen. They follow from a gap that NOTES.md or README.md names, and could hurt someone.
1. **A move can leave a ceremony that its party can't reach, with no warning.** A wedding ten hours away was moved to start in an hour. So was one at home, whose only reciter had just been called back and was ten hours from home. Both replies were `confirmed`, with nobody `missing`. Should the move be refused, or the reply say so?
2. **A mistyped move can't be undone.** The elder moved next week's wedding, ten hours away, to today, and at once moved it back. Mamadou never left, but counted as away for ten hours. A patron's ceremony at home in three hours then waited as `short_of_people`, with no proposals and no hint why. Only a decision by hand gets round that.
3. **A move can leave a ceremony with nobody to recite.** It was moved to a day when the only reciter was absent. It stayed `confirmed` with him `missing`, and had no proposals.
4. **A move onto a waiting patron's time doesn't mention the patron,** though it takes their only reciter. A proposal would show that in `ahead_of`.
5. **Correcting a place's time doesn't reach someone who was already called back from it.** Mamadou was called back from a place recorded as 60 minutes away, which was then corrected to 600. He was booked at home for two hours later.
6. **A longer time gives no warning that a party on the road will be late.** A relative changed 180 minutes to 600 an hour before the ceremony, and `affects` was empty.
7. **Someone who has set out can be booked at home, if a road from there is quicker than the time from home.** Mamadou counted as three hours into a ten-hour journey to Kayes, and the road from Bamako (0 minutes from home) to Kayes was recorded as five. He was confirmed for Bamako in ten minutes.
8. **Any relative can withdraw a patron's waiting invitation, and the elder can't undo it.** Entering it again loses its place in the order of entry.

## 2027-01-09, a second review, of 661456d

The code is the same as above, so that bug and those questions are still open. This review looked elsewhere, and found two more bugs. Neither loses data or double-books anyone.

### What was tried
All of this ran against the built server.
- One decision that names several engagements, in each order, after a party has set out. Learners, stand-ins and absent people in proposals.
- Families of 12 to 40, with 1,370 requests for proposals. For 890 of them, the ceremonies were all at one time, and an exact solver checked the answer. It found no missed way to keep every party full, or to keep every engagement, even in the 115 that were `was_cut_short`. In the others, all 460 approvals were accepted, and left nobody missing from the party that they were for.
- Data saved by the servers of e0aa1e1, 31fe98e and 57e2d95, after a clean stop and after `kill -9`. It opened unchanged, sessions still worked, and an invitation whose hold had ended meanwhile was booked.
- A second server on the same data, data behind a link, and data files that were missing or cut short. After a clean stop, a journal that's cut short is refused. After `kill -9`, the library takes that for an unfinished write, logs a line and opens with what's left.
- Changing a password, logging out, removing a relative and adding them again, names that differ only in case or in how an accent is written, and two people with one `Idempotency-Key`.
- Fractions of a second, N'Ko, control characters and nulls, the 201st performer, the order of 300 ids across connections and restarts, and README.md's example.
- 495 confirmed parties of 40 with the longest ids, and one decision that names them all. The slowest request took a second.

### Bug 1: a decision's order can keep someone away for a journey that they never began
**Input.** Mamadou is the only performer, and no ceremony asks for a singer or musician. Kita is 180 minutes from home, Kayes 600 and Bamako 0. The road from Kita to Kayes takes 420.
1. He's confirmed for Kita from 10:00 to 12:00, and for Kayes from 19:00 to 21:00. A wedding in Bamako from 12:00 to 14:00 waits.
2. Just after 07:00, when he has left for Kita, the elder calls off the whole trip with one decision: `{"give_up":["KITA","KAYES"]}`.

**The right answer.** The Bamako wedding is confirmed with Mamadou, as it is if the same decision lists Kayes first. He has set out only for Kita, and counts as home just after 10:00. The party for Kayes doesn't have to leave until 09:00. NOTES.md counts someone who is called back as having set out for another party only if "they're still in" it, and this decision takes him out of both.

**What the program did.** It counted him as away until 17:00, the whole way home from Kayes. The wedding went on waiting as `short_of_people`, with no proposals, also after a restart. So the family would turn down a host whom it could serve. The same happens when one decision's `parties` replace him at both, with Kita first.

To see it in seconds, let Kita start three hours and two seconds from now, keep the other times relative to that, and wait three seconds before step 2.

### Bug 2: a proposal takes away a learner's turn, though another singer is free
**Input.** All ceremonies are in Bamako at the same time, and ask for no musician. Mamadou knows Keïta and Traoré.
1. A wedding that requires Traoré and asks for no singer is confirmed with Mamadou.
2. The elder records Kandia, who knows Traoré; Sira, who sings and is learning Keïta; and Ami, who sings and knows Diabaté.
3. A patron's ceremony requires Keïta and asks for one singer. It waits, and the elder asks for its proposals.

**The right answer.** Mamadou recites, Ami sings, and Sira has the learner's place, as the service books them if step 1 is left out. NOTES.md says that the place "stays empty if no learner can come", and goes to the learner who "has had the fewest turns". Sira can come, and the party can do without her singing.

**What the program did.** The only proposal made Sira the singer, left Ami at home, and left the learner's place empty. So the ceremony wouldn't count in Sira's attendance.

Cover does the same. A party with no learner lost its singer to an absence. Its only proposal made Sira the singer, who had had no turns, and gave the learner's place to Fanta, who had had three. Ami was free.

### For the owner to decide
Each of these was seen. They follow from a rule or a gap that NOTES.md or README.md names, and could hurt someone.
1. **A proposal can take a party's stand-in, and leave it only the person who is ill.** A patron asked for one singer. Ami fell ill, and the elder added Fanta by hand and left Ami in the party. The only proposal for an ordinary wedding then took Fanta, and showed no `short` for the patron, since Ami counts as going. It did list the patron in `ahead_of`. Should someone who is missing count toward a full party?
2. **A proposal can take a waiting patron's only reciter, with nothing in `ahead_of`.** The patron's ceremony was from 15:00 to 18:00, and lacked only a singer. A proposal for a wedding from 09:00 to 12:00 moved that reciter into a third party, from 10:00 to 16:00. Once it was approved and a singer was recorded, the patron's only proposal was to give that third engagement up. Should `ahead_of` cover every party that a proposal changes?
3. **Using an absence's id twice silently ends the first absence.** Mamadou's illness was recorded as `fever`, and then Ami's was too. The reply was 200 with nothing in `affects`, and the service at once confirmed a waiting wedding with Mamadou, for a day when he was ill. Should a `PUT` that names another performer be refused?
4. **Putting off a trip depends on which ceremony is moved first.** In bug 1's diary, the elder moved both ceremonies to a later week. With Kayes first, the Bamako wedding was confirmed. With Kita first, it went on waiting, since Mamadou then counted as having set out for Kayes. Unlike bug 1, that's what NOTES.md says, but the elder has no way to move both at once.
