# Reviews

## 2027-01-09, of c1d5399

### What was tried
All of this ran against the built server, and found one bug.
- 400 random small families, with 17,000 requests for proposals, 1,200 approvals and 2,000 moves. Bookings, `missing`, refused moves and the kind of division proposed matched trying every arrangement, and each diary survived `kill -9`.
- Strangers, relatives, a removed relative, 230 accounts and a successor. Repeats with an `Idempotency-Key`, also across a restart. Twenty moves at once to the same time, and twenty invitations.
- Years 0 and 9999, offsets, leap seconds, unknown and repeated fields, contradictory decisions, bad queries, and paging through a full diary.
- 200 performers, 4,990 absences and 500 ceremonies, with 498 released at once, by a withdrawal and by a ceremony's end. The slowest request took about a second.
- Moves, call-backs and changes to places while people are on the road.

### Bug: after a small postponement, someone between two places counts as home too soon
**Input.** Mamadou is the only performer, and no ceremony asks for a singer or musician. Kita is 180 minutes from home, Kangaba 120 and Bamako 0. The road from Kita to Kangaba takes 200.
1. He's confirmed for Kita from 10:00 to 12:00, and for Kangaba from 15:20 to 17:20. A wedding in Bamako at 17:10 waits.
2. At 15:05, while he's on the road to Kangaba, the elder moves that ceremony to 17:00 to 19:00. He carries on.
3. At 15:06 the elder gives it up, or moves it again, to the next week.

**The right answer.** The Bamako wedding goes on waiting, as it does if step 2 is left out. He reaches Kangaba at 15:20, and can't be home before 17:20. NOTES.md says that people who are called back between two places "first get the time to reach the second", and rules 10 and 18 forbid booking them before they can be home.

**What the program did.** It confirmed the Bamako wedding with Mamadou, for a time when he's still on the road, and gave no warning.

Those times ran on the tests' simulated clock. To see it on the built server in five minutes, put both places 2 minutes from home and 3 apart. Let the first ceremony end at T, the second start at T+3:00, and Bamako's at T+4:15. At T+2:03, move the second to T+4:00, and then give it up.

### For the owner to decide
Each of these was seen. They follow from a gap that NOTES.md or README.md names, and could hurt someone.
1. **A move can leave a ceremony that its party can't reach, with no warning.** A wedding ten hours away was moved to start in an hour. So was one at home, whose only reciter had just been called back and was ten hours from home. Both replies were `confirmed`, with nobody `missing`. Should the move be refused, or the reply say so?
2. **A mistyped move can't be undone.** The elder moved next week's wedding, ten hours away, to today, and at once moved it back. Mamadou never left, but counted as away for ten hours. A patron's ceremony at home in three hours then waited as `short_of_people`, with no proposals and no hint why. Only a decision by hand gets round that.
3. **A move can leave a ceremony with nobody to recite.** It was moved to a day when the only reciter was absent. It stayed `confirmed` with him `missing`, and had no proposals.
4. **A move onto a waiting patron's time doesn't mention the patron,** though it takes their only reciter. A proposal would show that in `ahead_of`.
5. **Correcting a place's time doesn't reach someone who was already called back from it.** Mamadou was called back from a place recorded as 60 minutes away, which was then corrected to 600. He was booked at home for two hours later.
6. **A longer time gives no warning that a party on the road will be late.** A relative changed 180 minutes to 600 an hour before the ceremony, and `affects` was empty.
7. **Someone who has set out can be booked at home, if a road from there is quicker than the time from home.** Mamadou counted as three hours into a ten-hour journey to Kayes, and the road from Bamako (0 minutes from home) to Kayes was recorded as five. He was confirmed for Bamako in ten minutes.
8. **Any relative can withdraw a patron's waiting invitation, and the elder can't undo it.** Entering it again loses its place in the order of entry.
