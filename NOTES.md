# Notes

## Open questions about the spec
Each has the answer that the program gives today.
- **When is an engagement confirmed?** As soon as a full party can be formed from people who are free. Otherwise the invitation waits.
- **Which obligations come first?** The elder ranks the patrons, and other hosts come after them all. Between equals, the invitation that was entered first comes first.
- **Is the learner's place a requirement?** No. Each party has one, and it stays empty if no learner can come.
- **What if the elder stops recognizing someone on whom a party depends?** The change is refused until the elder has changed that party or given the engagement up.

## Rules that must always hold
1. Every party has someone whom the elder recognizes as knowing each required lineage.
2. A confirmed engagement is never given up, or its party changed, without the elder's approval.
3. Attending as a learner never qualifies anyone to lead. Only the elder's recognition does.
4. Nobody is expected at two ceremonies without the time to travel between them.
5. No proposal gives up an obligation for one that doesn't come before it.
6. An invitation that was accepted for entry is never lost, or changed into another.
