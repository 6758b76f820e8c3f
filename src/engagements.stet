// An engagement is a ceremony that the family is invited to, and what became of the invitation.
import json { Json }
import server/store
import ./records { LineageId, Lineages, Name, PatronId, PerformerId }
import ./soundness { goes }
import ./travel { Visit }

pub type EngagementId = Text

pub type Occasion = wedding | naming | other

pub type Seats = Int where 0 <= it <= 20

pub data Ceremony {
  occasion: Occasion,
  host: Name,
  patron: PatronId?,
  visit: Visit,
  lineages: Lineages,
  singers: Seats,
  musicians: Seats,
}

// A reciter may also be one of the singers or musicians.
pub data Party {
  reciters: Map<LineageId, PerformerId> = Map(),
  singers: List<PerformerId> = [],
  musicians: List<PerformerId> = [],
  learner: PerformerId? = none,
}

pub Party is Json

// Everyone but the learner.
pub fn Party.performers(self) -> Set<PerformerId> {
  Set.of(@reciters.values() + @singers + @musicians)
}

pub fn Party.people(self) -> Set<PerformerId> {
  claim every person: PerformerId { result.has(person) == goes(self, person) }

  var people = @performers()
  if @learner is some(learner) { people.add(learner) }
  people
}

pub fn Party.without(self, leaving: Set<PerformerId>) -> Party {
  claim every person: PerformerId {
    if goes(result, person) { goes(self, person) and not leaving.has(person) }
  }

  var rest = copy self
  rest.reciters.retain((_, person) => not leaving.has(person))
  rest.singers.retain(person => not leaving.has(person))
  rest.musicians.retain(person => not leaving.has(person))
  if @learner is some(learner) and leaving.has(learner) { rest.learner = none }
  rest
}

// Whoever recites the host's own lineage leads.
pub fn Party.lead(self, ceremony: Ceremony) -> PerformerId? { @reciters.get(ceremony.lineages[0]) }

// What a party lacks of what the invitation asked for.
pub data Shortage { lineages: List<LineageId>, singers: Int, musicians: Int }

pub fn Shortage.is_empty(self) -> Bool {
  @lineages.is_empty() and @singers == 0 and @musicians == 0
}

pub fn Party.shortage(self, ceremony: Ceremony) -> Shortage {
  Shortage {
    lineages: ceremony.lineages.filter(lineage => not @reciters.has(lineage)),
    singers: max(ceremony.singers - @singers.size, 0),
    musicians: max(ceremony.musicians - @musicians.size, 0),
  }
}

// `by` is an account's id.
pub data Signature { by: Text, at: Moment }

pub type Status = waiting | confirmed(Party) | withdrawn(Signature) | given_up(Signature)

pub data Engagement { ceremony: Ceremony, status: Status }

// Earlier releases kept a mark here for what retries.stet now does.
pub Engagement is store.Row { removed = ["has_lapsed"] }

pub fn Engagement.party(self) -> Party? {
  if @status is :confirmed(party) { party } else { none }
}

// New parties for some engagements, and others to give up. It takes effect whole or not at all.
pub data Decision { parties: Map<EngagementId, Party>, give_up: List<EngagementId> }

pub fn Decision.engagements(self) -> List<EngagementId> { @parties.keys() + @give_up }
