// An engagement is a ceremony that the family is invited to, and what became of the invitation.
import ./records { Lineages, Name, PatronId }
import ./travel { Visit }

pub type EngagementId = Text

pub type Occasion = wedding | naming | other

pub type Seats = Int where 0 <= it <= 20

pub data Ceremony {
  occasion: Occasion,
  host: Name,
  patron: PatronId?,
  visit: Visit,
  lineages: Lineages,
  singers: Seats,
  musicians: Seats,
}

// `by` is an account's id.
pub data Signature { by: Text, at: Moment }

pub type Status = waiting | withdrawn(Signature)

pub data Engagement { ceremony: Ceremony, status: Status }
