// What the elder records about the family and its patrons.
import json { Json }
import unicode

// An id that the family chooses, such as "keita-kangaba".
pub type Id = Text
  where 1 <= it.size <= 40 and it.bytes.all(byte => byte is 'a'..='z' | '0'..='9' | '-'),
    "must be 1 to 40 lower-case letters, digits and hyphens"

pub type LineageId = Id
pub type PerformerId = Id
pub type PatronId = Id

pub type Name = Text
  where it.char_count() <= 120 and not unicode.trim(it).is_empty(), "must have 1 to 120 characters"

// One branch of a family's history. Knowing one branch says nothing about knowing another.
pub data Lineage { family: Name, branch: Name? = none }
pub Lineage is Json

pub type Repertoire = Set<LineageId> where it.size <= 500, "must have at most 500 lineages"

// `knows` is the elder's recognition. `learning` only earns a learner's place.
pub data Performer {
  name: Name,
  sings: Bool = false,
  plays: Bool = false,
  knows: Repertoire = Set(),
  learning: Repertoire = Set(),
}

pub Performer is Json

pub type Roster = Map<PerformerId, Performer>

// The lineages to recite at a ceremony. The first is the host's own.
pub type Lineages = List<LineageId> where 1 <= it.size <= 12, "must have 1 to 12 lineages"

pub const last_rank = 1_000

// Rank 1 comes first.
pub type Rank = Int where 1 <= it <= last_rank

// A longstanding patron, whose lineages are required at each of their ceremonies.
pub data Patron { name: Name, rank: Rank, lineages: Lineages }
pub Patron is Json
