// What the elder records about the family and its patrons.
import json { Json }
import unicode

// An id that the family chooses, such as "keita-kangaba".
pub type Id = Text
  where 1 <= it.size <= 40 and it.bytes.all(byte => byte is 'a'..='z' | '0'..='9' | '-'),
    "must be 1 to 40 lower-case letters, digits and hyphens"

pub type LineageId = Id

pub type Name = Text
  where it.char_count() <= 120 and not unicode.trim(it).is_empty(), "must have 1 to 120 characters"

// One branch of a family's history. Knowing one branch says nothing about knowing another.
pub data Lineage { family: Name, branch: Name? = none }
pub Lineage is Json
