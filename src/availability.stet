// Who is ill or away.
import json { Json }
import ./records { Id, PerformerId }

pub type AbsenceId = Id

pub type Note = Text where it.char_count() <= 120, "must have at most 120 characters"

pub const longest_absence: Duration = 24h * 366

pub data Absence { performer: PerformerId, starts: Moment, ends: Moment, note: Note? }
  where starts < ends and ends - starts <= longest_absence

pub Absence is Json
