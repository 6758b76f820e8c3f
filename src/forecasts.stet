// What it means for a proposal's effects to be true, in the words of NOTES.md. Only proofs use
// this, and it calls none of the code that it judges.
import ./authority { is_carried_out }
import ./effects { Effect }
import ./engagements { Decision }
import ./journeys { is_in_party }
import ./records { PerformerId }
import ./state { State }

// The effects name the engagements that the decision does, and whenever it's carried out, each
// says just what became of its engagement.
pub spec fn foretells(effects: [Effect], state: State, decision: Decision) -> Bool {
  effects.map(effect => effect.engagement) == decision.parties.keys() + decision.give_up
    and every effect in effects {
      every after: State {
        if is_carried_out(state, after, decision, effect.engagement) {
          came_true(effect, state, after)
        }
      }
    }
}

pub spec fn came_true(effect: Effect, before: State, after: State) -> Bool {
  was = before.engagements.row(effect.engagement) else return false
  now = after.engagements.row(effect.engagement) else return false
  has_outcome = match effect.outcome {
    :booked => was.status is :waiting and now.status is :confirmed(_)
    :changed => was.status is :confirmed(_) and now.status is :confirmed(_)
    :given_up => now.status is :given_up(_)
  }

  has_people = every person: PerformerId {
    effect.joining.has(person) == (is_in_party(now, person) and not is_in_party(was, person))
      and effect.leaving.has(person) == (is_in_party(was, person) and not is_in_party(now, person))
  }

  ceremony = was.ceremony
  has_shortage = if now.status is :confirmed(party) {
    (effect.short?.lineages else []) == ceremony.lineages.filter(it => not party.reciters.has(it))
      and (effect.short?.singers else 0) == max(ceremony.singers - party.singers.size, 0)
      and (effect.short?.musicians else 0) == max(ceremony.musicians - party.musicians.size, 0)
  } else {
    effect.short is none
  }

  effect.host == ceremony.host
    and effect.patron == ceremony.patron
    and has_outcome
    and has_people
    and has_shortage
}
