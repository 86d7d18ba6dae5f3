// Who is authorized to approve, and on which days.
import json { Json }
import sql { Row }
import time { Date }

// Both of its ends are included.
pub data Period is Json, Row { first_day: Date, last_day: Date }

// The periods of each account that holds the reviewer role, by its id.
pub type Roster = Map<Int, List<Period>>

pub spec fn is_authorized(roster: Roster, reviewer_id: Int, day: Date) -> Bool {
  roster.get(reviewer_id) is some(periods) and any period in periods {
    period.first_day.day_number() <= day.day_number() <= period.last_day.day_number()
  }
}

pub fn authorizes(roster: Roster, reviewer_id: Int, day: Date) -> Bool {
  claim result == is_authorized(roster, reviewer_id, day)

  periods = roster.get(reviewer_id) else return false
  periods.any(
    period => period.first_day.day_number() <= day.day_number() <= period.last_day.day_number()
  )
}

pub fn authorized_on(roster: Roster, day: Date) -> List<Int> {
  claim every id: Int { result.has(id) == is_authorized(roster, id, day) }

  roster.keys().filter(id => authorizes(roster, id, day))
}
