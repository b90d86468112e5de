// An advisory marks down a period of a sensor's points, whether or not they've arrived yet.
import json { Json }

// Nobody can vouch for readings that they haven't seen, so there's no `good`.
pub type Verdict = suspect | bad | withdrawn

pub Verdict is Json

// One revision of an advisory. With no `series` it's on every channel, and with no `to` it has no
// end.
pub data Advisory {
  series: Text?,
  from: Moment,
  to: Moment?,
  verdict: Verdict,
  reason: Text,
  technician: Text,
  made_at: Moment,
}
