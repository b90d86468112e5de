// An advisory marks down a period of a sensor's points, whether or not they've arrived yet.
import json { Json }
import ./checks { Severity }

// Nobody can vouch for readings that they haven't seen, so there's no `good`.
pub type AdvisoryVerdict = suspect | bad | withdrawn

pub AdvisoryVerdict is Json

// One revision of an advisory. With no `series` it's on every channel, and with no `to` it has no
// end.
pub data Advisory {
  series: Text?,
  from: Moment,
  to: Moment?,
  verdict: AdvisoryVerdict,
  reason: Text,
  technician: Text,
  made_at: Moment,
}

// What it takes to apply a standing advisory.
pub data Notice { id: Int, series: Text?, from: Moment, to: Moment?, severity: Severity }

// It's none for a withdrawal.
pub fn Advisory.notice(self, id: Int) -> Notice? {
  severity: Severity = match @verdict {
    :suspect => :suspect
    :bad => :bad
    :withdrawn => return none
  }

  Notice { id, series: @series, from: @from, to: @to, severity }
}

pub fn Notice.has_ended(self, time: Moment) -> Bool { @to is some(end) and end <= time }

pub spec fn Notice.covers(self, time: Moment) -> Bool {
  @from <= time and (if @to is some(end) { time < end })
}
