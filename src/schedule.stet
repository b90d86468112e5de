// Finds which of a sensor's standing advisories cover a time, without looking at all of them.
import ./advisories { Notice }

// A lane's advisories follow one another in time, so it can be searched by halves. There are only
// as many lanes as advisories that ever cover one time.
pub type Schedule { lanes: List<List<Notice>> }

pub fn Schedule.new(take notices: List<Notice>) -> Schedule {
  notices.sort_by_int(notice => notice.from.micros())
  var lanes = List<List<Notice>>()
  for notice in take notices {
    match lanes.find_where(lane => lane[lane.size - 1].has_ended(notice.from)) {
      some(free) => lanes[free].push(notice)
      none => lanes.push([notice])
    }
  }

  Schedule { lanes }
}

// They're in order of id.
pub fn Schedule.covering(self, time: Moment) -> List<Notice> {
  var found = @lanes.filter_map(lane => covering_in(lane, time))
  found.sort_by(notice => notice.id)
  found
}

fn covering_in(lane: [Notice], time: Moment) -> Notice? {
  latest = try lane.get(lane.partition_point(notice => notice.from <= time) - 1)
  if latest.has_ended(time) { none } else { latest }
}

// The most advisories that cover any one time of a period. The number only rises where one starts.
pub fn Schedule.most_at_once(self, from: Moment, to: Moment?) -> Int {
  var most = @covering(from).size
  for lane in @lanes {
    for notice in lane {
      if from < notice.from and (to is not some(end) or notice.from < end) {
        most = max(most, @covering(notice.from).size)
      }
    }
  }

  most
}
