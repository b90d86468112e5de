// Finds which of a sensor's standing advisories cover a time, without looking at all of them.
import ./advisories { Notice }

// A lane's advisories follow one another in time, so it can be searched by halves. There are only
// as many lanes as advisories that ever cover one time.
pub type Schedule { lanes: List<List<Notice>>, pub readonly notices: ProofOnly<List<Notice>> }
  claim every lane in @lanes { is_lane(lane) }
  claim is_permutation(@lanes.flat_map(lane => lane), @notices)

spec fn is_lane(notices: [Notice]) -> Bool {
  every later in 0..notices.size {
    every earlier in 0..later {
      notices[earlier].from <= notices[later].from
        and notices[earlier].has_ended(notices[later].from)
    }
  }
}

pub spec fn is_in_id_order(notices: [Notice]) -> Bool {
  notices.strictly_sorted((a, b) => a.id < b.id)
}

pub fn Schedule.new(notices: List<Notice>) -> Schedule {
  claim identical(result.notices, notices)

  by_start = notices.sorted_by(notice => notice.from)
  var lanes = List<List<Notice>>()
  for done, notice in by_start {
    invariant every lane in lanes { is_lane(lane) }
    invariant every lane in lanes {
      every placed in lane { done > 0 and placed.from <= by_start[done - 1].from }
    }

    invariant is_permutation(lanes.flat_map(lane => lane), by_start[..done])

    match lanes.find_where(lane => lane[lane.size - 1].has_ended(notice.from)) {
      some(free) => {
        spec before = lanes
        lanes[free].push(notice)
        proof one_lane_grows(before, lanes, free, notice)
      }
      none => lanes.push([notice])
    }
  }

  Schedule { lanes, notices: proof_only(notices) }
}

proof fn one_lane_grows(before: [List<Notice>], after: [List<Notice>], at: Int, added: Notice) {
  require 0 <= at < before.size, after.size == before.size
  require identical(after[at], before[at] + [added])
  require identical(after[..at], before[..at]), identical(after[at + 1..], before[at + 1..])
  claim is_permutation(after.flat_map(lane => lane), before.flat_map(lane => lane) + [added])

  (left, right) = (before[..at].flat_map(lane => lane), before[at + 1..].flat_map(lane => lane))
  prove identical(before.flat_map(lane => lane), left + before[at] + right)
  prove identical(after.flat_map(lane => lane), left + after[at] + right)
}

// They're in order of id.
pub fn Schedule.covering(self, time: Moment) -> List<Notice> {
  claim result.size == count_at(@notices, time)
  claim if is_in_id_order(@notices) {
    identical(result, @notices.filter(notice => notice.covers(time)))
  }

  var found = List<Notice>()
  for done, lane in @lanes {
    invariant identical(
      found,
      @lanes[..done].flat_map(each => each).filter(notice => notice.covers(time)),
    )

    if covering_in(lane, time) is some(notice) { found.push(notice) }
  }

  spec wanted = @notices.filter(notice => notice.covers(time))
  prove is_permutation(found, wanted)
  found.sort_by(notice => notice.id)

  // Sorting leaves as many notices as are wanted.
  proof permutation_size(found, wanted)
  prove if is_in_id_order(@notices) { identical(found, wanted) } by { prove is_in_id_order(wanted) }

  found
}

fn covering_in(lane: [Notice], time: Moment) -> Notice? {
  proved require is_lane(lane)
  claim identical(
    lane.filter(notice => notice.covers(time)),
    if result is some(only) { [only] } else { [] },
  )

  latest = try lane.get(lane.partition_point(notice => notice.from <= time) - 1)
  if latest.has_ended(time) { none } else { latest }
}

// The most advisories that cover any one time of a period. The number only rises where one starts.
pub fn Schedule.most_at_once(self, from: Moment, to: Moment?) -> Int {
  claim every time: Moment {
    if is_between(time, from, to) { count_at(@notices, time) <= result }
  }

  claim any time: Moment {
    (time == from or is_between(time, from, to)) and count_at(@notices, time) == result
  }

  starts = @lanes.flat_map(lane => lane.map(notice => notice.from))
  prove every notice in @notices { starts.has(notice.from) }

  var most = @covering(from).size
  for done, start in starts {
    invariant count_at(@notices, from) <= most
    invariant every time in starts[..done] {
      if is_between(time, from, to) { count_at(@notices, time) <= most }
    }

    if is_between(start, from, to) { most = max(most, @covering(start).size) }
  }

  prove every time: Moment {
    if is_between(time, from, to) { count_at(@notices, time) <= most }
  } by {
    count_rises_at_a_start(@notices, from, time)
  }

  most
}

fn is_between(time: Moment, from: Moment, to: Moment?) -> Bool {
  from <= time and (to is not some(end) or time < end)
}

pub spec fn count_at(notices: [Notice], time: Moment) -> Int {
  notices.filter(notice => notice.covers(time)).size
}

proof fn count_rises_at_a_start(notices: [Notice], from: Moment, time: Moment) {
  require from <= time
  claim count_at(notices, time) <= count_at(notices, from) or any notice in notices {
    from <= notice.from <= time and count_at(notices, time) <= count_at(notices, notice.from)
  }

  decreases time.micros() - from.micros()

  if from < time and not notices.any(notice => notice.from == time) {
    prove count_at(notices, time) <= count_at(notices, time - 1us)
    count_rises_at_a_start(notices, from, time - 1us)
  }
}
