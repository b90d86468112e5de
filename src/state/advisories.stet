// Looks up a sensor's advisories and their revisions.
part of state

pub fn State.next_advisory_id(self, sensor: Str) -> Int {
  last = @advisories.all().under(sensor).reversed().first() else return 1
  last.key().1 + 1
}

// The number of an advisory's latest revision, and that revision.
pub fn State.latest_revision(self, sensor: Str, id: Int) -> (Int, Advisory)? {
  row = try @advisories.all().under((sensor, id)).reversed().first()
  (row.key().2, row.value())
}

pub fn State.is_replaced(self, key: RevisionKey) -> Bool {
  (sensor, id, revision) = key
  @advisories.has((sensor, id, revision + 1))
}

// One for each of the sensor's standing advisories, in order of id.
pub fn State.notices(self, sensor: Str) -> List<Notice> {
  claim identical(result, standing_advisories(@advisories, sensor))

  var notices = List<Notice>(), done: Int? = none
  for row in @advisories.all().under(sensor).reversed() {
    invariant every notice: Notice {
      notices.has(notice)
        == (stands(@advisories, sensor, notice) and done is some(last) and last <= notice.id)
    }

    invariant notices.strictly_sorted((a, b) => a.id > b.id)
    invariant every key: RevisionKey {
      if key.0 == sensor and @advisories.row(key) is not none {
        if _rest.rows_left().get(key) is none {
          done is some(last) and last <= key.1
        } else {
          done is not some(last)
            or key.1 < last
            or (key.1 == last and not is_latest(@advisories, key))
        }
      }
    }

    id = row.key().1
    if id != done and row.value().notice(id) is some(notice) { notices.push(notice) }
    done = id
  }

  notices.reverse()
  proof same_members_sorted(
    notices,
    standing_advisories(@advisories, sensor),
    (a, b) => a.id < b.id,
  )
  notices
}
