// These lemmas lead from the stored revisions of advisories to Expected's notices.
part of rating

proof fn verdict_has_a_notice(
  state: State,
  key: RevisionKey,
  own: History,
  series: Str,
  time: Moment,
) {
  spec notices = own.advisories_on(standing_advisories(state.advisories, key.0), series, time)
  claim if verdict_on(state, key, own.recipe, series, time) is some(:suspect | :bad) {
    state.advisories.row(key)?.notice(key.1) is some(notice) and notices.has(notice)
  }
}

proof fn others_still_stand(unadvised: State, state: State, sensor: Str, id: Int, asked: Str) {
  require is_without_advisory(unadvised, state, sensor, id)

  spec left = standing_advisories(unadvised.advisories, asked)
  spec all = standing_advisories(state.advisories, asked)
  claim every notice: Notice {
    left.has(notice) == (all.has(notice) and (asked != sensor or notice.id != id))
  }

  claim if asked != sensor or all.all(notice => notice.id != id) { identical(left, all) }

  if asked != sensor or all.all(notice => notice.id != id) {
    same_members_sorted(left, all, (a, b) => a.id < b.id)
  }
}
