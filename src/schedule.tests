type Step = Int where 0 <= it <= 12

fn at(step: Int) -> Moment { Moment.epoch() + 1us * step }

// A length of 0 stands for no end.
fn end_of(start: Step, length: Step) -> Moment? {
  if length == 0 { none } else { at(start + length) }
}

test "a schedule agrees with a look at every advisory" (
  periods: List<(Step, Step)>,
  asked: (Step, Step),
) {
  notices = List.filled_by(periods.size, id => {
    (start, length) = periods[id]
    Notice { id, series: none, from: at(start), to: end_of(start, length), severity: :bad }
  })

  schedule = Schedule(notices)
  var counts = List<Int>()
  for step in 0..=25 {
    wanted = notices.filter(notice => {
      (start, length) = periods[notice.id]
      start <= step and (length == 0 or step < start + length)
    })

    expect schedule.covering(at(step)) == wanted
    counts.push(wanted.size)
  }

  (from, length) = asked
  within = counts[from..if length == 0 { counts.size } else { from + length }]
  expect schedule.most_at_once(at(from), end_of(from, length)) == within.max()
  expect schedule.lanes.size == counts.max()
}
