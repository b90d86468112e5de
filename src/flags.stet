// How a point gets its flag from what was found out about it. This is the code that runs, and it's
// proved to match the definition in facts.stet.
import json { Json }
import ./advisories { Notice }
import ./checks { Outcome, Severity }
import ./samples { Value }

part facts, proofs/flags

// From best to worst. `unchecked` means that nothing was found wrong, but not all was looked at.
pub table Flag | doubt: Int {
  good         | 0
  unchecked    | 1
  suspect      | 2
  bad          | 3
}

pub Flag is Json

// The claims about flags all compare them by `doubt`.
claim Flag.good.doubt < Flag.unchecked.doubt < Flag.suspect.doubt < Flag.bad.doubt

pub fn Flag.is_as_good_as(self, other: Flag) -> Bool { @doubt <= other.doubt }

fn worst(flags: [Flag]) -> Flag {
  claim every flag in flags { flag.doubt <= result.doubt }
  claim result is :good or flags.has(result)

  flags.max_by(flag => flag.doubt) else :good
}

// What a technician decided about a point. `withdrawn` hands it back to the checks.
pub table RulingVerdict | flag: Flag? {
  good                  | :good
  suspect               | :suspect
  bad                   | :bad
  withdrawn             | none
}

pub RulingVerdict is Json

// The claims about rulings all go by `flag`, which is the one that the technician said.
claim every verdict: RulingVerdict { (verdict.flag?.name else "withdrawn") == verdict.name }

// `value` is the one that the technician ruled on.
pub data Ruling {
  verdict: RulingVerdict,
  value: Value?,
  reason: Text,
  technician: Text,
  made_at: Moment,
}

// The value to use if a channel's readings conflict. Calling one bad doesn't make it the real one.
pub fn Ruling.chosen_value(self) -> Value? {
  if @verdict is :good | :suspect { @value } else { none }
}

pub data CheckResult { name: Text, severity: Severity, outcome: Outcome }

pub type Cause = failed | not_enough_data | no_checks | conflict | undefined | ruling | advisory

// One reason for a point's flag.
pub data Mark { series: Text, cause: Cause, check: Text? = none, advisory: Int? = none, flag: Flag }
pub Mark is Json

// What was found out about one series at one time. A channel has no `inputs`, and a derived value's
// are positions in its lineage.
pub data Finding {
  series: Text,
  inputs: List<Size> = [],
  value: Value?,
  checks: List<CheckResult>,
  ruling: Ruling? = none,
  advisories: List<Notice> = [],
}

fn Finding.ruled_flag(self) -> Flag? { (try @ruling).verdict.flag }

// A ruling takes the place of the checks only on the value that the technician saw.
fn Finding.is_overruled(self) -> Bool { @ruled_flag() is not none and @ruling?.value == @value }

fn Finding.is_channel(self) -> Bool { @inputs.is_empty() }

// An advisory only adds its mark, and no ruling lifts it.
pub fn Finding.marks(self) -> List<Mark> {
  claim every mark in result { @facts().call_for(mark) }
  claim every mark: Mark {
    if @facts().call_for(mark) { result.has(mark) }
  }

  @unadvised_marks() + @advisories.map(notice => advisory_mark(@series, notice))
}

fn advisory_mark(series: Str, notice: Notice) -> Mark {
  Mark { series, cause: :advisory, advisory: notice.id, flag: flag_for(notice.severity) }
}

// A ruling can't give a point a value. One that was made on another value can only add doubt.
fn Finding.unadvised_marks(self) -> List<Mark> {
  if @value is none {
    cause: Cause = if @is_channel() { :conflict } else { :undefined }
    return [Mark { series: @series, cause, flag: :bad }]
  }

  flag = @ruled_flag() else return @marks_from_checks()
  ruled = Mark { series: @series, cause: :ruling, flag }
  if @is_overruled() { return [ruled] }
  if flag is :good { @marks_from_checks() } else { @marks_from_checks() + [ruled] }
}

// A derived value needs no checks of its own to be good, since its inputs have had theirs.
fn Finding.marks_from_checks(self) -> List<Mark> {
  if @is_channel() and @checks.is_empty() {
    return [Mark { series: @series, cause: :no_checks, flag: :unchecked }]
  }

  @checks.filter_map(check => check.mark(@series))
}

pub fn marks_of(lineage: [Finding]) -> List<Mark> {
  claim every mark: Mark {
    result.has(mark) == any finding in lineage { finding.facts().call_for(mark) }
  }

  lineage.flat_map(finding => finding.marks())
}

fn CheckResult.mark(self, series: Str) -> Mark? {
  claim every mark: Mark {
    (result == mark) == (mark.series == series and @calls_for(mark))
  }

  match @outcome {
    :passed => none
    :not_enough_data => Mark { series, cause: :not_enough_data, check: @name, flag: :unchecked }
    :failed => Mark { series, cause: :failed, check: @name, flag: flag_for(@severity) }
  }
}

table flag_for(severity: Severity) -> Flag {
  :suspect => :suspect
  :bad     => :bad
}

// The flag before its inputs' are counted. It's read off the marks, so that the two can't disagree.
fn Finding.own_flag(self) -> Flag {
  claim result == @facts().flag()
  claim result is :good or @facts().explain(result)

  proof flag_has_a_mark(@facts(), @series)
  worst(@marks().map(mark => mark.flag))
}

// The flag of each series in a lineage, at one time.
pub fn rate(lineage: [Finding]) -> List<Flag> {
  claim result.size == lineage.size
  claim every at in 0..lineage.size { is_rated(lineage[at], result[at], result[..at]) }

  // A derived value is never rated better than any of its inputs.
  claim every at in 0..lineage.size {
    every input in lineage[at].inputs { input < at and result[at].doubt >= result[input].doubt }
  }

  // A flag that isn't good comes from a mark.
  claim every flag in result { flag is :good or is_explained(flag, lineage) }

  var flags = List<Flag>()
  for finding in lineage { flags.push(finding.flag_after(flags)) }

  flags
}

fn Finding.flag_after(self, earlier: [Flag]) -> Flag {
  require @inputs.all(input => input < earlier.size)
  claim is_rated(self, result, earlier)
  claim result is :good or earlier.has(result) or @facts().explain(result)

  worst([@own_flag(), worst(@inputs.map(input => earlier[input]))])
}
