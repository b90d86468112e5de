// How a point gets its flag from what was found out about it.
import json { Json }
import ./checks { Outcome, Severity }
import ./samples { Value }

// From best to worst. `unchecked` means that nothing was found wrong, but not all was looked at.
pub table Flag | doubt: Int {
  good         | 0
  unchecked    | 1
  suspect      | 2
  bad          | 3
}

pub Flag is Json

pub fn Flag.is_as_good_as(self, other: Flag) -> Bool { @doubt <= other.doubt }

fn worst(flags: [Flag]) -> Flag {
  claim every flag in flags { flag.doubt <= result.doubt }
  claim result is :good or flags.has(result)

  flags.max_by(flag => flag.doubt) else :good
}

// What a technician decided about a point. `withdrawn` hands it back to the checks.
pub table Verdict | flag: Flag? {
  good            | :good
  suspect         | :suspect
  bad             | :bad
  withdrawn       | none
}

pub Verdict is Json

// `value` is the one that the technician ruled on.
pub data Ruling { verdict: Verdict, value: Value?, reason: Text, technician: Text, made_at: Moment }

// The value to use if a channel's readings conflict. Calling one bad doesn't make it the real one.
pub fn Ruling.chosen_value(self) -> Value? {
  if @verdict is :good | :suspect { @value } else { none }
}

pub data CheckResult { name: Text, severity: Severity, outcome: Outcome }

// What was found out about one series at one time. A channel has no `inputs`, and a derived value's
// are positions in its lineage.
pub data Finding {
  series: Text,
  inputs: List<Size> = [],
  value: Value?,
  checks: List<CheckResult>,
  ruling: Ruling? = none,
}

fn Finding.ruled_flag(self) -> Flag? { (try @ruling).verdict.flag }

fn Finding.is_channel(self) -> Bool { @inputs.is_empty() }

pub type Cause = failed | not_enough_data | no_checks | conflict | undefined | ruling

// One reason for a point's flag.
pub data Mark { series: Text, cause: Cause, check: Text? = none, flag: Flag }
pub Mark is Json

// A ruling takes the place of the point's own checks, but can't give it a value. A derived value
// needs no checks of its own to be good, since its inputs have had theirs.
pub fn Finding.marks(self) -> List<Mark> {
  if @value is none {
    cause: Cause = if @is_channel() { :conflict } else { :undefined }
    return [Mark { series: @series, cause, flag: :bad }]
  }

  if @ruled_flag() is some(flag) { return [Mark { series: @series, cause: :ruling, flag }] }
  if @is_channel() and @checks.is_empty() {
    return [Mark { series: @series, cause: :no_checks, flag: :unchecked }]
  }

  @checks.filter_map(check => check.mark(@series))
}

fn CheckResult.mark(self, series: Str) -> Mark? {
  match @outcome {
    :passed => none
    :not_enough_data => Mark { series, cause: :not_enough_data, check: @name, flag: :unchecked }
    :failed => Mark { series, cause: :failed, check: @name, flag: flag_for(@severity) }
  }
}

table flag_for(severity: Severity) -> Flag {
  :suspect => :suspect
  :bad     => :bad
}

// The flag before its inputs' are counted. It's read off the marks, so that the two can't disagree.
fn Finding.own_flag(self) -> Flag {
  claim if @value is none { result is :bad }
  claim if @value is not none and @ruled_flag() is some(flag) { result == flag }
  claim if @value is not none and @ruled_flag() is none { (result is :good) == @has_passed() }

  worst(@marks().map(mark => mark.flag))
}

spec fn Finding.has_passed(self) -> Bool {
  @checks.all(check => check.outcome is :passed) and not (@inputs.is_empty() and @checks.is_empty())
}

// The flag of each series in a lineage, at one time.
pub fn rate(lineage: [Finding]) -> List<Flag> {
  claim result.size == lineage.size
  claim every at in 0..lineage.size { is_rated(lineage[at], result[at], result[..at]) }

  // A derived value is never rated better than any of its inputs.
  claim every at in 0..lineage.size {
    every input in lineage[at].inputs { input < at and result[at].doubt >= result[input].doubt }
  }

  var flags = List<Flag>()
  for finding in lineage { flags.push(finding.flag_after(flags)) }

  flags
}

fn Finding.flag_after(self, earlier: [Flag]) -> Flag {
  require @inputs.all(input => input < earlier.size)
  claim is_rated(self, result, earlier)

  worst([@own_flag(), worst(@inputs.map(input => earlier[input]))])
}

// `flag` is exactly the worst of the finding's own flag and its inputs'.
spec fn is_rated(finding: Finding, flag: Flag, earlier: [Flag]) -> Bool {
  finding.inputs.all(input => input < earlier.size and earlier[input].doubt <= flag.doubt)
    and finding.own_flag().doubt <= flag.doubt
    and (flag == finding.own_flag() or finding.inputs.any(input => earlier[input] == flag))
}
