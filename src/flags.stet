// How a point gets its flag from what was found out about it.
import json { Json }
import ./checks { Outcome, Severity }
import ./samples { Value }

// From best to worst. `unchecked` means that nothing was found wrong, but not all was looked at.
pub table Flag | doubt: Int {
  good         | 0
  unchecked    | 1
  suspect      | 2
  bad          | 3
}

pub Flag is Json

pub fn Flag.is_as_good_as(self, other: Flag) -> Bool { @doubt <= other.doubt }

fn worst(flags: [Flag]) -> Flag {
  claim every flag in flags { flag.doubt <= result.doubt }
  claim result is :good or flags.has(result)

  flags.max_by(flag => flag.doubt) else :good
}

pub data CheckResult { name: Text, severity: Severity, outcome: Outcome }

// What was found out about one series at one time.
pub data Finding { series: Text, value: Value?, checks: List<CheckResult> }

pub type Cause = failed | not_enough_data | no_checks | conflict

// One reason for a point's flag.
pub data Mark { series: Text, cause: Cause, check: Text? = none, flag: Flag }
pub Mark is Json

pub fn Finding.marks(self) -> List<Mark> {
  if @value is none {
    return [Mark { series: @series, cause: :conflict, flag: :bad }]
  }

  if @checks.is_empty() {
    return [Mark { series: @series, cause: :no_checks, flag: :unchecked }]
  }

  @checks.filter_map(check => check.mark(@series))
}

fn CheckResult.mark(self, series: Str) -> Mark? {
  match @outcome {
    :passed => none
    :not_enough_data => Mark { series, cause: :not_enough_data, check: @name, flag: :unchecked }
    :failed => Mark { series, cause: :failed, check: @name, flag: flag_for(@severity) }
  }
}

table flag_for(severity: Severity) -> Flag {
  :suspect => :suspect
  :bad     => :bad
}

// The flag is read off the marks, so that the two can't disagree.
pub fn Finding.own_flag(self) -> Flag {
  claim if @value is none { result is :bad }
  claim (result is :good)
    == (@value is not none
      and not @checks.is_empty()
      and @checks.all(check => check.outcome is :passed))

  worst(@marks().map(mark => mark.flag))
}
