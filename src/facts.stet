// Which marks and which flag a point should have. Nothing here runs. flags.stet is proved to give
// exactly these.
part of flags

// What a finding says of its own series, wherever that stands in a lineage.
pub spec data Facts {
  series: Text,
  is_channel: Bool,
  value: Value?,
  checks: List<CheckResult>,
  ruling: Ruling?,
  advisories: List<Notice>,
}

pub spec fn Finding.facts(self) -> Facts {
  is_channel = @inputs.is_empty()
  Facts {
    series: @series,
    is_channel,
    value: @value,
    checks: @checks,
    ruling: @ruling,
    advisories: @advisories,
  }
}

spec fn Facts.is_ruled_value(self) -> Bool { @ruling is some(ruling) and ruling.value == @value }

// This is README.md's table of marks.
pub spec fn Facts.call_for(self, mark: Mark) -> Bool {
  if mark.advisory is some(id) {
    return mark.series == @series
      and mark.cause is :advisory
      and mark.check is none
      and @advisories.any(notice => notice.id == id and flag_for(notice.severity) == mark.flag)
  }

  ruled = @ruling?.verdict.flag
  is_left_to_checks = @value is not none and (ruled is none or not @is_ruled_value())
  mark.series == @series and match (mark.cause, mark.check) {
    (:conflict, none) => @value is none and @is_channel and mark.flag is :bad
    (:undefined, none) => @value is none and not @is_channel and mark.flag is :bad
    (:ruling, none) => @value is not none
      and ruled == mark.flag
      and (@is_ruled_value() or mark.flag is :suspect | :bad)
    (:no_checks, none) =>
      is_left_to_checks and @is_channel and @checks.is_empty() and mark.flag is :unchecked
    (_, some(_)) => is_left_to_checks and @checks.any(check => check.calls_for(mark))
    (_, none) => false
  }
}

spec fn CheckResult.calls_for(self, mark: Mark) -> Bool {
  mark.check == @name and mark.advisory is none and match (@outcome, @severity) {
    (:passed, _) => false
    (:not_enough_data, _) => mark.cause is :not_enough_data and mark.flag is :unchecked
    (:failed, :suspect) => mark.cause is :failed and mark.flag is :suspect
    (:failed, :bad) => mark.cause is :failed and mark.flag is :bad
  }
}

// The flag before any inputs' are counted.
pub spec fn Facts.flag(self) -> Flag {
  if @advised_flag().doubt > @unadvised_flag().doubt { @advised_flag() } else { @unadvised_flag() }
}

spec fn Facts.advised_flag(self) -> Flag {
  if @advisories.any(notice => notice.severity is :bad) { return :bad }
  if @advisories.any(notice => notice.severity is :suspect) { :suspect } else { :good }
}

spec fn Facts.unadvised_flag(self) -> Flag {
  if @value is none { return :bad }
  checked = @checked_flag()
  ruled = @ruling?.verdict.flag else return checked
  if @is_ruled_value() or ruled.doubt > checked.doubt { ruled } else { checked }
}

spec fn Facts.checked_flag(self) -> Flag {
  if @checks.any(check => check.outcome is :failed and check.severity is :bad) { return :bad }
  if @checks.any(check => check.outcome is :failed) { return :suspect }
  if @checks.any(check => check.outcome is :not_enough_data) { return :unchecked }
  if @is_channel and @checks.is_empty() { :unchecked } else { :good }
}

// `flag` is exactly the worst of the finding's own flag and its inputs'.
pub spec fn is_rated(finding: Finding, flag: Flag, earlier: [Flag]) -> Bool {
  finding.inputs.all(input => input < earlier.size and earlier[input].doubt <= flag.doubt)
    and finding.facts().flag().doubt <= flag.doubt
    and (flag == finding.facts().flag() or finding.inputs.any(input => earlier[input] == flag))
}

pub spec fn is_explained(flag: Flag, lineage: [Finding]) -> Bool {
  any finding in lineage { finding.facts().explain(flag) }
}

spec fn Facts.explain(self, flag: Flag) -> Bool {
  any mark: Mark { @call_for(mark) and mark.flag == flag }
}
