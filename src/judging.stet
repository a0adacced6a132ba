// Compares what a client reports with the signed terms, to propose who should pay.
import error
import json { Json }
import unicode
import ./project { Side }
import ./terms { Key, Number, Quantity, Requirement, Target, Terms }
import ./words { Title }

pub type Observed = failed | measured(Quantity)

// A request for something new names no requirement.
pub data Report { requirement: Key?, device: Title?, result: Observed }
pub Report is Json

pub table Verdict | payer: Side {
  blocking_defect | :agency
  minor_defect    | :agency
  extra_work      | :client
}

pub Verdict is Json

pub fn Verdict.is_milder_than(self, other: Verdict) -> Bool { Int(self) > Int(other) }

// The rule about reopenings and the route both go by that, so a slip there would pass both.
pub proof fn verdicts_go_from_blocking_to_extra_work(one: Verdict, other: Verdict) {
  claim one.is_milder_than(other)
    == (one != other and (one is :extra_work or other is :blocking_defect))
}

pub table Reason     | is_breach: Bool | sentence: Str {
  not_in_terms       | false           | "No requirement that was signed for this delivery asks for this."
  device_not_covered | false           | "The requirement wasn't signed for this device."
  no_limit_signed    | false           | "The requirement sets no limit on this measurement."
  within_limit       | false           | "The measurement meets the signed limit."
  limit_missed       | true            | "The measurement misses the signed limit."
  does_not_work      | true            | "Something that was signed for doesn't work."
}

pub data Judgment { verdict: Verdict, reason: Reason }

// Fails if the report can't be compared with its requirement. A guess could cost either side money.
pub fn judge(terms: Terms, report: Report) -> Judgment {
  // The agency pays exactly when a signed requirement is broken.
  claim if succeeds {
    if report.requirement is some(key)
        and terms.requirements.get(key) is some(signed)
        and applies(signed, report)
        and is_missed(signed, report) {
      result.verdict == if signed.blocking { Verdict.blocking_defect } else { Verdict.minor_defect }
    } else {
      result.verdict is :extra_work
    }
  }

  claim if succeeds {
    result.reason.is_breach == (result.verdict is not :extra_work)
  }

  claim fails
    == (report.requirement is some(key)
      and terms.requirements.get(key) is some(signed)
      and is_unclear(signed, report))

  unsigned = Judgment { verdict: :extra_work, reason: :not_in_terms }
  key = report.requirement else return unsigned
  signed = terms.requirements.get(key) else return unsigned
  reason = compare(signed, report)
  verdict: Verdict = if not reason.is_breach {
    :extra_work
  } else if signed.blocking {
    :blocking_defect
  } else {
    :minor_defect
  }

  Judgment { verdict, reason }
}

// A report that can't be compared with the terms doesn't show a breach of them.
pub fn is_breach(terms: Terms, report: Report) -> Bool {
  judge(terms, report).reason.is_breach catch _ { false }
}

// Whether this report's result is at least as bad as `other`, which is for the same requirement.
pub fn Report.is_as_bad_as(self, other: Observed, terms: Terms) -> Bool {
  claim if @result is :failed or @result == other { result }

  // No measurement stands for a failure, or for another that may be worse.
  spec signed = if @requirement is some(key) { terms.requirements.get(key) } else { none }
  claim if result and @result is :measured(own) {
    other is :measured(found)
      and found.unit == own.unit
      and (found.value <= own.value or signed?.target is some(:at_least(_)))
      and (found.value >= own.value or signed?.target is some(:at_most(_)))
  }

  :measured(own) = @result else return true
  :measured(found) = other else return false
  if own.unit != found.unit { return false }
  match @target_in(terms) {
    some(:at_most(_)) => own.value >= found.value
    some(:at_least(_)) => own.value <= found.value
    some(:works) | none => own.value == found.value
  }
}

fn Report.target_in(self, terms: Terms) -> Target? {
  terms.requirements.get(try @requirement)?.target
}

fn compare(signed: Requirement, report: Report) -> Reason {
  if not signed.devices.is_empty() {
    device = report.device
      else fail error.bad_request("Say which device this happened on.", code: "device_needed")
    if not signed.devices.any(listed => is_same_device(listed, device)) {
      return :device_not_covered
    }
  }

  :measured(found) = report.result else return :does_not_work
  is_met = match signed.target {
    :works => return :no_limit_signed
    :at_most(limit) => value_in(limit.unit, found) <= limit.value
    :at_least(limit) => value_in(limit.unit, found) >= limit.value
  }

  if is_met { :within_limit } else { :limit_missed }
}

fn value_in(unit: Str, found: Quantity) -> Number {
  if found.unit != unit {
    fail error.bad_request("Measure this in the requirement's own unit.", code: "wrong_unit")
  }

  found.value
}

fn is_same_device(a: Str, b: Str) -> Bool { device_key(a) == device_key(b) }

// What counts in a device's name, which is all but its case, its white space and its hyphens.
pub fn device_key(name: Str) -> Text {
  var kept = ""
  for c in name.chars {
    if not c.is_space() and not is_hyphen(c) { kept.push_char(c) }
  }

  unicode.name_key(kept)
}

// The keyboard's, and the soft, typographic, non-breaking, small and full-width ones.
fn is_hyphen(c: Char) -> Bool {
  c is '-' | '\u{ad}' | '\u{2010}' | '\u{2011}' | '\u{fe63}' | '\u{ff0d}'
}

spec fn applies(signed: Requirement, report: Report) -> Bool {
  signed.devices.size == 0
    or (report.device is some(device)
      and any listed in signed.devices { is_same_device(listed, device) })
}

spec fn is_missed(signed: Requirement, report: Report) -> Bool {
  match (report.result, signed.target) {
    (:failed, _) => true
    (:measured(found), :at_most(limit)) => found.value > limit.value
    (:measured(found), :at_least(limit)) => found.value < limit.value
    (:measured(_), :works) => false
  }
}

spec fn is_unclear(signed: Requirement, report: Report) -> Bool {
  if signed.devices.size > 0 and report.device is none { return true }
  applies(signed, report)
    and report.result is :measured(found)
    and signed.target is :at_most(limit) | :at_least(limit)
    and found.unit != limit.unit
}
