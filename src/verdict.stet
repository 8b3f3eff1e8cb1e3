// The rules that judge one gauge's strain in a load test.
import json { Json }
import ./cycle { Cycle }
import ./strain { Microstrain }

pub data Limits {
  low_percent: Percent = 60,
  high_percent: HighPercent = 110,
  residual_percent: Percent = 20,
  margin: Margin = 2,  // allowed for reading error
}

pub type Percent = Int where 0 <= it <= 100
pub type HighPercent = Int where 100 <= it <= 1000
pub type Margin = Microstrain where 0 <= it <= 100

Limits is Json

pub table Verdict | description: Str {
  unchecked       | "unchecked"
  agrees          | "agrees"
  high            | "high"
  reversed        | "reversed"
  low             | "low"
  recovered       | "recovered"
  not_recovered   | "not recovered"
}

// A change and its calculated value, or a residual and its peak.
pub data Check { measured: Microstrain?, reference: Microstrain?, verdict: Verdict }

// The measured strain as a percentage of the reference. No verdict depends on it.
pub fn Check.percent(self) -> Int? {
  (measured, reference) = (try @measured, try @reference)
  measured.units.mul_div(100, reference.units, :half_up)
}

// README.md's five rules in their order, worked out in thousandths of a microstrain.
spec fn Limits.rule_for(self, change: Microstrain?, calculated: Microstrain) -> Verdict {
  measured = change else return :unchecked
  sign = if calculated < 0 { -1 } else { 1 }
  actual = sign * measured.units * 100
  margin = @margin.units * 100
  lowest = sign * calculated.units * @low_percent - margin
  highest = sign * calculated.units * @high_percent + margin
  if lowest <= actual <= highest { return :agrees }
  if actual > highest or calculated == 0 { return :high }
  if actual < -margin { :reversed } else { :low }
}

fn Limits.judge_change(self, change: Microstrain, calculated: Microstrain) -> Verdict {
  (actual, expected) = if calculated < 0 { (-change, -calculated) } else { (change, calculated) }
  if (actual - @margin) * 100 > expected * @high_percent { return :high }
  if (actual + @margin) * 100 >= expected * @low_percent { return :agrees }
  if expected == 0 { return :high }
  if actual + @margin < 0 { :reversed } else { :low }
}

pub fn Limits.check_change(self, change: Microstrain?, calculated: Microstrain) -> Check {
  claim result.measured == change and result.reference == calculated
  claim result.verdict == @rule_for(change, calculated)

  // Whatever the limits, a gauge that strained as calculated passes. One that gave no change, or
  // went the wrong way by more than the margin, doesn't.
  claim if change == calculated { result.verdict == :agrees }
  claim if result.verdict == :agrees {
    change is some(actual)
      and (calculated < 0 or actual.units >= -@margin.units)
      and (calculated > 0 or actual.units <= @margin.units)
  }

  verdict = change.map(actual => @judge_change(actual, calculated)) else :unchecked
  Check { measured: change, reference: calculated, verdict }
}

pub fn Limits.check_recovery(self, change: Microstrain?, latest: Cycle?) -> Check {
  claim if change is some(unloaded) and latest is some(judged) {
    allowed = judged.peak.abs().units * @residual_percent + @margin.units * 100
    result.measured is some(left)
      and left == unloaded - judged.start
      and result.reference == judged.peak
      and result.verdict
        == if -allowed <= left.units * 100 <= allowed { :recovered } else { :not_recovered }
  } else {
    result.verdict == :unchecked and result.measured is none and result.reference is none
  }

  (some(now), some(cycle)) = (change, latest)
    else return Check { measured: none, reference: none, verdict: :unchecked }

  residual = now - cycle.start
  is_recovered = (residual.abs() - @margin) * 100 <= cycle.peak.abs() * @residual_percent
  Check {
    measured: residual,
    reference: cycle.peak,
    verdict: if is_recovered { :recovered } else { :not_recovered },
  }
}
