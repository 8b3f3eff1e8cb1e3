// The rules that judge one gauge's strain in a load test.
import json { Json }
import ./cycle { Cycle }
import ./strain { Microstrain }

pub data Limits {
  low_percent: Percent = 60,
  high_percent: HighPercent = 110,
  residual_percent: Percent = 20,
  margin: Margin = 2,  // allowed for reading error
}

pub type Percent = Int where 0 <= it <= 100
pub type HighPercent = Int where 100 <= it <= 1000
pub type Margin = Microstrain where 0 <= it <= 100

Limits is Json

pub table Verdict | description: Str {
  unchecked       | "unchecked"
  agrees          | "agrees"
  high            | "high"
  reversed        | "reversed"
  low             | "low"
  recovered       | "recovered"
  not_recovered   | "not recovered"
}

// A change and its calculated value, or a residual and its peak.
pub data Check { measured: Microstrain?, reference: Microstrain?, verdict: Verdict }

// The measured strain as a percentage of the reference. No verdict depends on it.
pub fn Check.percent(self) -> Int? {
  (measured, reference) = (try @measured, try @reference)
  measured.units.mul_div(100, reference.units, :half_up)
}

fn Limits.judge_change(self, change: Microstrain, calculated: Microstrain) -> Verdict {
  (actual, expected) = if calculated < 0 { (-change, -calculated) } else { (change, calculated) }
  if (actual - @margin) * 100 > expected * @high_percent { return :high }
  if (actual + @margin) * 100 >= expected * @low_percent { return :agrees }
  if expected == 0 { return :high }
  if actual + @margin < 0 { :reversed } else { :low }
}

pub fn Limits.check_change(self, change: Microstrain?, calculated: Microstrain) -> Check {
  verdict = change.map(actual => @judge_change(actual, calculated)) else :unchecked
  Check { measured: change, reference: calculated, verdict }
}

pub fn Limits.check_recovery(self, change: Microstrain?, latest: Cycle?) -> Check {
  (some(now), some(cycle)) = (change, latest)
    else return Check { measured: none, reference: none, verdict: :unchecked }

  residual = now - cycle.start
  is_recovered = (residual.abs() - @margin) * 100 <= cycle.peak.abs() * @residual_percent
  Check {
    measured: residual,
    reference: cycle.peak,
    verdict: if is_recovered { :recovered } else { :not_recovered },
  }
}
