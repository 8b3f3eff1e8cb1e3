// The rules that judge one gauge's strain in a load test.
import json { Json }
import ./strain { Microstrain }

pub data Limits {
  low_percent: Percent = 60,
  high_percent: HighPercent = 110,
  residual_percent: Percent = 20,
  margin: Margin = 2,  // allowed for reading error
}

pub type Percent = Int where 0 <= it <= 100
pub type HighPercent = Int where 100 <= it <= 1000
pub type Margin = Microstrain where 0 <= it <= 100

Limits is Json
