// Generated load tests of two gauges, named "g0" and "g1". Their strains are in tenths.
import json
import ../verdict { Limits }

pub type Plan = List<RoundPlan> where 3 <= it.size <= 8
pub data RoundPlan { is_off: Bool, gauges: [GaugePlan; 2] }
pub data GaugePlan { load: Tenths, calculated: Tenths?, fault_roll: DieRoll }
pub type Tenths = Int where -1500 <= it <= 1500

// A wire breaks on one roll of a die, since a Bool would leave few cycles with every reading. That
// roll is in the middle, because generated numbers lean toward the ends of their range.
pub type DieRoll = Int where 1 <= it <= 6
const broken_wire_roll = 4

fn GaugePlan.is_wire_broken(self) -> Bool { @fault_roll == broken_wire_roll }

// The last round is always a recovery round, so that there's something to check.
pub fn is_recovery(plan: Plan, at: Int) -> Bool {
  at >= 2 and (plan[at].is_off or at == plan.size - 1)
}

// With no limits, the file has none of the fields that --check uses.
pub fn planned_site(plan: Plan, limits: Limits?) -> Text {
  var rounds = List<Text>()
  for at, round in plan {
    var load = Map<Text, F64>(), calculated = Map<Text, F64>(), broken = List<Text>()
    for number, gauge in round.gauges {
      if gauge.is_wire_broken() { broken.push("g{number}") }
      if at == 0 { continue }
      load["g{number}"] = F64(gauge.load) / 10.0
      if gauge.calculated is some(tenths) and not is_recovery(plan, at) {
        calculated["g{number}"] = F64(tenths) / 10.0
      }
    }

    plain = json.object().put("name", "r").put("load", load).put("broken_wires", broken)
    rounds.push(
      if limits is none {
        plain.finish()
      } else {
        plain.put("calculated", calculated).put("recovery", is_recovery(plan, at)).finish()
      }
    )
  }

  """
    \{{limits.map(given => `"limits": ` + json.encode(given) + ",") else ""}
     "gauges": [\{"name": "g0", "gauge_factor": 3.304, "pitch_hz": 905},
                \{"name": "g1", "gauge_factor": 4.062, "pitch_hz": 810}],
     "rounds": [{rounds.join(", ")}]}
    """
}

// The same plan with more for --late-baseline to do. Most gauges miss round 1, and half of the
// loads are taken off.
pub fn with_late_gauges(plan: Plan) -> Plan {
  var rounds: List<RoundPlan> = copy plan
  for at, edit round in rounds {
    for edit gauge in round.gauges {
      if gauge.load % 2 == 0 { gauge.load = 0 }
      if at == 0 and gauge.fault_roll < broken_wire_roll { gauge.fault_roll = broken_wire_roll }
    }
  }

  rounds
}
