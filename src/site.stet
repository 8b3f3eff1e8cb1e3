// Reads the JSON file that describes a bridge's gauges, and what happens to it in each round.
import json { Json }
import ./simulation/rig { Sensor }
import ./simulation/wire { Voice }
import ./strain { Calibration, GaugeFactor, Microstrain, ThermalFactor, reference_celsius }
import ./sweep { Band, highest_hz, lowest_hz, millihertz_per_hz }
import ./thermistor { Celsius }
import ./verdict { Limits }

pub data Site { mains_hz: MainsHz = 50, gauges: Gauges, rounds: Rounds, limits: Limits = Limits {} }

pub type MainsHz = Int where it == 50 or it == 60, "must be 50 or 60"
pub type Gauges = List<Installation> where it.size > 0, "can't be empty"
pub type Rounds = List<Round> where it.size > 0, "can't be empty"

// A gauge's channel is its position in the list.
pub data Installation {
  name: Name,
  gauge_factor: GaugeFactor,
  thermal_factor: ThermalFactor = 2.2,
  low_hz: RangeHz = 450,
  high_hz: RangeHz = 1200,

  // Only the simulation sees the rest.
  pitch_hz: WireHz,  // unloaded, at the reference temperature
  signal: Voice = Voice {},
} where low_hz < high_hz, "low_hz must be below high_hz"

pub type Name = Text where not it.is_blank(), "can't be blank"
pub type RangeHz = Int where lowest_hz <= it <= highest_hz
pub type WireHz = F64 where 0.0 <= it <= 20_000.0

// A round stands alone, so a load or a fault lasts only as long as the rounds list it.
pub data Round {
  name: Name,
  celsius: Celsius = reference_celsius,
  load: Map<Text, Load> = Map(),  // microstrain, by gauge
  broken_wires: List<Text> = [],
  broken_thermistors: List<Text> = [],

  // Only the checks see the rest.
  calculated: Map<Text, Load> = Map(),  // the expected change, by gauge
  recovery: Bool = false,               // whether the test load is off
}

pub type Load = F64 where -1.0e6 <= it <= 1.0e6

Site is Json
Installation is Json
Round is Json

pub type Mistake =
  | repeated_gauge(Text)
  | unknown_gauge(round: Text, gauge: Text)
  | loaded_baseline
  | calculated_baseline
  | calculated_recovery(round: Text)
  | early_recovery(round: Text)

pub Mistake is Shown {
  fn text(self) -> LogLine {
    match self {
      :repeated_gauge(name) => "two gauges are named {name}"
      :unknown_gauge(round, gauge) => "round {round} names {gauge}, which isn't a gauge"
      :loaded_baseline => "the first round is the unloaded baseline, so it can't have a load"
      :calculated_baseline =>
        "the first round is the baseline, so it can't have a calculated change"
      :calculated_recovery(round) =>
        "round {round} is a recovery round, so it can't have a calculated change"
      :early_recovery(round) =>
        "round {round} can't be a recovery round, since the baseline and a load have to come first"
    }
  }
}

// Fails with a json.Error or a Mistake.
pub fn parse(source: [u8]) -> Site {
  // A baseline is never taken under load.
  claim if succeeds {
    every _, load in result.rounds[0].load { load == 0.0 }
  }

  // A recovery round always has a cycle to judge, and only a loaded round has a calculation.
  claim if succeeds {
    every index, round in result.rounds {
      (index >= 2 or not round.recovery)
        and (round.calculated.is_empty() or (index > 0 and not round.recovery))
    }
  }

  site = json.decode_strict<Site>(source)
  var names = Set<Text>()
  for gauge in site.gauges {
    if names.has(gauge.name) { fail Mistake.repeated_gauge(gauge.name) }
    names.add(gauge.name)
  }

  for round in site.rounds {
    broken = round.broken_wires + round.broken_thermistors
    for name in round.load.keys() + broken + round.calculated.keys() {
      if not names.has(name) { fail Mistake.unknown_gauge(round.name, name) }
    }
  }

  if site.rounds[0].load.any((_, load) => load != 0.0) { fail Mistake.loaded_baseline }
  for index, round in site.rounds {
    if round.recovery and index < 2 { fail Mistake.early_recovery(round.name) }
    if round.calculated.is_empty() { continue }
    if index == 0 { fail Mistake.calculated_baseline }
    if round.recovery { fail Mistake.calculated_recovery(round.name) }
  }

  site
}

pub fn Site.has_checks(self) -> Bool {
  @rounds.any(round => round.recovery or not round.calculated.is_empty())
}

pub spec fn Round.loads(self, gauge: Str) -> Bool {
  any name, load in @load { name == gauge and load != 0.0 }
}

// Whether the round puts no load on a gauge, whatever it puts on the others.
pub fn Round.leaves_unloaded(self, gauge: Str) -> Bool { (@load.get(gauge) else 0.0) == 0.0 }

// Whether none of the rounds before this one puts a load on a gauge.
pub fn Site.leaves_unloaded_before(self, at: Size, gauge: Str) -> Bool {
  require at <= @rounds.size
  claim result == every earlier in 0..at { not @rounds[earlier].loads(gauge) }

  @rounds[..at].all(round => round.leaves_unloaded(gauge))
}

// The change that's expected of a gauge, to the nearest tenth.
pub fn Round.calculated_for(self, gauge: Str) -> Microstrain? {
  Microstrain.from_float(try @calculated.get(gauge), :half_up) else panic("a load is small")
}

pub fn Installation.range(self) -> Band {
  Band { low: @low_hz * millihertz_per_hz, high: @high_hz * millihertz_per_hz }
}

pub fn Installation.calibration(self) -> Calibration {
  Calibration { gauge_factor: @gauge_factor, thermal_factor: @thermal_factor }
}

// The true pitch of the gauge's wire, or 0 if it has been compressed until it's slack. This doesn't
// share code with the reader's conversion, so that each checks the other.
fn Installation.pitch_under(self, load: F64, celsius: F64) -> F64 {
  warming = celsius - F64(reference_celsius)
  microstrain = load - F64(@thermal_factor) * warming
  squared = @pitch_hz * @pitch_hz + 1000.0 * microstrain / F64(@gauge_factor)
  if squared > 0.0 { squared.sqrt() } else { 0.0 }
}

// The state of each channel's gauge during a round.
pub fn Site.sensors(self, round: Round) -> List<Sensor> {
  broken_wires = Set.of(round.broken_wires)
  broken_thermistors = Set.of(round.broken_thermistors)
  celsius = F64(round.celsius)
  @gauges.map(gauge => {
    pitch_hz = gauge.pitch_under(round.load.get(gauge.name) else 0.0, celsius)
    Sensor {
      pitch_hz: if broken_wires.has(gauge.name) { 0.0 } else { pitch_hz },
      voice: gauge.signal,
      celsius: if broken_thermistors.has(gauge.name) { none } else { celsius },
    }
  })
}

// The fields that are there for the checks never reach the simulation.
pub proof fn checks_move_no_wire(
  site: Site,
  round: Round,
  other_site: Site,
  calculated: Map<Text, Load>,
  is_recovery: Bool,
) {
  require identical(other_site.gauges, site.gauges)
  claim identical(
    other_site.sensors(Round { ..round, calculated, recovery: is_recovery }),
    site.sensors(round),
  )
}
