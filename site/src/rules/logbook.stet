// The headings that have been tested, and which of them to recommend.
import ./boat { Bearing, Run, Setting }
import ./vector { Vector }

// Less progress than this is printed as 0.00 knots, and counts as none.
const least_gain = 0.005

// Progress upwind in knots, or zero for a run that makes none.
pub type Gain = F64 where it >= 0.0

// A tested run. Its speeds are whole hundredths of a knot, just as the page prints them. Runs are
// ranked by their gain, which isn't rounded, since the best few headings are within a hundredth.
pub data Trial {
  setting: Setting,
  headway: Int,
  slip: Int,
  upwind: Int,
  crosswind: Int,
  gain: Gain,
}

pub fn Trial.of(run: Run) -> Trial {
  claim result.setting == run.setting and result.upwind == hundredths(run.upwind())
  claim result.gain == if run.upwind() >= 0.005 { run.upwind() } else { 0.0 }

  Trial {
    setting: run.setting,
    headway: hundredths(run.headway),
    slip: hundredths(run.slip),
    upwind: hundredths(run.upwind()),
    crosswind: hundredths(run.crosswind()),
    gain: if run.upwind() >= least_gain { run.upwind() } else { 0.0 },
  }
}

pub fn hundredths(knots: F64) -> Int {
  claim if knots.abs() <= 1000.0 { (F64(result) - knots * 100.0).abs() <= 0.500001 }

  (knots * 100.0).round().to_int_clamped()
}

// In knots, for a drawing that has the wind at the top.
pub fn Trial.velocity(self) -> Vector { Vector { x: F64(@crosswind), y: -F64(@upwind) } * 0.01 }

// More progress upwind wins. If that's level, or neither gains any, the faster boat wins.
fn Trial.beats(self, other: Trial) -> Bool {
  @gain > other.gain or (@gain == other.gain and @headway > other.headway)
}

// The best trial so far on each heading.
pub type Logbook { pub readonly trials: Map<Bearing, Trial> = Map() }
  claim every heading, trial in @trials { trial.setting.bearing() == heading }
  // No heading has two points, however it was steered to.
  claim every heading, trial in @trials {
    every other, rival in @trials {
      other == heading or not boat.point_the_same_way(trial.setting.heading, rival.setting.heading)
    }
  }

pub fn Logbook.new() -> Logbook { Logbook {} }

pub fn Logbook.record(edit self, trial: Trial) {
  spec tried = trial.setting.bearing()

  // The heading has a point, which is either this trial or the one that it had.
  claim @trials.has(tried)
  claim @trials.get(tried) == trial or @trials.get(tried) == (old @trials).get(tried)
  claim every other: Bearing {
    other == tried or @trials.get(other) == (old @trials).get(other)
  }

  // Progress upwind is never forgotten, whether this trial made it or an earlier one did.
  claim @remembers(trial)
  claim every _, earlier in old @trials { @remembers(earlier) }

  // If two runs gain the same ground, or neither gains any, the faster one is kept.
  claim if (old @trials).get(tried) is some(earlier) {
    if earlier.gain == trial.gain {
      @trials.get(tried)?.headway == max(earlier.headway, trial.headway)
    }
  }

  heading = trial.setting.bearing()
  if @trials.get(heading) is some(kept) and not trial.beats(kept) { return }
  @trials[heading] = trial
}

// Whether the trial's heading has a point that gains as much ground as the trial did, if any.
pub spec fn Logbook.remembers(self, trial: Trial) -> Bool {
  @trials.get(trial.setting.bearing()) is some(kept) and kept.gain >= trial.gain
}

// The tested heading with the best progress upwind, if any makes progress at all.
pub fn Logbook.recommended(self) -> Trial? {
  claim (result is none) == (every _, trial in @trials { trial.gain == 0.0 })
  claim if result is some(best) { @trials.get(best.setting.bearing()) == best }
  claim if result is some(best) {
    every _, trial in @trials { trial.gain <= best.gain }
  }

  // A tie goes to the faster boat.
  claim if result is some(best) {
    every _, trial in @trials { trial.gain < best.gain or trial.headway <= best.headway }
  }

  // Nobody is told to sail a heading that loses ground.
  claim if result is some(best) { best.gain > 0.0 }

  var leader: Trial? = none
  for _, trial in @trials {
    if trial.gain == 0.0 { continue }
    if leader is some(ahead) and not trial.beats(ahead) { continue }
    leader = trial
  }

  leader
}

// The trials from left to right.
pub fn Logbook.by_heading(self) -> List<Trial> {
  claim is_permutation(result, @trials.values())

  @trials.values().sorted_by(trial => trial.setting.heading)
}
