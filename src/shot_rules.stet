// When and how any shot has to end, and a proof that it's judged so.
//
// The distances, times and angle are spelled out, so that they don't share the code's slips.

part of shots

// The boat at the call, or at the end of a 5 ms step.
pub data Stage { fix: Fix, is_moored: Bool, is_aground: Bool }

// The call is stage 0, so stage n is the end of the nth step.
spec data Run { mooring: Mooring, stages: [Stage] }

// Returns the verdict that's due after a step, if the shot has lasted until then.
spec fn Run.verdict_at(self, at: Int) -> Verdict? {
  stage = try @stages.get(at)
  if stage.is_moored { return :caught }
  if stage.is_aground { return :aground }
  if not @has_left(at) and at < 60_000 { return none }

  if (any step in 1..at + 1 { @is_in_reach(step) and @is_slow(step) }) { return :untried }
  if (any step in 1..at + 1 { @is_in_reach(step) }) { return :too_fast }
  swing = @stages[@nearest_by(at)].fix.bearing - @stages[0].fix.bearing
  if -45.0 < swing - 360.0 * (swing / 360.0).round() < 45.0 { :short } else { :wide }
}

spec fn Run.distance(self, at: Int) -> F64 { @stages.get(at)?.fix.distance else F64.nan() }

spec fn Run.is_in_reach(self, at: Int) -> Bool { @distance(at) <= @mooring.reach }

spec fn Run.is_slow(self, at: Int) -> Bool {
  @stages.get(at) is some(stage) and stage.fix.speed_over_ground < @mooring.speed_limit
}

spec fn Run.has_left(self, at: Int) -> Bool {
  @distance(at) > @distance(at - 1)
    and @distance(at) > @mooring.reach + 1.0
    and @distance(at) > @distance(@nearest_by(at)) + 1.0
    and (at > 6000 or @has_closed_before(at))
}

spec fn Run.has_closed_before(self, end: Int) -> Bool {
  any step in 1..end { @distance(step) < @distance(step - 1) }
}

// Returns the earliest stage with the least distance, up to and including this one.
spec fn Run.nearest_by(self, at: Int) -> Int {
  claim 0 <= result <= max(at, 0)
  claim if (every step in 0..at + 1 { not @distance(step).is_nan() }) {
    (every step in 0..at + 1 { @distance(result) <= @distance(step) })
      and every step in 0..result { @distance(result) < @distance(step) }
  }

  decreases at

  if at <= 0 { return 0 }
  before = @nearest_by(at - 1)
  if @distance(at) < @distance(before) { at } else { before }
}

// **One shot, one verdict.** Returns the step that ends a shot, and how it ends.
pub fn end_of(mooring: Mooring, stages: [Stage]) -> (Int, Shot)? {
  spec run = Run { mooring, stages }
  proved require not stages.is_empty()

  claim every step in 1..(result?.0 else stages.size) { run.verdict_at(step) is none }
  claim if result is some((at, shot)) {
    1 <= at < stages.size
      and run.verdict_at(at) == shot.verdict
      and identical((shot.end_time, shot.call), (stages[at].fix.time, stages[0].fix))
      and identical(shot.nearest, stages[run.nearest_by(at)].fix)
  }

  var approach = Approach.new(stages[0].fix)
  for at in 1..stages.size {
    invariant approach.has_followed(run, at)

    stage = stages[at]
    if approach.observe(stage.fix, mooring, stage.is_moored, stage.is_aground) is some(verdict) {
      return (at, approach.ended(verdict, stage.fix.time))
    }
  }

  none
}

// Whether the approach holds what it needs of the stages before `end`.
spec fn Approach.has_followed(self, run: Run, end: Int) -> Bool {
  1 <= end <= run.stages.size
    and identical(@call, run.stages[0].fix)
    and identical(@nearest, run.stages[run.nearest_by(end - 1)].fix)
    and identical(@distance, run.distance(end - 1))
    and @lasted.micros() == 5000 * (end - 1)
    and @has_closed == run.has_closed_before(end)
    and @was_in_reach == (any step in 1..end { run.is_in_reach(step) })
    and @could_have_caught == any step in 1..end { run.is_in_reach(step) and run.is_slow(step) }
}
