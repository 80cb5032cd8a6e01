// What the log has to say at each step of any voyage, and a proof that the watch says it.
//
// A voyage has a sighting for each 5 ms step, which is none in a calm. The angles and the time are
// spelled out, so that they don't share the code's slips.

part of turns

pub spec fn TurnWatch.excused_if(self, is_shooting: Bool) -> TurnWatch {
  TurnWatch { ..self, is_excused: @is_excused or is_shooting }
}

// Whether she's as a new boat is, with no wind yet and no tack. A shot may have excused a luff.
pub spec fn TurnWatch.is_fresh(self) -> Bool {
  identical(self, TurnWatch { is_excused: @is_excused })
}

spec fn TurnWatch.has_turned_since(self, before: TurnWatch) -> Bool {
  before.last_tack is some(was)
    and @last_tack is some(now)
    and was != now
    and not @has_different_wind_since(before)
}

// Whether a new try has just had its first wind, more than 5 degrees from the last before the call.
spec fn TurnWatch.has_different_wind_since(self, call: TurnWatch) -> Bool {
  call.is_put_back
    and call.wind_from is some(was)
    and @wind_from is some(now)
    and 5.000000001 < (now - was).abs() < 354.999999999
}

// `shooting` has each step that's part of a shot, or is the first after one has ended.
spec data Voyage { steps: [Sighting?], shooting: [Int] }

// Returns the entry that's due at a step.
spec fn Voyage.entry_at(self, at: Int) -> Event? {
  before = @last_sailing_before(at)
  if not @is_sailing(at) or before < 0 { return none }

  side = try @windward_at(at)
  if @windward_at(before) != side {
    return if @stern_crossings(before, at) % 2 == 1 { :gybed(side) } else { :tacked(side) }
  }

  if (any step in before + 1..at + 1 { @shooting.has(step) }) { return none }
  if (any step in before + 1..at { @is_head_to_wind(step) }) { :failed_tack(side) } else { none }
}

spec fn Voyage.seen(self, at: Int) -> Sighting? {
  if 0 <= at < @steps.size { @steps[at] } else { none }
}

// The wind stays on the side where it was in a calm, and within 15 degrees of dead downwind.
spec fn Voyage.windward_at(self, at: Int) -> Side? {
  decreases at + 1

  if at < 0 { return none }
  before = @windward_at(at - 1)
  seen = @seen(at) else return before
  if before is not none and seen.wind_angle.abs() > 165.0 { return before }
  if seen.wind_angle < 0.0 { :port } else { :starboard }
}

spec fn Voyage.is_head_to_wind(self, at: Int) -> Bool {
  @seen(at) is some(seen) and -20.0 < seen.wind_angle < 20.0
}

spec fn Voyage.is_drawing(self, at: Int) -> Bool {
  @seen(at) is some(seen) and seen.has_headway and seen.is_pulled_ahead and not @is_head_to_wind(at)
}

// Returns for how many steps in a row her sails have drawn on one side, up to and including this.
spec fn Voyage.steps_drawn(self, at: Int) -> Int {
  claim result >= 0
  decreases at + 1

  if at < 0 or not @is_drawing(at) { return 0 }
  if @windward_at(at) == @windward_at(at - 1) { @steps_drawn(at - 1) + 1 } else { 1 }
}

spec fn Voyage.is_plainly_sailing(self, at: Int) -> Bool {
  @seen(at) is some(seen) and seen.has_headway and seen.wind_angle.abs() >= 35.0
}

spec fn Voyage.is_sailing(self, at: Int) -> Bool {
  @is_plainly_sailing(at) or @steps_drawn(at) >= 3000
}

spec fn Voyage.is_sailing_on(self, side: Side, at: Int) -> Bool {
  @is_sailing(at) and @windward_at(at) == side
}

// Whether she has sailed on a side, after one step and before another.
spec fn Voyage.has_sailed_on(self, side: Side, after: Int, end: Int) -> Bool {
  any at in after + 1..end { @is_sailing_on(side, at) }
}

// Returns -1 if she hasn't sailed yet.
spec fn Voyage.last_sailing_before(self, at: Int) -> Int {
  claim -1 <= result < max(at, 0)
  decreases at

  if at <= 0 { -1 } else if @is_sailing(at - 1) { at - 1 } else { @last_sailing_before(at - 1) }
}

// Returns the wind's angle off the bow on the windward side, at the last step up to this one that
// had a wind. By the lee it's more than 180 degrees.
spec fn Voyage.off_bow_at(self, at: Int) -> F64? {
  decreases at + 1

  if at < 0 { return none }
  seen = @seen(at) else return @off_bow_at(at - 1)
  is_by_the_lee = if @windward_at(at) == :port {
    seen.wind_angle > 0.0
  } else {
    seen.wind_angle < 0.0
  }

  if is_by_the_lee { 360.0 - seen.wind_angle.abs() } else { seen.wind_angle.abs() }
}

// Returns how often the wind changed sides with the shorter way round by her stern, after one step
// and up to another.
spec fn Voyage.stern_crossings(self, from: Int, to: Int) -> Int {
  claim result >= 0
  decreases to - from

  if to <= from { return 0 }
  is_astern =
    @off_bow_at(to - 1) is some(was) and @off_bow_at(to) is some(now) and was + now > 180.0
  has_crossed = @windward_at(to) != @windward_at(to - 1)
  @stern_crossings(from, to - 1) + if has_crossed and is_astern { 1 } else { 0 }
}

// **One turn, one entry.** Returns what the watch logs at each step, from when she's launched or
// cast off.
pub fn entries_on(edit watch: TurnWatch, steps: [Sighting?], shooting: [Int]) -> List<Event?> {
  spec voyage = Voyage { steps, shooting }
  proved require watch.is_fresh()
  proved require every step in steps { step is not some(seen) or not seen.wind_angle.is_nan() }

  claim result.size == steps.size
  claim every at, entry in result { entry == voyage.entry_at(at) }

  var entries = List<Event?>()
  for at, step in steps {
    // Each entry so far was the one that was due, since the watch has kept up with the voyage.
    invariant entries.size == at and every i, entry in entries { entry == voyage.entry_at(i) }
    invariant watch.has_followed(voyage, at)

    if shooting.has(at) { watch.excuse_luff() }
    entries.push(watch.observe(step))
  }

  entries
}

// Whether the watch holds what it needs of the steps before `end`.
spec fn TurnWatch.has_followed(self, voyage: Voyage, end: Int) -> Bool {
  sailed = voyage.last_sailing_before(end)
  if @is_put_back or @windward != voyage.windward_at(end - 1) { return false }
  if @drawing_time.micros() != 5000 * min(voyage.steps_drawn(end - 1), 3000) { return false }
  if voyage.off_bow_at(end - 1) is some(angle) and not identical(@off_bow, angle) { return false }
  if sailed < 0 { return @last_tack is none }

  @last_tack is not none
    and voyage.off_bow_at(end - 1) is not none
    and @last_tack == voyage.windward_at(sailed)
    and @crossed_astern == (voyage.stern_crossings(sailed, end - 1) % 2 == 1)
    and @is_excused == (any step in sailed + 1..end { voyage.shooting.has(step) })
    and @has_luffed == any step in sailed + 1..end { voyage.is_head_to_wind(step) }
}

// **One turn, one entry,** from any watch. At the step `start` she's sailing on one side, pinched
// or not. Then she wavers for any length of time, before and after any spells of sailing on the
// other. That's one turn if she ever sailed on the other side, and none if she didn't.
pub fn wavering_is_one_turn(
  edit watch: TurnWatch,
  from: Side,
  steps: [Sighting?],
  start: Size,
) -> Int {
  spec voyage = Voyage { steps, shooting: [] }
  spec to = if from == :port { Side.starboard } else { Side.port }
  proved require voyage.is_sailing_on(from, start)
  proved require every at in start + 1..steps.size {
    not (voyage.is_sailing_on(from, at) and voyage.has_sailed_on(to, start, at))
  }

  // Nearer her stern than this, the wind's side would depend on what the watch had seen before.
  spec began = if voyage.is_plainly_sailing(start) { start } else { start - 2999 }
  proved require voyage.seen(began) is some(seen) and seen.wind_angle.abs() <= 165.0

  claim result == if voyage.has_sailed_on(to, start, steps.size) { 1 } else { 0 }

  var turns = 0
  for at, step in steps {
    invariant at <= began or watch.has_followed_since(voyage, began, at)
    invariant if voyage.has_sailed_on(to, start, at) {
      turns == 1 and watch.last_tack == to
    } else {
      turns == 0 and (at <= start or watch.last_tack == from)
    }

    invariant if at > start and voyage.steps_drawn(at - 1) >= at - began {
      watch.windward == from and turns == 0
    }

    if watch.observe(step) is some(:tacked(_) | :gybed(_)) and at > start { turns += 1 }
  }

  turns
}

// Whether the watch has the wind's side and her time of drawing, for the steps from `began` until
// `end`. Until her sails first stop drawing, that time may include some from before.
spec fn TurnWatch.has_followed_since(self, voyage: Voyage, began: Int, end: Int) -> Bool {
  drawn = voyage.steps_drawn(end - 1)
  not @is_put_back
    and @windward == voyage.windward_at(end - 1)
    and if drawn < end - began {
      @drawing_time.micros() == 5000 * min(drawn, 3000)
    } else {
      @drawing_time.micros() >= 5000 * min(end - began, 3000)
    }
}

// **No false turn.** A new try waits out any calm. In the same wind, the watch is then just as if
// she had sailed on from the call. A different wind logs nothing, puts her booms to leeward and
// leaves no turn begun. She's a new boat in it, unless it's on the side where she last sailed.
pub proof fn new_try_goes_on_from(call: TurnWatch, seen: Sighting?) {
  spec tried = call.put_back().after(seen)
  spec sailed_on = TurnWatch { ..call, is_put_back: false }.after(seen)
  spec is_different = tried.0.has_different_wind_since(call.put_back())

  claim if seen is none {
    tried.1 is none and identical(tried.0, sailed_on.0.put_back())
  }

  claim if seen is not none and not is_different { identical(tried, sailed_on) }
  claim if seen is some(it) and -180.0 <= it.wind_angle <= 180.0 and is_different {
    side = if it.wind_angle < 0.0 { Side.port } else { Side.starboard }
    tried.1 is none
      and tried.0.windward == side
      and if call.last_tack == side {
        tried.0.is_between_turns()
      } else {
        identical(tried, TurnWatch.new().excused_if(call.is_excused).after(seen))
      }
  }
}

// The shorter way round from a wind on her port side to one on her starboard side. Both are in
// degrees off the bow.
pub data Arc { port: F64, starboard: F64 }

// Whether it's less than a half turn, and ends 15 degrees or more from her stern.
spec fn Arc.is_valid(self) -> Bool {
  0.0 <= @port <= 165.0 and 0.0 <= @starboard <= 165.0 and @port + @starboard != 180.0
}

spec fn Arc.is_astern(self) -> Bool { @port + @starboard > 180.0 }

spec fn Arc.holds(self, angle: F64) -> Bool {
  if not @is_astern() { return -@port <= angle <= @starboard }
  -180.0 <= angle <= -@port or @starboard <= angle <= 180.0
}

spec fn Arc.allows(self, entry: Event) -> Bool {
  if @is_astern() { entry is not :tacked(_) } else { entry is not :gybed(_) }
}

// Whether the wind is on the side where she last sailed, and hasn't been right round her since.
spec fn TurnWatch.is_between_turns(self) -> Bool { @windward == @last_tack and not @crossed_astern }

// **A shift has one name.** Returns what the watch logs while the wind stays within an arc. It may
// jump, creep or waver there, with any calms or shots, and only the arc decides a turn's name.
pub fn entries_in_arc(
  edit watch: TurnWatch,
  arc: Arc,
  first: Sighting,
  steps: [Sighting?],
  shooting: [Int],
) -> List<Event> {
  proved require arc.is_valid() and arc.holds(first.wind_angle)
  proved require -165.0 <= first.wind_angle <= 165.0 and watch.after(first).0.is_between_turns()
  proved require every step in steps { step is not some(seen) or arc.holds(seen.wind_angle) }

  claim every entry in result { arc.allows(entry) }

  _ = watch.observe(first)
  var entries = List<Event>()
  for at, step in steps {
    invariant watch.is_within(arc)
    invariant every entry in entries { arc.allows(entry) }

    if shooting.has(at) { watch.excuse_luff() }
    if watch.observe(step) is some(entry) { entries.push(entry) }
  }

  entries
}

// Whether the watch last saw the wind in an arc, and has only seen it change sides by way of it.
spec fn TurnWatch.is_within(self, arc: Arc) -> Bool {
  side = @windward else return false
  end = if side == :port { arc.port } else { arc.starboard }
  @last_tack is not none
    and not @is_put_back
    and @crossed_astern == (arc.is_astern() and @windward != @last_tack)
    and if arc.is_astern() { end <= @off_bow <= 360.0 } else { 0.0 <= @off_bow <= end }
}
