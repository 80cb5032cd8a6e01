# Reviews

Bugs 1 to 5 have since been fixed. The owner has decided that the other cases stay as they are.

## 2027-01-08, at 92deca3

Three bugs, each seen by calling the built library from C. Unless they say otherwise, the cases use
the sample sloop in deep water with no current, and a north wind of 6 m/s. She starts at (0, 0) at
2 m/s, with the rudder amidships, both sails hoisted and both sheets at 90°. The buoy is at (0, 45).
"The shoal" is a bottom that rises evenly from 2.8 m at y = 0 to nothing at y = 40.

### Bugs, worst first

**1. Trying again in a new wind logs a tack that she never made.**
- Input: Start heading 045. Sail 11 s with the rudder at −20°, and hold it at +30° from then on.
  Call a shot at 12.5 s, when her bow has wavered 0.6° past the wind and is swinging back. She falls
  back onto port, and at 30 s the log is rightly empty. Then try again with the wind from 045, and
  sail 1 s. Do that twice.
- Right: An empty log. NOTES.md says that a different wind for a new try isn't a shift, "so no turn
  is logged when it puts her on the other tack". README.md says the same.
- Got: `tacked(starboard)` at 30.005 s and again at 31.005 s, one step into each try. Call the shot
  at 13 s instead, heading 000.7, and nothing is logged. So a waver of the bow decides it.

**2. With her stern touching, sails that pull her toward deep water hold her aground.**
- Input: On the shoal, start at rest at (0, 19.8) heading 090, with the jib's sheet at 15°. The wind
  is straight off the shore. Her bow blows off, and her stern touches at 2.765 s. Sail to 600 s, and
  then for 600 s more in 25 m/s.
- Right: She swings off and sails clear. NOTES.md says that she "can be blown or backed off, unless
  the tide has dropped since". It hasn't, and there's deeper water both ahead and to leeward.
- Got: She's aground at (0.06, 19.61) heading 095.96 at 600 s, and just the same at 1,200 s. By then
  the sails that the library reports pull her 3,300 N offshore. Lower both and go back to 6 m/s, and
  her windage alone floats her off in 45 s. She's also held under the jib alone after turning away
  too late: from (0, 15) heading 050, with the sheets at 45° and the rudder at +30°.

**3. Trying again with the wind far aft on her other side logs a gybe.**
- Input: Start heading 270, with the wind on her starboard beam. Call a shot at 1 s. At 2 s, try
  again with the wind from 100, which is 170° off her bow to port. Sail 5 s with the rudder at −20°,
  so that the wind only draws forward on her port side.
- Right: No turn. NOTES.md says that she starts on no tack if a new try's first step has the wind on
  her other side, more than 5° from where it was. It gives no exception for a wind near the stern.
- Got: Her booms stay out to port, and `gybed(port)` is logged at 3.36 s. With the wind from 110,
  nothing is logged. Nor is it for a new boat that's sailed the same way in the wind from 100.

### For the owner to decide

These follow NOTES.md or README.md, but could hurt a student.

- **A real tack goes unlogged in a new try, if the wind has moved 6°.** Start heading 045, with the
  sheets at 15° and the rudder at −20°. Call a shot at 9 s, and try again at 29 s. With the wind
  from 004 she's logged as tacking in both tries. From 006 she tacks all the same, and the second
  try has no entry. A game with a shifty wind can do that unasked, and rule 3 has no such exception.
- **One frame of calm makes a new try's wind a shift.** Heading 090, try again with the wind from
  180, at 0 m/s for 0.02 s and then at 6 m/s. A tack is logged 0.025 s into the try. A game that
  fades its wind in would meet this.
- **The same try can have a different log.** Heading 045, call a shot at 1 s, and have the wind from
  090 from then on. The first try logs a tack, and the second doesn't.
- **Running aground can catch the mooring.** On the shoal, start heading 000 at 3 m/s, picking up a
  buoy at (0, 21.5). She strikes at 1.82 m/s, which stops her dead, and the shot is `caught`. The
  set speed is 0.5 m/s.
- **A student can keep a mistake out of the log.** In the ticket's first case, trying again at 19 s
  leaves no miss, and a `given_up` shot, though she has already overrun the buoy. Calling a shot and
  giving it up still hides a failed tack, as the ticket settles.
- **She can be aground for 125 m.** On the shoal, start at (0, 10) heading 030, with the sheets at
  45° and the rudder at +15° for 5.8 s. She then bumps along the shore for ten minutes without
  floating off. In that time no shot can be called, and no turn is logged.
- **A forecast costs more on a finer chart.** One of 300 s took about 45 ms with soundings 10 m
  apart, and 200 to 300 ms with them 0.1 m apart. README.md suggests several a second.

### What else was tried, with no fault found

- 3,000 drawn voyages in shifting winds and tides, half of them over rocks, with 13,000 new tries.
  Each try was back at the call to the bit, and kept the count of entries and shots. The clearance
  agreed with my own dense soundings, each verdict of `caught` agreed with the log, and nothing ran
  away or panicked.
- 2,000 drawn forecasts, sailed from C. Every verdict and end time matched in calls of 5 ms, and
  every verdict did when the shot was tried again at 60 frames a second.
- An hour on the mooring in up to 50 m/s of wind and 4 m/s of tide, a chart of 9 million soundings,
  a boat with no sails, trying again after the tide had left, and the lesson with 20 arguments.

## 2027-01-08, at b92a82d

Two more bugs, each seen by calling the released library from C. The code is as it was for the
review above, so its three are still open. The cases start as that review's do.

### Bugs, worst first

**4. Leaving a mooring with the wind against the tide logs a gybe that she never made.**
- Input: Start at rest heading 000, with the sails lowered, picking up a buoy at (0, 5). The current
  is 1 m/s toward 180. The wind is 4 m/s, from 195 for 60 s and from 165 after that. At 660 s cast
  off, hoist both sails held `to_port` at 80°, and sail 10 s with the rudder at +20°.
- Right: Just the catch and the casting off. The wind crossed her stern ten minutes earlier, on the
  mooring. NOTES.md logs no turn while she's moored, "nor for the first tack that she sails on after
  starting or casting off". Her booms never cross, and the wind over the water stays to starboard,
  drawing forward from 168° to 122°.
- Got: `gybed(starboard)` at 661.345 s. With the wind from 165 all along, the same departure logs no
  turn. Hoisted `free` instead, the sails go out on the windward side, and the gybe is at 662.255 s.

**5. Aground in a cross tide and light air, free sails stand out to windward.**
- Input: Start at rest heading 000, on a flat bottom 1 m deep, with both sheets at 60°. Sail 60 s
  with a wind of 2 m/s from 120, and a current of 2 m/s toward 270.
- Right: Both booms are 60° to port and the sails are full, as they are in 1.5 m/s of current or
  none. The header says that a free sail "blows out to leeward", and NOTES.md allows only 15° by the
  lee. These sails have never felt a wind from port.
- Got: The mainsail feels 1.98 m/s from 118° to starboard, yet its boom is 60° to starboard, and it
  flaps at 0.80. The jib does the same. On the sample cove's ledge, 1.5 m/s of current is enough,
  with that wind 140° off her bow on the side that the tide comes from.

**Bug 2 also holds her by the bow.** On the shoal, coast from (0, 17.6) heading 060 at 1.5 m/s, for
10 s in a calm with the sails lowered. Then back the mainsail alone, `to_port` at 80°, in the north
wind. It pulls her 258 N offshore, but after 300 s she has moved less than a centimeter. With no
sail up she floats off.

### For the owner to decide

These follow NOTES.md or README.md, but could hurt a student.

- **Hard pinching in a shifty wind loses tacks, or logs dozens of failed ones.** Start heading 045,
  with the sheets at 8°. Steer 045 for 20 s, and then 336, 024, 336 and 024 for 90 s each. Every
  0.1 s, set the rudder to 3 × the error less 2 × the turn rate, at most 35°. Let the wind swing 8°
  either side of north, as a sine with a period of 10 s. She comes about four times, never loses
  headway and gains 261 m to windward, but the log has one tack. With a swing of 10° it has all
  four, and 24 failed tacks. Rule 3 promises each turn "even if I pinch".
- **A gybe by hand undoes itself.** Head 000 with the sheets at 80°, and the wind from 190 for 1 s
  and then from 170. Hold both sails `to_port` for 1 s, which is to leeward, and set them `free`.
  They jump back to starboard, against the wind, and no gybe is logged.
- **Lying aground can log a failed tack.** Head 090 with the sheets at 45°, over a bottom 1 m deep
  with 1 m of tide, and drop the tide after 1 s. While she's aground, have the wind from 090 for a
  minute. The tide floats her an hour later, and a failed tack is logged in that step.
- **A millimeter of ebb holds her in a gale.** Head 000 onto the shoal for 11 s. A north wind of
  25 m/s blows her off in 3 s, but with the tide 1 mm lower she doesn't move. So in a game whose
  tide falls smoothly, a student has only seconds to back off.
- **Bumping along a steep shore is many groundings.** The bottom rises from 9 m at y = −2 to −1 m at
  y = 0. Start at (0, −6.5) heading 350 at 1 m/s, with the sheets at 30°, the wind from 310 and a
  current of 1 m/s toward 270. She logs 18 groundings in 120 s, each under a second long.
- **Sails flap at the mooring in a flat calm.** With no wind and 1 m/s of current, the jib feels
  0.12 m/s and flaps at 1, "like a flag". At 1.5 m/s so does the mainsail.
- **Stopping with the buoy dead ahead can be `wide`.** Heading 110 at 2.5 m/s, with the buoy at
  (0, 20), the forecast has her stop 14 m short and pointing at it. Its verdict is `wide`.

### What else was tried, with no fault found

- The release build, and README.md's first example as C99, with `-Ofast` and with sanitizers.
- Wiping and freeing every table after launching, eight boats on eight threads, and a game that
  traps floating-point errors. The heap didn't grow over refusals, forecasts and `sloop_TRY`.
- 2,000 drawn hulls from 3 to 23 m long, moored and then cast off, with held and reefed sails, from
  a calm to 20 m/s. None ran away or panicked.
- 400 drawn voyages, turned through a drawn angle, and moved 4,900 km from the origin. The counts of
  turns were the same, and they ended within a micrometer.
- Her speed on each point of sail, an hour at each of 40 fixed trims and helms, pinching in gusts,
  and a turn of the tide taking her off a rock at 17 places along her keel.
