# Notes

## Rules that must always hold
1. **Steerage.** My rudder does nothing unless water is moving past it, however fast the tide
   carries me over the ground.
2. **Pickup.** I catch the mooring only when it's within reach and I'm below the set speed over the
   ground. If I try for it then, I do catch it.
3. **One turn, one entry.** Each turn that I complete through the wind is in the log exactly once,
   even if I pinch, and however much the bow wavers. A tack that failed is never logged as
   completed.
4. **No engine.** Only wind and tide drive the boat. I can't gain speed by working the tiller, or
   sail straight into the wind.
5. **The bottom is solid.** No part of my keel passes over a bottom that's shallower than I draw,
   whichever way I'm moving.
6. **Same sailing, same result.** The game's frame rate changes where I end up by one step at most,
   and a bad number from the game is refused and doesn't spoil my boat.
7. **In irons.** I'm never told that I'm in irons while I'm moored or aground.
8. **A shift has one name.** If the wind goes less than a half turn round my boat, my turn has the
   same name whether it goes at once or over a second, so long as it begins and ends more than 15°
   from my stern.

## Other rules
- Turns are judged by the wind over the water. A wind shift that puts her on the other tack is
  logged like any other turn. Under 0.1 m/s of that wind, no turn is judged.
- A gybe is a turn. The booms cross when the wind is 15° past the stern, and any smaller swing is
  wavering. If she has no headway then, it's logged when she's next sailing, pinched or not.
- A turn is a gybe if the wind crossed her stern an odd number of times since she was last sailing,
  and otherwise it's a tack. So if the wind has already been right round her in that time, a jump
  across her stern makes a tack. A slower shift can have her sailing on the way, and make a gybe.
- A wind that changes sides goes the shorter way round. Its angle off the bow on the old side, at
  the last step that had a wind, is added to its angle on the new side. If that's more than 180° it
  crossed her stern, and otherwise her bow. By the lee the old angle is more than 180°, so with the
  wind 10° past the stern it's 190°. The same goes across a calm, however she swung in it.
- A failed tack is logged when she has come within 20° of the wind and is next sailing on the same
  side. The library can't tell that from a shot at the buoy that's given up.
- No turn is logged while she's aground or moored, nor for the first tack that she sails on after
  starting or casting off.
- A sail's wind is measured on the centerline, though its force acts out on the boom. So a squared
  sail doesn't feel all of a turn.
- A sail flaps only if it's hoisted, feels at least 0.1 m/s, and meets that wind at less than its
  luff angle. Lower sails feel less wind, and on a run a sail blankets those ahead on its side.
- Reach is measured from the bow. A buoy at exactly the reach is caught, and a boat at exactly the
  set speed is too fast.
- An order to pick up or cast off counts for each 5 ms step that it's given in, however briefly, and
  even in a call of 0 seconds. Of several in one step the latest counts, except that nothing takes
  back an order to cast off a mooring.
- A miss is logged when the crew tried for a buoy within reach, she was too fast, and it's then a
  meter out of reach. Falling short logs nothing.
- Moored, she swings on a pennant that's as long as the reach, and stretches a little.
- The clearance is the least water anywhere along her keel, from bow to stern, over the chart's
  sloping bottom. It's right to a centimeter, and grounding goes by it.
- The bottom stops her dead, with less than 10 cm under her keel. She can be blown or backed off,
  unless the tide has dropped since.
- She's aground until there's 10 cm under her keel, or she's a length from where she last touched.
- Only a step grounds her. So a call that takes none can report a negative clearance before she's
  aground, as when she has just been put on a ledge.
- She's in irons when she's afloat and free, the wind is less than 20° off her bow, and she has no
  headway. That can be as soon as she has cast off or floated off.
- Off the chart she sails on, over the depth of its nearest edge, and the report says so.
- A step in which the water alone would add to her energy through it fails with `runaway`. That
  takes a hull that's far too light for her keel or rudder, such as the sloop at 50 kg and 12 knots.
- So does a step in which the water and the air together would add more than the wind can, which is
  its force on each part times its speed there. That takes a hull that's far too light for her sails
  or windage, or one with next to no keel that's turning in light air.
- Time that doesn't fill a 5 ms step is carried to the next call, so her clock stays within one step
  of the total that the game has passed in. One call covers at most an hour.
- `hold` and `foredeck` are enums, so a bad one aborts the game and doesn't come back as a problem.
  `sloop_TRY` is how a game survives one.
