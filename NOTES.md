# Notes

## Rules that must always hold
1. **Steerage.** My rudder does nothing unless water is moving past it, however fast the tide
   carries me over the ground.
2. **Pickup.** I catch the mooring only when it's within reach and I'm below the set speed over the
   ground. If I try for it then, I do catch it.
3. **One turn, one entry.** Each turn that I complete through the wind is in the log exactly once,
   even if I pinch, and however much the bow wavers. A tack that failed is never logged as
   completed.
4. **No engine.** Only wind and tide drive the boat. I can't gain speed by working the tiller, or
   sail straight into the wind.
5. **The bottom is solid.** No part of my keel passes over a bottom that's shallower than I draw,
   whichever way I'm moving.
6. **Same sailing, same result.** The game's frame rate changes where I end up by one step at most,
   and a bad number from the game is refused and doesn't spoil my boat.
7. **In irons.** I'm never told that I'm in irons while I'm moored or aground.
8. **A shift has one name.** If the wind goes less than a half turn round my boat, my turn has the
   same name whether it goes at once or over a second, so long as it begins and ends more than 15°
   from my stern. The exception is a wind that has already been right round her since she was last
   sailing. The odd number of crossings still names that turn, so a jump across her stern makes a
   tack, where a slower shift can have her sailing on the way, and make a gybe.
9. **One shot, one verdict.** Each shot of mine gets exactly one verdict within 300 seconds, and
   it's `caught` just when I caught the mooring in that shot.
10. **A forecast comes true.** If I sail just as a forecast supposes, my shot ends just as it said.
11. **Asking is free.** Asking for a forecast changes nothing about my boat, even when it fails.
12. **Back at the call.** When I try again, I'm exactly where I was at the call, and moving just as
    I was.
13. **The record stands.** Trying again never changes or removes an entry or an ended shot.
14. **She comes off.** If I'm pushed toward water that floats me, and the tide hasn't left me, I
    come off, and no part of my keel passes through the bottom.
15. **No false turn.** Neither trying again nor casting off puts a turn in my log that I didn't
    make.

## Other rules
These are the ones that neither SPEC.md nor README.md gives.

### Turns
- Turns are judged by the wind over the water, and under 0.1 m/s of that is a calm, in which none is
  judged. A wind shift that puts her on the other tack is logged like any other turn.
- The booms cross when the wind is 15° past the stern, and any smaller swing is wavering.
- The crossings of her stern that name a turn are those since she was last sailing.
- To find the shorter way round, the wind's angle off the bow on the old side, at the last step that
  had a wind, is added to its angle on the new side. If that's more than 180° it crossed her stern,
  and otherwise her bow. By the lee the old angle is more than 180°, so 10° past the stern is 190°.
- A failed tack takes coming within 20° of the wind. A shot also excuses a luff from before its
  call, and that isn't logged later, even if the shot is given up at once.

### Sails
- A sail's wind is measured on the centerline, though its force acts out on the boom. So a squared
  sail doesn't feel all of a turn.
- A sail flaps only if it's hoisted, feels at least 0.1 m/s, and meets that wind at less than its
  luff angle. Lower sails feel less wind, and on a run a sail blankets those ahead on its side.
- Her free booms go to leeward of a first wind or a different one, however near her stern it is. On
  leaving a mooring, that's from the step after she's cast off.
- Aground or moored, a free sail that feels a wind within 15° of her stern goes by the wind over the
  water, as it does afloat.

### The mooring
- Reach is measured from the bow. A buoy at exactly the reach is caught, and a boat at exactly the
  set speed is too fast.
- An order to pick up or cast off counts for each step that it's given in, even in a call of 0
  seconds. Of several in one step the latest counts, except that nothing takes back an order to cast
  off a mooring.
- A miss is logged when the crew tried for a buoy within reach, she was too fast, and it's then a
  meter out of reach. Falling short adds nothing to the log.
- Moored, she swings on a pennant that's as long as the reach, and stretches a little.

### Shots
- Calling a shot and giving one up both act at once. A second call changes nothing, and nor does
  giving up when there's no shot.
- Her nearest is by the distance from her bow to the buoy, among the call and the end of each step.
  The call isn't a step, so being within reach then doesn't count toward a verdict.
- A shot goes by her clock, which leaves out time that hasn't filled a step. A step that fails with
  `runaway` doesn't move that clock, and leaves the shot under way.
- Trying again puts her booms back on the side where they were, and keeps any time and order that
  wait for the next step. A turn or a miss that the last try left unfinished is never logged, and a
  wind in that try isn't one that she had before the call.
- In a forecast, a buoy that's under her middle bears 000.

### The bottom
- The clearance is the least water anywhere along her keel, from bow to stern, over the chart's
  sloping bottom. Grounding goes by it.
- The bottom stops her with less than 10 cm under her keel. She's aground until there's 10 cm, or
  she's a length from where she last touched.
- When she slides without swinging she keeps her speed, and it counts as touching. A boat that keeps
  sailing back at the shore bumps along it, and is still aground.
- Only a step grounds her. So a call that takes none can report a negative clearance before she's
  aground, as when she has just been launched on a ledge or put back where the tide has left.
- Off the chart she sails on, over the depth of its nearest edge, and the report says so.

### Runaways and time
- A step in which the water alone would add to her energy through it fails with `runaway`. That
  takes a hull that's far too light for her keel or rudder, such as the sloop at 50 kg and 12 knots.
- So does a step in which the water and the air together would add more than the wind can, which is
  its force on each part times its speed there. That takes a hull that's far too light for her sails
  or windage, or one with next to no keel that's turning in light air.
- So does a step that would take her motion out of the range that she could be launched in.
- One call of `advance` covers at most an hour.
