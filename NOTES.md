# Notes

## Rules that must always hold
1. **Steerage.** My rudder does nothing unless water is moving past it, however fast the tide
   carries me over the ground.
2. **Pickup.** I catch the mooring only when it's within reach and I'm below the set speed over the
   ground. If I try for it then, I do catch it.
3. **One turn, one entry.** Each turn that I complete through the wind is in the log exactly once,
   even if I pinch, and however much the bow wavers. A tack that failed is never logged as
   completed.
4. **No engine.** Only wind and tide drive the boat. I can't gain speed by working the tiller, or
   sail straight into the wind.
5. **The bottom is solid.** No part of my keel passes over a bottom that's shallower than I draw,
   whichever way I'm moving.
6. **Same sailing, same result.** The game's frame rate changes where I end up by one step at most,
   and a bad number from the game is refused and doesn't spoil my boat.
7. **In irons.** I'm never told that I'm in irons while I'm moored or aground.
8. **A shift has one name.** If the wind goes less than a half turn round my boat, my turn has the
   same name whether it goes at once or over a second, so long as it begins and ends more than 15°
   from my stern. The exception is a wind that has already been right round her since she was last
   sailing. The odd number of crossings still names that turn, so a jump across her stern makes a
   tack, where a slower shift can have her sailing on the way, and make a gybe.
9. **One shot, one verdict.** Each shot of mine gets exactly one verdict within 300 seconds, and
   it's `caught` just when I caught the mooring in that shot.
10. **A forecast comes true.** If I sail just as a forecast supposes, my shot ends just as it said.
11. **Asking is free.** Asking for a forecast changes nothing about my boat, even when it fails.
12. **Back at the call.** When I try again, I'm exactly where I was at the call, and moving just as
    I was.
13. **The record stands.** Trying again never changes or removes an entry or an ended shot.
14. **She comes off.** If I'm pushed toward water that floats me, and the tide hasn't left me, I
    come off, and no part of my keel passes through the bottom.
15. **No false turn.** Neither trying again nor casting off puts a turn in my log that I didn't
    make.

## Other rules
- Turns are judged by the wind over the water. A wind shift that puts her on the other tack is
  logged like any other turn. Under 0.1 m/s of that wind, no turn is judged.
- A gybe is a turn. The booms cross when the wind is 15° past the stern, and any smaller swing is
  wavering. If she has no headway then, it's logged when she's next sailing, pinched or not.
- A turn is a gybe if the wind crossed her stern an odd number of times since she was last sailing,
  and otherwise it's a tack.
- A wind that changes sides goes the shorter way round. Its angle off the bow on the old side, at
  the last step that had a wind, is added to its angle on the new side. If that's more than 180° it
  crossed her stern, and otherwise her bow. By the lee the old angle is more than 180°, so with the
  wind 10° past the stern it's 190°. The same goes across a calm, however she swung in it.
- A failed tack is logged when she has come within 20° of the wind and is next sailing on the same
  side. None is logged from the call of a shot, up to and including the first step after its end in
  which she's sailing. That excuses a luff from before the call too, and it isn't logged later,
  even if the shot is given up at once.
- No turn is logged while she's aground or moored, nor for the first tack that she sails on after
  starting or casting off.
- She leaves a mooring as a new boat starts: on no tack, with her free booms to leeward of her first
  wind over the water, however near her stern it is. That's from the step after she's cast off.
- While she's aground or moored, no free sail stands more than 15° by the lee of the wind that it
  feels. With that wind nearer her stern, it goes by the wind over the water, as it does afloat.
- A sail's wind is measured on the centerline, though its force acts out on the boom. So a squared
  sail doesn't feel all of a turn.
- A sail flaps only if it's hoisted, feels at least 0.1 m/s, and meets that wind at less than its
  luff angle. Lower sails feel less wind, and on a run a sail blankets those ahead on its side.
- Reach is measured from the bow. A buoy at exactly the reach is caught, and a boat at exactly the
  set speed is too fast.
- An order to pick up or cast off counts for each 5 ms step that it's given in, however briefly, and
  even in a call of 0 seconds. Of several in one step the latest counts, except that nothing takes
  back an order to cast off a mooring.
- A miss is logged when the crew tried for a buoy within reach, she was too fast, and it's then a
  meter out of reach. Falling short adds nothing to the log.
- A shot begins at once when it's called, and that's refused while she's moored or aground. A second
  call changes nothing. Giving it up ends it at once as `given_up`, and does nothing if there's
  none.
- Her nearest is the fix with the least distance from her bow to the buoy, among the call and the
  end of each step. The earliest wins a tie.
- A shot ends `caught` after a step that leaves her moored, or else `aground`. Otherwise it ends at
  300 s, or when a step takes her bow farther off, to more than a meter beyond both the reach and
  her nearest. That only counts after 30 s, or once a step has brought her bow nearer than it was
  before that step, even if it's still farther off than at the call.
- Such a shot is `untried` if some step ended within reach and below the set speed, or else
  `too_fast` if one ended within reach. The call isn't a step. Otherwise it's `short` if the bearing
  at her nearest is less than 45° from the one at the call, and `wide` if it isn't.
- A shot goes by her clock, which leaves out time that hasn't filled a step. A step that fails with
  `runaway` doesn't move that clock, and leaves the shot under way.
- An ended shot never changes. Apart from failed tacks and trying again, shots change neither the
  log nor her track, and the crew still needs the order to pick up.
- Trying again acts at once. It gives up any shot that's under way, where she is, puts her back to
  her motion at the call of the latest shot, and calls a new one there at the present time. She's
  then afloat and free, with no entry for that, though the next step grounds her if the tide has
  left the place. It's refused just when no shot has ever been called, and then changes nothing.
- Being put back is neither a turn nor a miss. Both are judged as if she had sailed straight on from
  the call, with her booms on the side where they were. So one that was under way at the call is
  logged in each try that completes it, and one that the last try left unfinished is never logged.
- A new try goes by the wind over the water in its first step that has one. That's a different wind
  if it's more than 5° by the compass from the last that she had before the call. A wind in a try
  that she was put back from isn't one that she had.
- A different wind isn't a shift. Her free booms go to leeward, however near her stern it is, and no
  earlier crossing of her bow or stern counts. She's still on her tack if it's on the side where she
  had last sailed at the call. Otherwise she's on no tack, like a new boat, which drops a turn that
  was under way. Any later shift is logged as usual.
- Trying again leaves her clock alone, along with any time and order that wait for the next step.
- A forecast is of the shot under way, or else of one called now. The conditions and trims hold, the
  crew is picking up, and before each step the rudder is 3 × (E − her turn rate), at most 30° either
  way. E is the bearing from her middle to the buoy less her heading, from −180° up to but not
  including 180°. So she turns to port for a buoy dead astern. One under her middle bears 000.
- A forecast is refused for bad numbers, and then if she's moored or aground. It can fail with
  `runaway`. Its cost doesn't grow with the size of the chart, the log or the list of ended shots.
- Moored, she swings on a pennant that's as long as the reach, and stretches a little.
- The clearance is the least water anywhere along her keel, from bow to stern, over the chart's
  sloping bottom. It's right to a centimeter, and grounding goes by it.
- The bottom stops her dead, with less than 10 cm under her keel. She can be blown or backed off,
  unless the tide has left her with less than she draws.
- Once she's aground, a step whose swing would take her into the bottom is made without the swing,
  if the water floats her that way. She keeps her speed, and it counts as touching. Otherwise she's
  stopped dead again, so a boat that keeps sailing back at the shore bumps along it.
- She's aground until there's 10 cm under her keel, or she's a length from where she last touched.
- Only a step grounds her. So a call that takes none can report a negative clearance before she's
  aground, as when she has just been put on a ledge.
- She's in irons when she's afloat and free, the wind is less than 20° off her bow, and she has no
  headway. That can be as soon as she has cast off or floated off.
- Off the chart she sails on, over the depth of its nearest edge, and the report says so.
- A step in which the water alone would add to her energy through it fails with `runaway`. That
  takes a hull that's far too light for her keel or rudder, such as the sloop at 50 kg and 12 knots.
- So does a step in which the water and the air together would add more than the wind can, which is
  its force on each part times its speed there. That takes a hull that's far too light for her sails
  or windage, or one with next to no keel that's turning in light air.
- Time that doesn't fill a 5 ms step is carried to the next call, so her clock stays within one step
  of the total that the game has passed in. One call covers at most an hour.
- `hold` and `foredeck` are enums, so a bad one aborts the game and doesn't come back as a problem.
  `sloop_TRY` is how a game survives one.
