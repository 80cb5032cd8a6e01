# Notes

## Open questions
- **When is a turn through the wind complete?** The spec doesn't say. Here a tack is complete once
  the bow is 35° off the wind on the new side and the boat has headway. A bow that swings that far
  each way, with headway, has tacked each time. Any smaller swing is wavering.
- **Is a gybe a turn through the wind?** It's taken to be one, and is logged as a gybe. The booms
  cross when the wind is 15° past the stern, and any smaller swing is wavering.
- **Where is reach measured from?** From the bow, where the crew stands with the boathook.
- **What do the society's tables look like?** None were given, so their columns are our own choice,
  and the sample boat's numbers are estimates for a 25-foot sloop.

## Rules that must always hold
1. **Steerage.** My rudder does nothing unless water is moving past it, however fast the tide
   carries me over the ground.
2. **Pickup.** I catch the mooring only when it's within reach and I'm below the set speed over the
   ground. If I try for it then, I do catch it.
3. **One turn, one entry.** Each turn that I complete through the wind is in the log exactly once,
   however much the bow wavers. A tack that failed is never logged as completed.
4. **No engine.** Only wind and tide drive the boat. I can't gain speed by working the tiller, or
   sail straight into the wind.
5. **The bottom is solid.** I never sail on through water that's shallower than my keel.
6. **Same sailing, same result.** The game's frame rate doesn't change where I end up, and a bad
   number from the game is refused and doesn't spoil my boat.
