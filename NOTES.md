# Notes

## Open questions about the spec
- The spec doesn't say what a shortcut is. Here it's a quicker way to do a preparation job, or
  finishing a dish early and keeping it warm.
- The spec doesn't say whether time can run out. Here the form also asks when he can start, which is
  now unless he says otherwise.

## Rules that must always hold
1. I'm never given two hands-on jobs at once.
2. Dishes share the oven only at the same temperature.
3. A cooking time is never shortened, whatever my pace and whichever shortcuts I take.
4. I never need more burners or pans than I have.
5. Every job of every dish is on the list, in order, and done by dinner. No food waits longer than
   it may.
6. No shortcut is taken unless I said yes, and if no plan is found, I'm told what clashes.
7. My dishes, and the times that I've recorded, aren't lost.
