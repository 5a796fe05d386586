# Reviews

## 2027-01-09, at f99c7db

I played the built page in Chromium, by mouse, keys and touch. I tried most steps of the ticket's
cases, two tabs on one courtyard, leaving the page and coming Back, a full storage, double presses,
odd numbers and names, half-typed numbers, a link with two pebbles, and damaged or huge links. Through
the rules, I tried all 9,999 wishes, some 4,500 aims in each of the twelve, joined stones against
whole ones, and thousands of narrow wedges. I found one bug, which is small.

### Bug

**In a built courtyard, more than half of the ball sinks into a solid stone.**

- Input: build a courtyard with one real ramp, from (400, 350) to (1190, 380). Try it at 55° and 94%.
- Right: the ball is 26 wide, and the gap under the roof is narrower than that from about 505 across,
  so it should stop or turn back near there. README.md said that a ball never sinks into a solid
  stone, beyond "a few units" in a narrow wedge.
- What it did: the ball slid on to 938 across, where the gap is 10. It was 16 units into the ramp,
  which is 20 thick, and is plainly drawn inside it.
- Two more, seen through the rules: ramps (470, 350) to (1180, 380) and (260, 340) to (330, 380), at
  62° and 94%, take it 21 units in. It needs no roof: ramps (300, 130) to (1190, 130) and (300, 180) to
  (1190, 160), at 10° and 100%, take it 15 in. I never saw it come out on the far side of a stone, or
  go more than 0.2 in among the twelve.

### For the owner to decide

1. **A hint that's nudged by one step earns three stars in the next round.** In "1. The Other Ball",
   press H, Up and Space, for two stars. Choose it again, and it opens at 43° and 68%, where Space alone
   earns three. README.md allows this. With the hint's pebbles and timing, any one-step nudge still
   wins in eleven of the twelve, and one of the four does in Three Gongs.
2. **A courtyard that's deleted in one tab comes back from another.** Open it in both, and delete it
   in the second. The first goes on showing it and says nothing. A one-throw win there, with no change
   to it, puts it back in the list, though the question said "This can't be undone".
3. **A one-throw win in one tab empties Undo in another.** Add a sun at (400, 260) in the first tab.
   In the second, try that courtyard at 42° and 68%. The first tab's Undo goes off and its selection
   goes, though no piece changed. A miss leaves both. README.md has Undo last until another tab
   "changes this one".
4. **A win of an older layout takes "Copy link" from the newer one.** Press "Try it" in the first tab.
   In the second, add a prize and earn the link. Now win in the first, which still has the old layout.
   Neither tab offers a link until the new layout is won again. README.md allows this, since only the
   latest win counts.

### What the claims let through

In a scratch copy I made four slips at once, and `stet prove` still passed: a skip or a sinking blurs
nothing, a splash is gone after ten ticks, a trial's first throw earns a link even if it misses, and
every aim is saved as the first courtyard's. The program has none of these faults. README.md named
only the last as unproved.
