# Reviews

## 2027-01-09, at f99c7db

I played the built page in Chromium, by mouse, keys and touch. I tried most steps of the ticket's
cases, two tabs on one courtyard, leaving the page and coming Back, a full storage, double presses,
odd numbers and names, half-typed numbers, a link with two pebbles, and damaged or huge links. Through
the rules, I tried all 9,999 wishes, some 4,500 aims in each of the twelve, joined stones against
whole ones, and thousands of narrow wedges. I found one bug, which is small.

### Bug

**In a built courtyard, more than half of the ball sinks into a solid stone.**

- Input: build a courtyard with one real ramp, from (400, 350) to (1190, 380). Try it at 55° and 94%.
- Right: the ball is 26 wide, and the gap under the roof is narrower than that from about 505 across,
  so it should stop or turn back near there. README.md said that a ball never sinks into a solid
  stone, beyond "a few units" in a narrow wedge.
- What it did: the ball slid on to 938 across, where the gap is 10. It was 16 units into the ramp,
  which is 20 thick, and is plainly drawn inside it.
- Two more, seen through the rules: ramps (470, 350) to (1180, 380) and (260, 340) to (330, 380), at
  62° and 94%, take it 21 units in. It needs no roof: ramps (300, 130) to (1190, 130) and (300, 180) to
  (1190, 160), at 10° and 100%, take it 15 in. I never saw it come out on the far side of a stone, or
  go more than 0.2 in among the twelve.

### For the owner to decide

1. **A hint that's nudged by one step earns three stars in the next round.** In "1. The Other Ball",
   press H, Up and Space, for two stars. Choose it again, and it opens at 43° and 68%, where Space alone
   earns three. README.md allows this. With the hint's pebbles and timing, any one-step nudge still
   wins in eleven of the twelve, and one of the four does in Three Gongs.
2. **A courtyard that's deleted in one tab comes back from another.** Open it in both, and delete it
   in the second. The first goes on showing it and says nothing. A one-throw win there, with no change
   to it, puts it back in the list, though the question said "This can't be undone".
3. **A one-throw win in one tab empties Undo in another.** Add a sun at (400, 260) in the first tab.
   In the second, try that courtyard at 42° and 68%. The first tab's Undo goes off and its selection
   goes, though no piece changed. A miss leaves both. README.md has Undo last until another tab
   "changes this one".
4. **A win of an older layout takes "Copy link" from the newer one.** Press "Try it" in the first tab.
   In the second, add a prize and earn the link. Now win in the first, which still has the old layout.
   Neither tab offers a link until the new layout is won again. README.md allows this, since only the
   latest win counts.

### What the claims let through

In a scratch copy I made four slips at once, and `stet prove` still passed: a skip or a sinking blurs
nothing, a splash is gone after ten ticks, a trial's first throw earns a link even if it misses, and
every aim is saved as the first courtyard's. The program has none of these faults. README.md named
only the last as unproved.

## 2027-01-09, second review, at 4751ce3

I looked where the first review didn't, with the released page in Chromium. I tried a reset of the
browser's graphics, blocked storage, plain HTTP, and closing the tab or the browser just after a change.
I tried scores, a courtyard and a link from the build at 3d0bd97, with a tab of that build still open.
I tried held and doubled keys, where the focus goes, very small windows, a link with twenty pieces, and
a list of 301 courtyards. Through the rules, I tried 50,000 throws with pebbles among random built
stones, and walls with narrow gaps. I found one new bug, and a worse case of the first review's.
Neither loses saved work. I didn't try another browser, or listen to the sounds.

### Bugs

**1. After the browser resets its graphics, every stone is invisible, and still turns the ball.**

- Input: in a Chromium whose canvas is drawn by the GPU, choose "3. Two Gates". Reset the graphics,
  and throw at 10° and 80%. A driver's reset does this to a player. I forced one by the DevTools
  command `Browser.crashGpuProcess`, with the flags `--use-gl=angle --use-angle=swiftshader
  --ignore-gpu-blocklist --enable-gpu-rasterization --enable-unsafe-swiftshader`.
- Right: the picture comes back, since the browser gives the canvas back by itself and play goes on.
  SPEC.md has reflected obstacles act "only where the water is shown as calm", and README.md has the
  canvas show each stone where it is.
- What it did: the scenery, the ledge and all five pillars vanished, with no message. The ball bounced
  off a pillar that couldn't be seen. Nothing was rubbed out between frames, so a dozen balls stayed on
  the screen, and the splash's blur stayed for good, over water that was calm again. Start over didn't
  mend it, and nor did choosing Two Gates again. Another courtyard did. In "2. Empty Air" the reflected
  pillar vanished in the same way, and a reload brought it back.

**2. The ball goes right through a gap that's 10 wide, and wins a prize that's walled off.** This is
the first review's wedge, but here the ball comes out beyond the stones, which changes the result.

- Input: build a real ramp from (400, 350) to (1000, 370), a real pillar at 980 from 0 to 360, and a sun
  at (1170, 250). Try it at 55° and 94%.
- Right: the throw misses. The only way to the sun is between the ramp's end and the roof, which is 10
  wide, and the ball is 26. README.md says that a real stone is always solid.
- What it did: the ball went through, 16 units deep in the ramp, and took the sun. The page gave "The
  lion is astonished" and "Copy link".
- Through the rules, a gap of 20 is easier still. With a ramp from (400, 340) to (900, 360) and a pillar
  at 880 from 0 to 350, 80 of 3,016 aims got through, such as 54° and 90%. None got past a wall that
  met the roof.

### For the owner to decide

1. **A doubled key spends a throw, though a doubled click doesn't.** Clear "1. The Other Ball", and
   press Space twice on "Next courtyard", about an eighth of a second apart. Empty Air opens with a ball
   already thrown, so that round starts a throw down. So does Enter, if the winning throw was made by
   Enter on Throw. Enter twice on Throw calls the ball straight back. README.md promises this guard
   only for clicks and taps.
2. **While "Selected piece" has the focus, the workshop's keys don't act on that piece.** Add a pillar
   and a gong, and pick the pillar from that list. F and Delete do nothing, and Right selects the gong.
   That's usual for a list, but README.md says that the arrows move the selected piece, and the list is
   how a pointer reaches one that's hidden.
3. **In a small, wide window the workshop's picture shrinks to nothing.** It's 200 pixels wide in a
   window of 568 by 320, 132 in one of 500 by 480, and 0 in one of 320 by 256, which is a 1280 by 1024
   screen zoomed to 400%.
