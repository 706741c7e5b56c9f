# Reviews

## 2027-01-09, at 16107f9

No bug was found.

### What was tried

- The built page in Chromium, by mouse and by touch, from 320 to 1920 pixels wide. That included a
  whole week by the controls with a reload at each supper, both losses with the party ready, playing
  a won week again, "My tracks" with "Lane names", double presses, and thirteen odd addresses.
- Saved games: two tabs on one week, a frozen tab, Back to a page that had gone stale, Back while
  "Start over" was asking, and a browser that refuses storage. None lost a move without warning.
- 18,000 random suppers over all thirty weeks, with true stories, false ones and none. None
  panicked, and no true story was called a fib. The two slowest each took the page 2 seconds.
- Twelve slips, planted in a copy. The proofs refused five in saving and painting. They passed the
  other seven, and README.md now says where they stop.

### For the owner to decide

Rides are written as in TICKET.md. Earlier days are spent at home, with no story.

1. **On a small screen, one press too many can lose the day's ride, or end the day.** At 390x844, in
   week 1 on Monday, ride: bakery, buns, green, mill, barn, mill, green, home. Sit down, and press
   "Skip to her theory". "Try Monday again" takes its place, so a second press there, after half a
   second or more, clears the ride without asking, and Undo can't bring it back. At 768x1024, stay
   in on Monday and press "Go on, Aunt" twice in the same way. The second press is "Go to bed", and
   Monday can't be tried again. A quicker double press is ignored.
2. **She keeps a theory that her own account contradicts, if the track is gone.** In week 3 on
   Monday, ride: green, wait, school, drum, green, two waits, mill, barn, church, green, home. She
   says that you took the drum "by Conker Lane, Mill Lane and Withy Lane", and then believes in the
   circus, which says that you'd keep out of Withy Lane. The sheep took that track, so the rule as
   written holds.
3. **A true story can be set aside, though a surviving track bears its load.** In week 8 on
   Wednesday, ride: green, stores, Pip, green, school, two waits, mill, planks, school, home. Say
   that you took the planks. School Lane has their track, made with Pip. She says "I find none that
   bears the weight", reads it as the fiddler, and notes a clue to the party. The clay allows that,
   but "How to play" says that in doubt she takes your word.
4. **A track from before a theory's first day doesn't count against it.** In week 1, ride Hollow Way
   on Monday and fetch the buns by the mill on Tuesday, and she believes in the goat. README.md
   chose this, by reading the spec's "visible" as today's.
5. **Two losing endings are neither proved nor tested.** With "She knew all along" and "She looked
   in the barn" both changed to "Surprise!", all 202 tests passed, and no claim says which title an
   ending has. The page shows both correctly today.
6. **She lists each fib separately.** In week 1, stay in and say that you took the oats on each of
   the first three days. On Wednesday she says "Consider a fib and a fib."

## 2027-01-09, a second review, at 714f1fc

One bug was found, which loses no move. This review looked where the one above didn't.

### The bug

**The village vanishes if the browser restarts its graphics, and playing on doesn't bring it back.**

- Input: in Chromium with its canvases on the GPU, open week 1 and ride: bakery, buns, green. Then
  restart the GPU process, as happens when a graphics driver resets or a phone reclaims memory. I
  caused it by the DevTools command `Browser.crashGpuProcess`, and didn't see it happen by itself.
  The flags were `--enable-gpu --use-gl=angle --use-angle=swiftshader --enable-unsafe-swiftshader
  --enable-gpu-rasterization --ignore-gpu-blocklist`.
- Right answer: the map as it was. The browser gives the page its canvases back within seconds, the
  game carries on, and it's played by looking at the lanes and their tracks.
- What it did: the lanes, buildings, tracks, bicycle and her portrait all went, which left the signs
  and rings on a dark background, with no message. The next move brought back the tracks and the
  bicycle. The lanes and buildings were still missing after supper and on Tuesday. A reload or
  another week brings them back.

### What else was tried

- 14,796 suppers after rides such as a player would make, with one errand by a shortest road, over
  all 150 days. None panicked, and none flatly ruled out the load that was really carried.
- A search for the slowest supper, on the 25 days with the latest showers.
- Three tabs on two weeks, with 2,100 random presses, reloads and Backs. At every twelfth step, each
  tab's day, place, ending and painted tracks matched those of a tab that was opened afresh.
- Riding, supper, Saturday and the list by the keyboard alone, with Enter held down on "Wait". Also
  dark mode, high contrast, a phone held sideways, storage that's really full, and repeated presses
  on "Sit down" while she thinks.

### For the owner to decide

Rides are written as in TICKET.md.

1. **She can suspect a party ahead of her own theory, though "How to play" says the reverse.** In
   week 6 on Monday, ride: school, drum, green, church, barn, church, green, home. Say that you took
   the drum, and she believes in the circus. Stay in on Tuesday. On Wednesday, ride: green, stores,
   greasepaint, green, church, barn, mill, school, home. Say nothing. She says "The same tracks
   would do for the greasepaint or Pip, but I have a suspicious mind", notes the cake, and turns to
   the party. The cake's ride is a lane shorter, so README.md's "simplest ride" holds, but the page
   never tells the player that this comes first. It happened in 7 of the 14,796 suppers.
2. **A win that the browser refused isn't saved once there's room again.** Fill the site's storage,
   and go to bed on Friday with a won week. Free the storage, press "Play the week again" and ride.
   The new moves are saved, and the list shows the win, but after a reload the win is gone. The page
   says "Your changes couldn't be saved" all that time, so it isn't lost without warning.
3. **A slow supper freezes the page, with no sign that she's thinking.** In week 15, stay in on
   Monday. On Tuesday, ride: school, green, church, green, church, trestle, barn, wait, farm, hay,
   station, barrels, stores, green, stores, green, home. "Sit down" takes 2 seconds, or 11 with the
   processor slowed four times to stand for a phone. A reload at that supper takes about as long.
4. **In dark high-contrast mode, the ringed places are hard to pick out.** Their rings turn white on
   the pale gravel, and lose their glow.
