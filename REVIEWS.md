# Reviews

## 2027-01-09, at 16107f9

No bug was found.

### What was tried

- The built page in Chromium, by mouse and by touch, from 320 to 1920 pixels wide. That included a
  whole week by the controls with a reload at each supper, both losses with the party ready, playing
  a won week again, "My tracks" with "Lane names", double presses, and thirteen odd addresses.
- Saved games: two tabs on one week, a frozen tab, Back to a page that had gone stale, Back while
  "Start over" was asking, and a browser that refuses storage. None lost a move without warning.
- 18,000 random suppers over all thirty weeks, with true stories, false ones and none. None
  panicked, and no true story was called a fib. The two slowest each took the page 2 seconds.
- Twelve slips, planted in a copy. The proofs refused five in saving and painting. They passed the
  other seven, and README.md now says where they stop.

### For the owner to decide

Rides are written as in TICKET.md. Earlier days are spent at home, with no story.

1. **On a small screen, one press too many can lose the day's ride, or end the day.** At 390x844, in
   week 1 on Monday, ride: bakery, buns, green, mill, barn, mill, green, home. Sit down, and press
   "Skip to her theory". "Try Monday again" takes its place, so a second press there, after half a
   second or more, clears the ride without asking, and Undo can't bring it back. At 768x1024, stay
   in on Monday and press "Go on, Aunt" twice in the same way. The second press is "Go to bed", and
   Monday can't be tried again. A quicker double press is ignored.
2. **She keeps a theory that her own account contradicts, if the track is gone.** In week 3 on
   Monday, ride: green, wait, school, drum, green, two waits, mill, barn, church, green, home. She
   says that you took the drum "by Conker Lane, Mill Lane and Withy Lane", and then believes in the
   circus, which says that you'd keep out of Withy Lane. The sheep took that track, so the rule as
   written holds.
3. **A true story can be set aside, though a surviving track bears its load.** In week 8 on
   Wednesday, ride: green, stores, Pip, green, school, two waits, mill, planks, school, home. Say
   that you took the planks. School Lane has their track, made with Pip. She says "I find none that
   bears the weight", reads it as the fiddler, and notes a clue to the party. The clay allows that,
   but "How to play" says that in doubt she takes your word.
4. **A track from before a theory's first day doesn't count against it.** In week 1, ride Hollow Way
   on Monday and fetch the buns by the mill on Tuesday, and she believes in the goat. README.md
   chose this, by reading the spec's "visible" as today's.
5. **Two losing endings are neither proved nor tested.** With "She knew all along" and "She looked
   in the barn" both changed to "Surprise!", all 202 tests passed, and no claim says which title an
   ending has. The page shows both correctly today.
6. **She lists each fib separately.** In week 1, stay in and say that you took the oats on each of
   the first three days. On Wednesday she says "Consider a fib and a fib."
