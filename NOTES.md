# Notes

## Open questions
None.

## Rules that must always hold
1. The first frame is exactly the old scene, and the last is exactly the new one.
2. Clicking ahead, reversing, pressing back or forward, sealing or setting the limit never makes the picture jump. What follows starts from the very picture on screen.
3. SIMD frames match the plain version, byte for byte.
4. Darker pixels change first, and no pixel turns back while a transition runs forward.
5. A rebalanced mask spreads at an even pace, in the order that the artist drew.
6. However the reader clicks, the screen comes to rest on a whole scene, and it's the one that belongs to their place.
7. A seed always gives the same paper and the same ink, for a given size and number of drops.
8. A resized pixel is never darker or lighter than all of the pixels that it's made from, so the inside of a flat tone keeps exactly its gray. When a mask shrinks and neither side grows, every painted pixel counts equally, so its average gray stays the same, to within half a level.
9. Rolling back retraces the reader's own path. However fast they press, as many steps forward as they took back return them to the same scene.
10. A reader can never get back to a scene that has been forgotten, even if the limit is raised.
11. The reader never has more steps back than the limit that was last set, and each new scene leaves the whole history within it. Setting the same limit twice is the same as setting it once.
12. Neither a frame, a press nor a new scene gets slower as the history grows.
13. A game in a project of its own can be released, whichever of the package's public calls it makes.

## Other rules
- Each scene asked for gets a place, even if it's clicked past or repeats the last one.
- A press moves the place at once. With no scene that way it changes nothing, and any transition plays on.
- A press in the direction that's playing interrupts it as a click ahead does. The next transition plays for its whole length, and reverses in the same way.
- Reversing turns the latest transition around, whatever started it, and the place follows. So reversing twice heads for the same scene again. It never forgets a scene, and nor does a press back.
- A playing transition may still show a forgotten scene, even over the whole screen, if that's the one it's leaving or is part of the picture at its click. It never comes to rest there.
- The history keeps no half-changed pictures. A player lets go of what it has forgotten at once, or when the transition that's playing from it ends.
- All four channels are blended as they're stored, with no gamma conversion. Scenes with transparency should be premultiplied.
- A blend has 256 steps, and a mask has 65,536 levels.
- A soft edge eases in and out by its softness, even on a rebalanced mask, since it has to enter and leave the picture. A hard edge has no room for a tint, and shows none.
- A side that shrinks, by however little, is averaged. An old pixel that's partly covered counts by that part, and a half rounds up.
- A side that grows is stretched by bilinear sampling. If the other side shrinks, that one is averaged first, and the level is within two of the exact answer.
- A drop of ink that lands where ink has already spread starts no pool of its own, so asking for dozens of drops gives fewer pools.
