# Notes

## Open questions
None.

## Rules that must always hold
1. The first frame is exactly the old scene, and the last is exactly the new one.
2. Clicking ahead, reversing, pressing back or forward, sealing or setting the limit never makes the picture jump. What follows starts from the very picture on screen.
3. SIMD frames match the plain version, byte for byte.
4. Darker pixels change first, and no pixel turns back while a transition runs forward.
5. A rebalanced mask spreads at an even pace, in the order that the artist drew.
6. However the reader clicks, the screen comes to rest on a whole scene, and it's the one that belongs to their place.
7. A seed always gives the same paper and the same ink, for a given size and number of drops.
8. When a mask shrinks and neither side grows, every pixel that the artist painted counts equally, so its average gray stays the same, to within half a level.
9. A resized pixel is never darker or lighter than all of the pixels that it's made from, so the inside of a flat tone keeps exactly its gray.
10. Rolling back retraces the reader's own path. However fast they press, as many steps forward as they took back return them to the same scene.
11. A reader can never get back to a scene that has been forgotten, even if the limit is raised.
12. Neither a frame, a press nor a new scene gets slower as the history grows.
13. Each new scene leaves the history no longer than the limit that was last set.
14. The reader never has more steps back than the limit.
15. Setting the same limit twice is the same as setting it once.
16. A game in a project of its own can be released, whichever of the package's public calls it makes.

## Other rules
- Each scene asked for is added to the history with its mask, length and style, even if it's clicked past or repeats the last one. That forgets all scenes after the place, and then the oldest transitions while there are more than the limit, which is one by default. A refused request changes nothing.
- The reader's place is the number of the scene that they're on or heading for. The first is 0, and forgetting renumbers nothing.
- Back and forward move the place by one, at once. With no scene that way they change nothing, and any transition plays on.
- From rest, a press plays the transition that it crosses between the two whole scenes, with its own mask, style and length. Against a playing transition, it reverses it. In the same direction it interrupts it, and the next one plays for its whole length, with the picture on screen standing in for the scene that's being left.
- Reversing turns the latest transition around, whatever started it, and the place follows. So reversing twice heads for the same scene again. It does nothing when it would lead to a forgotten scene.
- Reversing an interruption, in either direction, goes back to the picture at the click or press, and then on to the scene that was passed. That takes the time already played, and then the transition's whole length again. Once it has come to rest, it plays directly between the two scenes.
- Sealing forgets every scene before the place, and keeps those after it. A playing transition plays on as it would have, so it may still show a forgotten scene, if that's the one it's leaving or is part of the picture at its click. It never comes to rest there.
- The limit counts the transitions on both sides of the place, and can be set at any moment. Lowering it forgets the oldest that don't fit, at once, but none after the place. A playing transition plays on, as it does after a seal.
- If the steps ahead leave the history over its limit, a press forward that would leave more steps back than the limit forgets the oldest scene, at once. No other press forgets anything, and nor does reversing. So the history fits by the time the reader is at the newest scene, or a new one is asked for.
- Setting the limit that's already set changes nothing, and raising it forgets nothing, even if the history is still over it.
- The history shares the game's scenes and masks, and keeps no half-changed pictures. A player lets go of what it has forgotten at once, or when the transition that's playing from it ends.
- All four channels are blended as they're stored, with no gamma conversion. Scenes with transparency should be premultiplied.
- Scenes are whole pictures, so a tint is opaque even where both scenes are clear.
- Rebalancing keeps a patch of one gray together, unless a second mask orders it.
- A soft edge eases in and out by its softness, even on a rebalanced mask, since it has to enter and leave the picture.
- A blend has 256 steps, and a mask has 65,536 levels.
- Along a side that shrinks, by however little, each new pixel is the average of the stretch of the old mask that it covers. An old pixel that's partly covered counts by that part. When neither side grows, each level is the nearest to the exact average, and a half rounds up.
- A side that grows is stretched by bilinear sampling. If the other side shrinks, that one is averaged first, and the level is within two of the exact answer.
- A hard edge has no room for a tint, and shows none.
- A drop of ink that lands where ink has already spread starts no pool of its own, so asking for dozens of drops gives fewer pools.
