# Notes

## Open questions
None.

## Rules that must always hold
1. The first frame is exactly the old scene, and the last is exactly the new one.
2. Clicking ahead or reversing never makes the picture jump. What follows starts from the very picture on screen.
3. SIMD frames match the plain version, byte for byte.
4. Darker pixels change first, and no pixel turns back while a transition runs forward.
5. A rebalanced mask spreads at an even pace, in the order that the artist drew.
6. However the reader clicks, the screen comes to rest on a whole scene, and it's the one they asked for.
7. A seed always gives the same paper and the same ink, for a given size and number of drops.
8. When a mask shrinks and neither side grows, every pixel that the artist painted counts equally, so its average gray stays the same, to within half a level.
9. A resized pixel is never darker or lighter than all of the pixels that it's made from, so the inside of a flat tone keeps exactly its gray.

## Other rules
- A player remembers one transition. Reversing twice heads for the new scene again, and going further back in the story is a `go_to`.
- Reversing a click ahead goes back to the picture at the click, and then on to the scene that was clicked past. That takes the time already played, and then the transition's whole length again. Once it has come to rest, it plays directly between the two scenes.
- All four channels are blended as they're stored, with no gamma conversion. Scenes with transparency should be premultiplied.
- Scenes are whole pictures, so a tint is opaque even where both scenes are clear.
- Rebalancing keeps a patch of one gray together, unless a second mask orders it.
- A soft edge eases in and out by its softness, even on a rebalanced mask, since it has to enter and leave the picture.
- A blend has 256 steps, and a mask has 65,536 levels.
- Along a side that shrinks, by however little, each new pixel is the average of the stretch of the old mask that it covers. An old pixel that's partly covered counts by that part. When neither side grows, each level is the nearest to the exact average, and a half rounds up.
- A side that grows is stretched by bilinear sampling. If the other side shrinks, that one is averaged first, and the level is within two of the exact answer.
- A hard edge has no room for a tint, and shows none.
- A drop of ink that lands where ink has already spread starts no pool of its own, so asking for dozens of drops gives fewer pools.
