# Reviews

## 2027-01-08, at 814443b
**No bug found.**

### What was tried
- The README's example, in a new project that adds the package. The demo's eight films were decoded, and four frames of each looked at.
- 300,000 random steps of clicks, ticks, presses, reversals, skips, seals, new limits, and copying a player and going back to the copy. Lengths ran from none to thousands of years, and limits up to the largest Int. Every frame and count matched a model in Python, with and without AVX-512, and in a development build.
- Paper at 12,000 thin sizes, and paper, ink, blinds and `rebalanced_by` at 400 random sizes, at 1x1, at 8K and at the longest side allowed, against the plain versions. The seeds' checksums held on one core and on three.
- For panics and slowness: 8K masks with ties of 507 pixels up to the whole picture, resizing between extreme shapes, 100,000 drops, and the most slats and farthest center allowed. None took a second.
- Sixteen copies of a half-played 1920x1080 player, played at once. They gave the same frames as one at a time.

### Known gaps, for the owner to decide
README.md or NOTES.md allows each of these, but they could hurt a user.

1. **A lower limit frees little if the reader has rolled back, even once they've returned.** With a limit of 100, ask for 25 scenes, press back 20 times and set the limit to 5. Press forward 20 times and skip: there are 20 steps back, under a limit of 5. Set it to 6, and there are still 20. Set it to 6 again, and there are 6, so the same call made twice has two results. At 1920x1080, a game that was warned about memory holds 21 scenes (174 MB) in place of six (50 MB), until it asks for a new scene or sets the limit again. This is NOTES.md's open question.
2. **A Stet program that never waits doesn't give the memory back.** Ask for a hundred 1920x1080 scenes, skip, and lower the limit from 100 to 5. A program that went on drawing frames without sleeping still held all of its 860 MB after 18 s. With a sleep of 16 ms between frames it fell to 64 MB within 3 s, and with one of 1 ms, within 6 s. Wrapped as a library and called from Python, it gave the memory back at once.
3. **A scene from before a seal can come back to fill the screen.** Take 4x1 scenes A, B and C, the mask 8192, 24576, 40960, 57344, a hard edge, lengths of 4 s and a limit of 10. From A, ask for B, ask for C and press back, with no time between. After 3.9 s the frame is BBBB. Seal, and press forward. After 3.9 s more it's AAAA, though A is forgotten and had left the screen, because it was the picture at the click. The place is right throughout, and it comes to rest on C.
