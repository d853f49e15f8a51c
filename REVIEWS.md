# Reviews

## 2027-01-08, at 814443b
**No bug found.**

### What was tried
- The README's example, in a new project that adds the package. The demo's eight films were decoded, and four frames of each looked at.
- 300,000 random steps of clicks, ticks, presses, reversals, skips, seals, new limits, and copying a player and going back to the copy. Lengths ran from none to thousands of years, and limits up to the largest Int. Every frame and count matched a model in Python, with and without AVX-512, and in a development build.
- Paper at 12,000 thin sizes, and paper, ink, blinds and `rebalanced_by` at 400 random sizes, at 1x1, at 8K and at the longest side allowed, against the plain versions. The seeds' checksums held on one core and on three.
- For panics and slowness: 8K masks with ties of 507 pixels up to the whole picture, resizing between extreme shapes, 100,000 drops, and the most slats and farthest center allowed. None took a second.
- Sixteen copies of a half-played 1920x1080 player, played at once. They gave the same frames as one at a time.

### Known gaps, for the owner to decide
README.md or NOTES.md allows each of these, but they could hurt a user.

1. **A lower limit frees little if the reader has rolled back, even once they've returned.** With a limit of 100, ask for 25 scenes, press back 20 times and set the limit to 5. Press forward 20 times and skip: there are 20 steps back, under a limit of 5. Set it to 6, and there are still 20. Set it to 6 again, and there are 6, so the same call made twice has two results. At 1920x1080, a game that was warned about memory holds 21 scenes (174 MB) in place of six (50 MB), until it asks for a new scene or sets the limit again. This was NOTES.md's open question, and has since been mended.
2. **A Stet program that never waits doesn't give the memory back.** Ask for a hundred 1920x1080 scenes, skip, and lower the limit from 100 to 5. A program that went on drawing frames without sleeping still held all of its 860 MB after 18 s. With a sleep of 16 ms between frames it fell to 64 MB within 3 s, and with one of 1 ms, within 6 s. Wrapped as a library and called from Python, it gave the memory back at once.
3. **A scene from before a seal can come back to fill the screen.** Take 4x1 scenes A, B and C, the mask 8192, 24576, 40960, 57344, a hard edge, lengths of 4 s and a limit of 10. From A, ask for B, ask for C and press back, with no time between. After 3.9 s the frame is BBBB. Seal, and press forward. After 3.9 s more it's AAAA, though A is forgotten and had left the screen, because it was the picture at the click. The place is right throughout, and it comes to rest on C.

## 2027-01-08, at 626fce0
**One bug found.** It stops a game from shipping. No frame or mask was wrong. The bug and the gap below have since been mended.

### Bug: a game that calls `back` or `forward` can't be released
**Input.** The README's example with one more line, in a project of its own.
1. Run `stet new game tool`, and in game/, delete test/ and the files in src/.
2. Run `stet add PATH/TO/THIS/FOLDER story/transitions` there.
3. Save the README's example as src/main.stet, with `player.back()` added as the last line of `main`.
4. Run `stet check --fix`, and then `stet release`.

**The right answer.** It writes out/main, as it does without that line. SPEC.md asks for "a package that other programs import", README.md offers them rolling back, and `stet release` is how a Stet program ships.

**What it did.** It exited with 1 and built nothing, after 42 s with an empty `STET_CACHE`.

    deps/story.transitions/src/player.stet:34: not proved: `Player.press` couldn't be proved to preserve it. The search reached its limit …
    release: FAILED: the claim at deps/story.transitions/src/player.stet:34 isn't proved.

- `player.forward()` fails in the same way. With `reverse`, `skip`, `seal` and `set_limit` in its place, the release passes.
- The game's `stet prove` and `stet release --thorough` fail too. Copying this package's proofs/found/ into the game's doesn't help, and nor does running `stet prove deps`, which passes.
- The game's `stet build` works, but that build isn't for shipping.
- The same program releases from a folder inside this package, so it takes a separate project to see the bug.

### What else was tried
- Answers worked out in Python, in place of the plain versions, for 4,000 small cases each of resizing, blinds, circles, combining and tinted frames. They had seams on pixel centers, angles such as 1e300, and the farthest centers. Shrinking was exact, shapes and mixing were within one level, and growing within two. Frames were within 6 of 255 of the unrounded curves.
- `rebalanced_by` against a sort in Python, on both sides of each size and count of ties at which it changes its method.
- The package inside JavaScript and WebAssembly libraries. In each, 2,408 calls gave the native build's bytes, including paper and ink at 1920x1080.
- 4,004 seeds, with negative ones and the largest, all gave different paper and ink. For five of them, the pattern held from 1920x1080 to 1280x720, and the ink's pace was even.
- `draw` into the middle of a larger buffer at 64 offsets, a player's own frame or scene as its next scene, a frame kept across a tick, a progress of -0.0 or next to either end, and impossible sizes.
- Making masks in tasks, inside a parallel loop and after a deadline. Of 300 runs that made a mask and played it under a CPU or memory limit, 121 were stopped partway, and none harmed the original player's frame or a later mask.
- bench/novel.stet takes 1.3 s here, against the README's 0.55 s. This is a Xeon and not the README's EPYC, and nearly every line of bench/main.stet is two to three times slower too.

### Known gap, for the owner to decide
- **A wrapper for Python can't pass on a `Problem`.** In a project that adds this package, `stet build --lib python` refuses an `export fn` that `fails Problem`, as `not-exportable`. It builds if the wrapper catches the failure, and for JavaScript and WebAssembly it builds as it is. README.md promises nothing about other languages.
