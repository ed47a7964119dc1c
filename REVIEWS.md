# Reviews

## 2027-01-09, after fading was added
**No bug was found.**

### What was tried
All of it was in built code, from a separate project that added this package.
- About 6,500 random scenes, with and without AVX-512, against a model that was written from README.md and NOTES.md in whole numbers and fractions. Every drawing, refusal, answer, contact and highlight agreed, over 170,000 questions. The scenes had ties, angles up to 1.7e308, sizes from 0 to 16,384, centers 900 million pixels away, very long pen lines, piles, fades, stamps and every option. The model left out poses that put a pixel's center within rounding of the end of the allowance for ties.
- A stage and a costume of 16,384 by 16,384, both full of noise. No call took over 4 s, including a pen line that's a billion pixels wide.
- Five million sprites that were added, faded and removed in turn. The first one's id never came back, and no new sprite inherited a fade.
- The README's three examples, the demo, and a release of the calling project.

### For the owner to decide
Each of these follows a rule in README.md or NOTES.md, but could hurt a user.
1. **Fading a raft changes the game for its passenger.** A cat stands on a brown raft in blue water. At an opacity of 254 the raft looks the same, but the cat is touching neither brown nor blue, and at 0 it's in the water. The ticket says that fading "shouldn't spoil the game", but SPEC.md ties answers to the drawing. Should that hold only for the sprite that fades, as it does now?
2. **Faint stamps never finish covering what's under them.** Children fade a trail by stamping a faint white sprite over it in every frame. At an opacity of 10, a black pen line on white still shows (243, 243, 243) after 10,000 stamps, so a sprite on it is touching anything but white for good. At 1, it stops at (128, 128, 128). NOTES.md gives this only for blue ink. Should the pen layer keep finer colors?
3. **A crack can open to the right of a much enlarged sprite.** On a blue stage of 480 by 360, a brown costume of 1 by 1 is at (40.502, 180) at size 400, and one of 40 by 40 is at (260.502, 180), so they meet exactly. A cat of 10 by 10 at (240, 180) is touching blue, in column 240. As the two scroll together, that happens at about 1 position in 360. The allowance for ties is measured in a costume's pixels, so it grows with the size, to an eighth of a stage pixel at 16,384. Should it be the same at every size?
4. **Many large sprites slow down sharply once each spans over 512 tiles.** On a stage of 1920 by 1080, with 5,000 beams at 45 degrees, asking each about the backdrop's color takes 0.12 s if they're 650 by 2, and 2.8 s if they're 750 by 2. Drawing goes from 16 ms to 207 ms. With 300 beams, the questions go from 0.3 ms to 4 ms. The README mentions only what such sprites save.
5. **A very large pile is slow to animate.** Giving each of 10,000 sprites of 96 by 96 in one pile a new costume takes 11 s, where the README says 3 s and gives no size. For 300 it takes 6 ms. Removing 100,000 scattered sprites takes 6 s.

The owner has already ruled on three other gaps, which behave as they're documented: an id from a copy that was undone can remove another sprite, a beam that's thinner than a pixel can vanish, and a costume whose alphas are all 254 touches nothing.

## 2027-01-09, a second look at the same code
**No bug was found.**

### What was tried
All of it was from a separate project that added this package, and looked where the first review hadn't.
- **Undo, and threads.** 5,000 random scenes saved copies of the stage, went back to them, and used its own drawing as a backdrop. They had costumes on both sides of 256 colors and of 65,536 pixels. No saved copy's picture changed, and every answer and contact agreed with `render_without`. Four threads that asked and drew on one stage at once got the same results.
- **Other builds.** The first 2,000 of those scenes gave the same results with `--dev`, with `--min` and in Wasm, and the first 300 did in JavaScript. No build for ARM was run.
- **Long runs.** Over 100,000 frames, bench/game.stet stayed at 1.1 ms a frame and under 3.5 MB. Valgrind found no bad access or leak in 20 scenes.
- **The largest contact.** A checkerboard of 16,384 by 16,384 gave its 134 million runs in 2 s, and its highlight in 2 s.
- **The pen, as a turtle uses it,** and the times of stamps, a million dots, new backdrops and reordering every sprite. Also sizes and widths at the ends of an Int, and the messages for those.
- **The end of the allowance for ties,** which the first model left out. NOTES.md's 2^-17 was right to within 1% at column 470, and 18% at column 16,000. A square of 101 by 101 that turns by 7.2 degrees a frame, with an angle that's never wrapped, first shifts at a quarter turn after 271,150 frames. Neither seems likely to hurt anyone.

### For the owner to decide
None of these breaks a rule in README.md or NOTES.md, but each could hurt a user.
1. **A straight pen line can come out crooked.** A turtle at (50, 150) walks 100 pixels up, by the sine and cosine of 270 degrees, as the demo does. It ends at (49.99999999999998, 50). At width 1, its line is in column 50 for the lower half and column 49 for the upper. A sprite of 10 by 10 that slides along that wall isn't touching it at (45, 130), but is at (45, 70). Width 3 has the same step, and width 2 doesn't. Of 600 squares with sides of 100, drawn that way from whole positions, 500 differed from the square with exact corners. Should the pen's ends have the allowance for rounding that sprites have?
2. **The pen and a sprite settle the same position differently.** A sprite of 1 by 1 at (50, 50) is on pixel (49, 49), but a dot of width 1 there is on (50, 50), so the sprite isn't touching its own dot. A car of 5 by 5 at (50, 50), on a level road of width 5 through that point, has row 47 off the road, and is touching anything but the road's color. That's so at each odd width that was tried, and not at 2. The tickets' cases fix both rules. Should one change, or should README.md warn of it?
3. **A translucent trail gets darker the slower it's drawn.** Blue of alpha 128, at width 10, from (50, 50) to (150, 50) on white, shows (127, 127, 255) if it's one line. In steps of 10 it's (63, 63, 255) at the joins, and in steps of 1 it's pure blue, which a sprite then touches. Each call is its own coat, and nothing draws a path as one. Should something?
4. **A stamp can have a different color from the sprite that made it.** Where a faded sprite was stamped on translucent ink, 56% of the pixels that were tried differed from what the sprite had shown, with red off by 1 at most. So a question about the exact color that was seen can miss. README.md gives the order of mixing, but not this effect.
5. **It's about 100 times slower as JavaScript.** bench/game.stet takes 110 ms a frame when it's built with `--js`, 6 ms in Wasm and 1.1 ms natively. Children's programs often run in a browser, and README.md has only native times. Should it tell them to use Wasm?
