# Reviews

## 2027-01-09, after fading was added
**No bug was found.**

### What was tried
All of it was in built code, from a separate project that added this package.
- About 6,500 random scenes, with and without AVX-512, against a model that was written from README.md and NOTES.md in whole numbers and fractions. Every drawing, refusal, answer, contact and highlight agreed, over 170,000 questions. The scenes had ties, angles up to 1.7e308, sizes from 0 to 16,384, centers 900 million pixels away, very long pen lines, piles, fades, stamps and every option. The model left out poses that put a pixel's center within rounding of the end of the allowance for ties.
- A stage and a costume of 16,384 by 16,384, both full of noise. No call took over 4 s, including a pen line that's a billion pixels wide.
- Five million sprites that were added, faded and removed in turn. The first one's id never came back, and no new sprite inherited a fade.
- The README's three examples, the demo, and a release of the calling project.

### For the owner to decide
Each of these follows a rule in README.md or NOTES.md, but could hurt a user.
1. **Fading a raft changes the game for its passenger.** A cat stands on a brown raft in blue water. At an opacity of 254 the raft looks the same, but the cat is touching neither brown nor blue, and at 0 it's in the water. The ticket says that fading "shouldn't spoil the game", but SPEC.md ties answers to the drawing. Should that hold only for the sprite that fades, as it does now?
2. **Faint stamps never finish covering what's under them.** Children fade a trail by stamping a faint white sprite over it in every frame. At an opacity of 10, a black pen line on white still shows (243, 243, 243) after 10,000 stamps, so a sprite on it is touching anything but white for good. At 1, it stops at (128, 128, 128). NOTES.md gives this only for blue ink. Should the pen layer keep finer colors?
3. **A crack can open to the right of a much enlarged sprite.** On a blue stage of 480 by 360, a brown costume of 1 by 1 is at (40.502, 180) at size 400, and one of 40 by 40 is at (260.502, 180), so they meet exactly. A cat of 10 by 10 at (240, 180) is touching blue, in column 240. As the two scroll together, that happens at about 1 position in 360. The allowance for ties is measured in a costume's pixels, so it grows with the size, to an eighth of a stage pixel at 16,384. Should it be the same at every size?
4. **Many large sprites slow down sharply once each spans over 512 tiles.** On a stage of 1920 by 1080, with 5,000 beams at 45 degrees, asking each about the backdrop's color takes 0.12 s if they're 650 by 2, and 2.8 s if they're 750 by 2. Drawing goes from 16 ms to 207 ms. With 300 beams, the questions go from 0.3 ms to 4 ms. The README mentions only what such sprites save.
5. **A very large pile is slow to animate.** Giving each of 10,000 sprites of 96 by 96 in one pile a new costume takes 11 s, where the README says 3 s and gives no size. For 300 it takes 6 ms. Removing 100,000 scattered sprites takes 6 s.

The owner has already ruled on three other gaps, which behave as they're documented: an id from a copy that was undone can remove another sprite, a beam that's thinner than a pixel can vanish, and a costume whose alphas are all 254 touches nothing.
