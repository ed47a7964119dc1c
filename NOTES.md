# Notes

## Rules that must always hold
1. My sprite is touching blue exactly when the stage, drawn without my sprite, has exactly that blue under one of its opaque pixels. So its holes and soft edges don't touch, it never touches itself, and blue that's hidden behind another opaque sprite doesn't count. Whatever the options, its answer and its contact agree with that drawing, under just its opaque pixels that ask.
2. The highlight shows every pixel of the contact, and no others.
3. Asking never changes the picture.
4. Raising either tolerance never loses a pixel of the contact with a color.
5. Each asking pixel that's on the stage is in the contact with a color, or in the contact with anything but that color at the same tolerance, and never in both.
6. My faded sprite is drawn and stamped exactly as if I had faded its costume's picture beforehand.
7. Fading my sprite never changes the answers or the contacts that it gets, whatever the options.
8. Setting its opacity back to 255 leaves no trace of the fade, apart from any stamps that it made.
9. A hair's difference from a whole or a half position never moves my pen line.
10. Painting a pixel 255 times with the same ink or stamp leaves exactly that color on it, opaque, unless the alpha is 0.
11. A sprite that's mirrored, or turned by whole quarter turns, draws and touches exactly as it would if I had flipped or turned its picture and its center beforehand, and left the sprite unturned. So one whose picture is the same both ways never moves.
12. Nothing that my program does to a sprite or the pen crashes the stage, and a change that's refused changes nothing.

## Other rules
These are the ones that neither SPEC.md nor README.md gives.

- A new sprite is visible, and in front of all the others.
- Moving a sprite to a layer beyond the front or the back puts it at the front or the back.
- A hidden sprite isn't drawn, hides nothing and can't be touched. It keeps its layer, can still stamp, and gets the answers that it would get if it were shown.
- The highlight is painted over everything, including sprites in front of the contact, and only in the picture that's returned.
- Both of a query's tolerances have to be from 0 to 255, even if the sprite shows nothing, or the query names no color of its own. The wanted color's tolerance is refused first.
- A sprite whose size is below 1/16,384 shows nothing and touches nothing.
- A coordinate that's even a hair past a billion is refused, for a pen line as for a sprite.
- The README's rule for a center on an edge also settles a costume's rim, and each of the two edges at a corner. It holds at every size, angle and center, mirrored or not, so a shrunken sprite may show other columns of its costume when it's mirrored. An edge that's within 0.00000004 degrees of 45 counts as upright, since small turns that add up to 45 may leave it there.
- Positions in a costume are kept to 32 binary places. At a size of 1 or less, a center that's within 2^-17 of a costume's pixel to either side of an edge counts as on it. At a larger size, it's 2^-17 of a stage's pixel, plus the most that rounding can set a position back on this stage, and never more than 2^-17 of a costume's pixel. So within the README's limit for that band, one pose may show differently on stages of different sizes.
