# Notes

## Rules that must always hold
1. My sprite is touching blue exactly when the stage, drawn without my sprite, has exactly that blue under one of its opaque pixels. So its holes and soft edges don't touch, it never touches itself, and blue that's hidden behind another opaque sprite doesn't count. Whatever the options, its answer and its contact agree with that drawing, under just its opaque pixels that ask.
2. The highlight shows every pixel of the contact, and no others.
3. Asking never changes the picture.
4. Raising either tolerance never loses a pixel of the contact with a color.
5. Each asking pixel that's on the stage is in the contact with a color, or in the contact with anything but that color at the same tolerance, and never in both.
6. My faded sprite is drawn and stamped exactly as if I had faded its costume's picture beforehand.
7. Fading my sprite never changes the answers or the contacts that it gets, whatever the options.
8. Setting its opacity back to 255 leaves no trace of the fade, apart from any stamps that it made.
9. A hair's difference from a whole or a half position never moves my pen line.
10. Painting a pixel 255 times with the same ink or stamp leaves exactly that color on it, opaque, unless the alpha is 0.
11. A sprite that's mirrored, or turned by whole quarter turns, draws and touches exactly as it would if I had flipped or turned its picture and its center beforehand, and left the sprite unturned. So one whose picture is the same both ways never moves.
12. Nothing that my program does to a sprite or the pen crashes the stage, and a change that's refused changes nothing.

## Other rules
- Only an alpha of 255 is opaque, and only such pixels of the asking sprite's costume touch, whatever its opacity. A sprite whose costume is translucent all over never touches anything.
- A sprite's opacity is a whole number from 0 to 255, and a new sprite's is 255. It's drawn and stamped with each of its costume's alphas multiplied by the opacity, divided by 255 and rounded to the nearest whole number.
- Other sprites see a faded one as it's drawn. Below 255 it's nowhere opaque to them, so they touch the mixture, and at 0 they touch what's behind it.
- A sprite keeps its opacity when it's moved, dressed, hidden, shown or put in another layer. Its costume reads back unchanged, and other sprites that wear it don't fade.
- An opacity outside 0 to 255 is refused. A removed sprite is refused first.
- A pixel matches a color when its red, its green and its blue each differ from that color's by no more than the tolerance.
- Without a tolerance, asking about a color means exactly that color.
- Where a line or a stamp paints with an alpha above 0, and rounding would leave the pen layer's red, green or blue as it was, that part moves by 1 toward the ink's, unless they're equal already. An alpha that would stay as it was rises by 1, unless it's 255. All other mixing is just rounded, so a faint stamp on ink can differ a little from how its sprite looked there.
- The stage is white behind its backdrop, so every pixel that it shows is opaque.
- A color that isn't opaque matches nothing, at any tolerance. So nothing touches it, every asking pixel on the stage touches anything but it, and no pixel asks if it's named as the sprite's own.
- If a question names a color of the sprite's own, only its opaque pixels that match can touch. That goes by the costume that it's wearing now, whatever is in front of it. If none match, it touches nothing.
- Asking for anything but a color changes which of the stage's pixels count, and not which of the sprite's ask.
- A tolerance outside 0 to 255 is refused, even if the sprite shows nothing. A removed sprite is refused first, then the wanted color's tolerance, and then that of its own.
- A tolerance for the sprite's own color changes nothing if no such color is named, but still has to be from 0 to 255.
- Behind a translucent sprite, the color that counts is the mixture that's seen.
- The part of a sprite that's off the stage touches nothing.
- A new sprite is visible, and in front of all the others.
- A hidden sprite isn't drawn, hides nothing and can't be touched. It keeps its layer, and can still stamp.
- A hidden sprite can ask, and gets the answer that it would get if it were shown.
- An id from another stage, or from a later copy of this one, isn't refused. It may name one of this stage's sprites.
- Moving a sprite to a layer beyond the front or the back puts it at the front or the back.
- A sprite shows and touches only where it covers a pixel's center, so one that's thinner than a pixel may vanish.
- A sprite whose size is 0, or below 1/16,384, shows nothing and touches nothing. A negative size is refused.
- A pixel whose center is on an edge between two of a costume's pixels, or on its rim, shows what's to the right of that edge on the stage, or what's below it if the edge is nearer level than upright. At a corner, that settles each of the two edges. It's so at every size, angle and center, mirrored or not, so a shrunken sprite may show other columns of its costume when it's mirrored.
- An edge at 45 degrees counts as upright, so the pixel shows what's to its right. So does one that's within 0.00000004 degrees of that, as small turns that add up to 45 may leave it.
- Positions in a costume are kept to 32 binary places. At a size of 1 or less, a center that's within 2^-17 of a costume's pixel to either side of an edge counts as on it. At a larger size, it's 2^-17 of a stage's pixel, plus the most that rounding can set a position back on this stage, and never more than 2^-17 of a costume's pixel. So within the README's limit for that band, one pose may show differently on stages of different sizes.
- A new backdrop has to be the stage's size, and keeps what the pen has drawn.
- A pen line has round ends and hard edges, and is at least 1 wide. Its ends snap to pixel centers if its width is odd, and to pixel corners if it's even. Before that, a coordinate that's within 2^-17 of a whole or a half number counts as exactly that number. One that's a hair past a billion is still refused, as a sprite's is.
- The highlight is painted over everything, including sprites in front of the contact, and only in the picture that's returned.
