# Notes

## Open questions
- **Does a half-transparent pixel of the asking sprite touch?** SPEC.md says that only opaque pixels count, so only an alpha of 255 does. A sprite that's translucent all over never touches anything.
- **Can a hidden sprite ask?** SPEC.md doesn't say. It can, and gets the answer that it would get if it were shown, since the asking sprite is left out of the picture anyway.

## Rules that must always hold
1. My sprite is touching blue exactly when the stage, drawn without my sprite, has blue under it.
2. Only my sprite's opaque pixels touch. Its holes and soft edges don't, and it never touches itself.
3. Blue that's hidden behind another opaque sprite doesn't count.
4. Asking never changes the picture.
5. The highlight shows every pixel of the contact, and no others.
6. Nothing that my program does to a sprite or the pen crashes the stage, and a change that's refused changes nothing.
