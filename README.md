# Is My Sprite Touching Blue
A stage for children's programs that answers color-touching questions about rotated, scaled sprites.
