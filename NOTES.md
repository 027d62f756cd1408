# Notes

## Rules that must always hold
1. Every bit belongs to exactly one field. None is skipped or counted twice, in a drawing or in a sample.
2. A diagram is refused if a width written in a label isn't the width that's drawn.
3. Building a message and decoding it gives back the same values.
4. A value that's too large for its field is refused, and never truncated.
5. A field whose length is given by an earlier field has exactly that length.
6. A drawing that can't be measured exactly is refused with the line at fault, and never guessed at.
