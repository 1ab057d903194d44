# Notes

## Open questions
- **What is one bad sequence?** The spec doesn't say. Here it's a lead byte and the continuation
  bytes that it calls for, so `C0 AF` is one overlong slash and `ED A0 80` is one surrogate, which
  can be explained as such. A browser would show two and three U+FFFD for those. The same bytes are
  bad either way.

## Rules that must always hold
1. Bytes are called valid exactly when they're valid UTF-8. An overlong form, an encoded surrogate
   or a value past U+10FFFF never passes.
2. A bad sequence never swallows the good character after it.
3. Every byte is in exactly one piece of each band.
4. Nothing in the file controls my terminal or knocks the bands out of line.
5. What lights up in the other two bands is exactly what shares bytes with my selection.
6. Jumping from oddity to oddity never skips one, and nothing broken or invisible goes unreported.
7. When the program doesn't know a character, it says so.
