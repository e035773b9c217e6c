# Notes

## Open questions about the spec
- **Which escapings and which encoding?** SPEC.md names none. The escapings here are modeled on those that build tools print, and the six-bit encoding is base64.
- **What if color codes or line breaks interrupt a possible match without end?** The tail can't be both kept and bounded, and releasing it could show most of a secret. So at the bound it's masked, though it may be innocent.
- **Is a wrap more than a line break?** Here it's only CR and LF. A wrap that adds an indent or a prefix, or that drops a space, isn't stepped over.

## Rules that must always hold
1. No listed form of a secret reaches the output, even if color codes or line wraps interrupt it.
2. The log and the counts are the same wherever the reads split the input.
3. Overlapping matches become one mask that covers them all.
4. Text that can no longer be part of a match is released at once, unchanged.
5. The tail that's held back is bounded, whatever the log contains.
6. The counts and the error messages never show a secret.
