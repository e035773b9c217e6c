# Notes

## Open questions about the spec
None.

## Rules that must always hold
All but 8 hold both with and without `--basic`.
1. No watched form of a secret, of one layer or two, reaches the output, even if color codes or line wraps interrupt it. Nor does any watched form of a line of 16 bytes or more of a UTF-8 secret, whatever is printed around it. This outranks putting a color setting back, so one in which a form would end stays hidden.
2. The log and the counts are the same wherever the reads split the input.
3. Overlapping matches become one mask that covers them all.
4. Text that can no longer be part of a match is released at once, unchanged. The exception is a byte that would finish a form begun in a setting that was put back. It gets a mask, which isn't counted.
5. The tail that's held back is bounded, whatever the log contains.
6. The counts, the warnings and the error messages never show a secret.
7. A refused run writes no log and no counts, changes no file, and shows no secret or path.
8. Every byte of a whole match that `--basic` hides is also hidden without it. "Hidden" means "under a mask", so such a byte may still be put back as part of a color setting.
9. A log with no color setting under any mask comes out with just its masks in place of what they cover. Putting a setting back adds nothing to the counts.
10. Of the bytes under a mask, only those of color settings are ever put back.
11. If the value of a `NAME=VALUE` starts with a quote, either the list is refused or the value is masked without its quotes.

## Other rules that a user would notice
- A partial match that color codes or line breaks stretch past the tail's bound is masked, though it may be innocent. The bound is lower with `--basic`, so that can mask a partial match that's otherwise released.
- A wrap is only CR and LF. One that adds an indent or a prefix, or that drops a space, isn't stepped over.
- A color setting is put back as soon as its mask is written and is known to cover it, even if that mask can still grow. That goes for the mask of a partial match too.
- Matches that only touch get a mask each.
- A mask counts once for each secret that it hides. One that's written because the tail reached its bound counts only if the match is then completed.
- The mask is `***`, unless that could be part of a form, as when a secret or one of its long lines starts or ends with `*`. Then it's the first of `###`, `~~~`, `███` and `¤¤¤` that couldn't. If they all could, the list is refused.
- A match may begin or end inside a color code, and then that part of the code is masked.
- A line that ends with the start of a form is held from there, with its line break, until more text comes. No timer releases it.
- At the end of the input, a partial match is released unchanged. After a failed read or a signal it's dropped, and no counts are written.
- A secret's own line breaks and color codes needn't appear in the log for it to match, except where a form escapes or encodes them.
- Without `--basic`, the other tools' spellings and the second layer are watched too. They count like any form toward the counts, the names in them, the choice of mask and the tail's bound.
- The second layer's JSON, with or without `\/`, is the basic form of that name, and not ASCII JSON.
- A value of more than 8,192 bytes gets only the basic forms, and a warning. Its size includes any quotes and spaces around it, and decides for all its readings and lines.
- In longer base64 data, the digit at each end that the secret shares with its neighbor may stay. It has at most four of the secret's bits.
- A value is masked both with and without the spaces and line breaks around it. So it is with the quotes around a `NAME=VALUE`.
- A value that's empty or all noise is refused. There's no minimum size, so a very short secret masks much innocent text.
- A value of `=` signs is accepted if it's in quotes, or has white space between them, since no bare token ends like that.
- An empty list masks nothing, and gets a warning.
- In the counts, a name that contains a form of any secret is replaced by the mask. A count is always shown, even if its digits happen to be a secret.
- An error message never quotes a path or an unknown option, since either could be a secret.
- `--counts` may not name the list of secrets.
- Only the exact names `/dev/stdout` and `/dev/stderr` may send the counts to the log's file. So `--counts /dev/fd/1 > f` is refused.
