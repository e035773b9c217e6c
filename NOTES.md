# Notes

## Rules that must always hold
All but 8 hold both with and without `--basic`.
1. No watched form of a secret, of one layer or two, reaches the output, even if color codes or line wraps interrupt it. Nor does any watched form of a line of 16 bytes or more of a UTF-8 secret, whatever is printed around it.
2. The log and the counts are the same wherever the reads split the input.
3. Overlapping matches become one mask that covers them all.
4. Text that can no longer be part of a match is released at once, unchanged, but for the exception in 9.
5. The tail that's held back is bounded, whatever the log contains.
6. The counts, the warnings and the error messages never show a secret.
7. A refused run writes no log and no counts, changes no file, and shows no secret or path.
8. Every byte of a whole match that `--basic` hides is also hidden without it. "Hidden" means "under a mask", so such a byte may still be put back as part of a color setting.
9. Of the bytes under a mask, only those of color settings are ever put back, and they add nothing to the counts. A log with no setting under any mask comes out with just its masks in place of what they cover. Rule 1 outranks putting a setting back: a setting in which a form would end stays hidden, and a byte that would finish a form begun in one gets a mask, which isn't counted.
10. If the value of a `NAME=VALUE` starts with a quote, either the list is refused or the value is masked without its quotes.

## Other rules that a user would notice
- A color setting is put back as soon as its mask is written and is known to cover it, even if that mask can still grow. That goes for the mask of a partial match too.
- A mask that's written because the tail reached its bound counts only if the match is then completed.
- A match may begin or end inside a color code, and then that part of the code is masked.
- After a failed read or a signal, the tail is dropped and no counts are written.
- A secret's own line breaks and color codes needn't appear in the log for it to match, except where a form escapes or encodes them.
- A value that's empty, or has only line breaks and color codes, is refused. There's no minimum size, so a very short secret masks much innocent text.
- A value of `=` signs is accepted if it's in quotes, or has white space between them, since no bare token ends like that.
- An empty list masks nothing, and gets a warning.
- An error message never quotes an unknown option, since that could be a secret.
- `--counts` may not name the list of secrets.
- Only the exact names `/dev/stdout` and `/dev/stderr` may send the counts to the log's file. So `--counts /dev/fd/1 > f` is refused.
