# Notes

## Open questions about the spec
- **Should `> f 2> f` be refused too?** That opens the file twice, so counts on standard error overwrite the start of the log. It's the same file as under `> f 2>&1`, which has to work, so both are accepted.
- **Should the ASCII JSON form count toward the tail's bound?** Here it does, as every form does. It can be the longest form of a secret that has control characters. Then the bound is higher than without it, so a partial match has to stretch further before it's masked. Whole matches aren't affected.

## Rules that must always hold
1. No listed form of a secret reaches the output, even if color codes or line wraps interrupt it. Nor does any listed form of a line of 16 bytes or more of a UTF-8 secret, whatever is printed around it.
2. The log and the counts are the same wherever the reads split the input.
3. Overlapping matches become one mask that covers them all.
4. Text that can no longer be part of a match is released at once, unchanged.
5. The tail that's held back is bounded, whatever the log contains.
6. The counts and the error messages never show a secret.
7. A refused run writes no log and no counts, changes no file, and shows no secret or path.

## Other rules that a user would notice
- A partial match that color codes or line breaks stretch past the tail's bound is masked, though it may be innocent.
- A wrap is only CR and LF. One that adds an indent or a prefix, or that drops a space, isn't stepped over.
- A color code inside a match goes with it. So if that's a reset, the color stays on until the next one.
- Matches that only touch get a mask each.
- A mask counts once for each secret that it hides. One that's written because the tail reached its bound counts only if the match is then completed.
- The mask is `***`, unless that could be part of a form, as when a secret or one of its long lines starts or ends with `*`. Then it's the first of `###`, `~~~`, `███` and `¤¤¤` that couldn't. If they all could, the list is refused.
- A match may begin or end inside a color code, and then that part of the code is masked.
- A line that ends with the start of a form is held from there, with its line break, until more text comes. No timer releases it.
- At the end of the input, a partial match is released unchanged. After a failed read or a signal it's dropped, and no counts are written.
- A secret's own line breaks and color codes needn't appear in the log for it to match, except where a form escapes or encodes them.
- Forms aren't stacked, so a secret that's escaped twice, or escaped and then encoded, isn't found.
- In longer base64 data, the digit at each end that the secret shares with its neighbor may stay. It has at most four of the secret's bits.
- A value is masked both with and without the spaces and line breaks around it. So it is with the quotes around a `NAME=VALUE`.
- A value that's empty or all noise is refused, and so is one of only `=` signs, whose line is probably a bare token. There's no minimum size, so a very short secret masks much innocent text.
- An empty list masks nothing, and gets a warning.
- In the counts, a name that contains a form of any secret is replaced by the mask. A count is always shown, even if its digits happen to be a secret.
- An error message never quotes a path or an unknown option, since either could be a secret.
- `--counts` may not name the list of secrets.
- Only the exact names `/dev/stdout` and `/dev/stderr` may send the counts to the log's file. So `--counts /dev/fd/1 > f` is refused.
