# logmask

A pipe that hides known secrets in live build output. It finds them when they're escaped, encoded in base64, or interrupted by color codes and line breaks. It holds back only the text that might still become a match.

    stet build -o tmp/logmask

    $ printf 'DB=p@ss word\nTOKEN=hunter2\n' > tmp/secrets
    $ printf 'db://me:p%%40ss%%20word@host\nhun\033[1mter\n2 is aHVudGVyMg==\n' | tmp/logmask tmp/secrets
    db://me:***@host
    *** is ***
    DB 1
    TOKEN 2

The log goes to standard output. When it ends, the number of masks that hid each secret goes to standard error, or to the file that `--counts` names. Remember `2>&1` on the build, so that its errors are masked too.

The exit code is 0 whether or not anything was masked, 2 for bad arguments, a bad list or a failed read, and 3 if the log or the counts couldn't be written.

## The list of secrets

It's a file or a pipe, with a `NAME=VALUE` on each line. For a secret that's binary or has several lines, write `NAME:base64=VALUE`. Blank lines and lines that start with `#` are skipped. Names are unique, and made of letters, digits, `_`, `-` and `.`.

## The forms that are masked

| Form | What changes |
|-|-|
| Verbatim | Nothing |
| Backslash | `\\`, `\"`, `\n`, `\r`, `\t`, and `\u001b` and the like for other bytes below 0x20 |
| Percent | `%2F` and the like, for all but letters, digits and `-._~` |
| Entity | `&amp;`, `&lt;`, `&gt;`, `&quot;` and `&#39;` |
| Shell quote | `'` becomes `'\''` |
| Doubled quote | `"` becomes `""` |
| Doubled apostrophe | `'` becomes `''` |
| Base64 | Standard or URL-safe, at any of the three alignments within longer data |

Any form may be interrupted anywhere by CR, LF and color codes. A color code is `ESC [`, parameters and a letter, or `ESC ( B`.

## Speed and memory

The tail that's held back is at most 64 KiB, plus 64 bytes for each byte of the longest form. On one 2 GHz core, a 200 MB log took 0.25 s with 20 secrets, which need under 2 MB of memory, and 1.1 s with 10,000, which need 80 MB. A log of nothing but matches ran at 30 MB/s.

## What's proved, and what's only tested

Proved:
- When a match is recorded, it's merged with exactly the stretches that it overlaps. The result covers them all and nothing else, and no two stretches overlap.
- No copy of a form can share a byte with the chosen mask, whatever text surrounds it. That a mask is found when there's a safe one is only tested.
- The range of base64 digits that's taken as a secret's own is exactly those whose six bits all come from it.
- The prefilter's bit trick keeps exactly the bytes before the first control byte.
- No list of secrets can crash its parser.

Only tested:
- Finding the matches, writing the masks, counting them, releasing other text at once and bounding the tail. The output is compared with a slow model's after every read, for reads of many sizes.
- That no form is left in the output of the whole command, and that the counts and error messages show no secret.
- The forms themselves, by examples and against Python's encoders.
- That the prefilter misses nothing.
- The built program on live pipes, with 10,000 secrets, with one of 100 KB, and under floods of noise.

Outside the parser, any index or sum that the compiler couldn't prove safe is checked at run time.
