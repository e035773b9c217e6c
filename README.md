# logmask

A pipe that hides known secrets in live build output. It finds them when they're escaped or encoded, even twice, or interrupted by color codes and line breaks. It holds back only the text that might still become a match.

    stet build -o tmp/logmask

    $ printf 'DB=p@ss word\nTOKEN=hunter2\n' > tmp/secrets
    $ printf 'db://me:p%%40ss%%20word@host\nhun\033[Kter\n2 is aHVudGVyMg==\n' | tmp/logmask tmp/secrets
    db://me:***@host
    *** is ***
    DB 1
    TOKEN 2

The log goes to standard output. When it ends, the number of masks that hid each secret goes to standard error, or to the file that `--counts` names. Remember `2>&1` on the build, so that its errors are masked too.

The exit code is 0 whether or not anything was masked, 2 for bad arguments, a bad list or a failed read, and 3 if the log or the counts couldn't be written.

It also exits with 2, before it reads the log, if standard input and output are one regular file, or if `--counts` names the regular file that's either of them, by any path. But `--counts /dev/stdout` and `--counts /dev/stderr` add the counts after the log, even under `> f 2>&1`. To send both streams to one file, write `2>&1` and not `> f 2> f`. That's accepted, but it opens the file twice, so the counts overwrite the start of the log.

## The list of secrets

It's a file or a pipe, with a `NAME=VALUE` on each line. For a secret that's binary or has several lines, write `NAME:base64=VALUE`. Blank lines and lines that start with `#` are skipped. Names are unique, and made of letters, digits, `_`, `-` and `.`.

Rather than guess what was meant, it refuses a list in which:
- a `NAME=VALUE` line has a space or tab directly before a `#`, even within quotes;
- such a value, once trimmed, is in matching quotes of either kind and has a backslash;
- such a value, once trimmed, starts with `"` or `'`, and the next quote of that kind isn't its last byte, as in `A="hunter2";` or a quoted value of two lines;
- any line, even a comment, has a CR with something other than white space after it; or
- any line, even a comment, has a NUL byte, as in a list from `env -0`.

A value that's written as only `=` signs, with or without white space around them, is refused too. Its line is probably a bare token that ends in `==`.

`NAME:base64=VALUE` takes any value literally. CRLF lists, `A=ab#cd`, `A=pa\ss`, `A="it's"` and `A=ab"cd` are fine as they are.

Nothing in a value is interpreted but the white space and the quotes around it. So the backslashes that `printf %q` adds, or a pasted no-break space, are taken as part of the secret.

The list can't be standard input, since the log is read from there.

A build may indent a key, or put a prefix on each of its lines. So a value is also split at every CR and LF, and each line is masked by itself, without the white space around it and in every form. Those masks count for its secret. There are two limits:
- The value has to be valid UTF-8. A binary one is only masked whole.
- The trimmed line has to have 16 bytes or more, not counting color codes. A shorter one, such as `}` or the last few digits of a key, is only masked as part of the whole value.

## The forms that are masked

The *basic* forms are always watched. With `--basic` they're the only ones, which suits very large lists.

| Form | What changes |
|-|-|
| Verbatim | Nothing |
| Backslash | `\\`, `\"`, `\n`, `\r`, `\t`, and `\u001b` and the like for other bytes below 0x20 |
| JSON | As Backslash, but with `\b` and `\f` for bytes 8 and 12 |
| ASCII JSON | As JSON, but with `\u00e9` and the like for each character from U+007F up, and a surrogate pair above U+FFFF. Only valid UTF-8 has this form |
| Percent | `%2F` and the like, for all but letters, digits and `-._~` |
| Entity | `&amp;`, `&lt;`, `&gt;`, `&quot;` and `&#39;` |
| Shell quote | `'` becomes `'\''` |
| Doubled quote | `"` becomes `""` |
| Doubled apostrophe | `'` becomes `''` |
| Base64 | Standard or URL-safe, at any of the three alignments within longer data |

Without `--basic`, these spellings are watched too. Bytes that one doesn't mention stay unchanged.

| Spelling | What changes |
|-|-|
| JSON, 4 ways | JSON or ASCII JSON, either with `/` as `\/`, or with `&`, `<` and `>` as `\u0026`, `\u003c` and `\u003e` |
| Percent, 20 ways | Hex digits are upper or lower case. A space is `%20` or `+`. What's left unescaped, besides letters and digits, is `-._~`, `-._~/`, `-._~!*'()`, `-._~$&+,;=` or `-._*` |
| Entity, 4 ways | As Entity, but `"` and `'` are `&quot;` and `&#x27;`, `&quot;` and `&apos;`, `&#34;` and `&#39;`, or both unchanged |
| Quoted apostrophe | `'` becomes `'"'"'` |
| In single quotes | A backslash before each `'` and `\` |
| In double quotes | A backslash before each of ``"$`\`` |
| Shell word | A backslash before each space, each of ``!"$&'()*,;<>?[\]^`{\|}``, a `#` or `~` that comes first, and a `~` directly after `=` or `:` |
| Within a shell word | As Shell word, but with no backslash before a `#` or `~` that comes first, as in `--password=#k9\!vQ2x` |
| Hex, 2 ways | Two digits for each byte, with no separator, all in lower case or all in upper |

So is a second layer, over anything in either table but Hex:
- basic JSON, as it is or with `/` as `\/`;
- basic Percent, as it is or with `/` left unescaped;
- Shell quote; and
- Base64.

That finds a registry login, which is base64 within base64, a URL that was quoted twice, and base64 in PHP's JSON. In either layer, base64's last digit and padding are masked too where the data ends there.

These aren't found:
- a third layer;
- a mix of spellings within one layer;
- a copy with a wrap or a color code that was added between the layers;
- bash's `$'…'` spelling; or
- a secret in a log that's in UTF-16.

A value of more than 8,192 bytes as listed (after decoding, for `:base64`) gets only the basic forms, and so do its lines. Unless there's `--basic`, a warning on standard error gives its line number before the log is read. The exit code is unaffected.

Any form may be interrupted anywhere by CR, LF and color codes. A color code is `ESC [`, parameters and a letter, or the `ESC ( B` or SI byte that `tput sgr0` adds. A line break may fall inside a code, too. A code that's interrupted by another code counts as ordinary text.

## Colors after a mask

Directly after each mask come the color settings that it covered, each once and in their order, so that the rest of the log keeps its colors. With the secret `hunter2`, `ESC[31mhunESC[0mter2 ok` becomes `ESC[31m***ESC[0m ok`. That goes for every form, with and without `--basic`, and adds nothing to the counts.

- A *color setting* is `ESC [`, any parameters and `m`, with 64 bytes at most in all. Any CR, LF or SI inside it is left out, and doesn't count toward the 64.
- Everything else under the mask stays hidden: line breaks, longer codes, `ESC [ K`, cursor moves, `ESC ( B` and SI.
- A setting that's only partly under the mask isn't put back.
- Overlapping matches get one mask, and all its settings follow it. Matches that only touch get a mask each, and each is followed by its own settings.
- In a live log, the settings come out no later than the text that follows the mask.

A setting that's put back is never allowed to spell a secret:
- One in which a form would end stays hidden, such as `ESC[4821m` if `4821` is a secret.
- If a form would begin in a setting and end in the text after it, its last byte gets a mask, which isn't counted. With the secrets `hunter2` and `mango-77`, `hunESC[0mter2ango-77` becomes `***ESC[0mango-7***`.

## Speed and memory

The tail that's held back is at most 64 KiB, plus 64 bytes for each byte of the longest form that's watched.

These were measured on one 2 GHz core, with passwords of 32 random letters, digits and punctuation marks. The time for the log, which has colors on every line, includes the start.

| Secrets | Option | Start | A 200 MB log | Memory |
|-:|-|-:|-:|-:|
| 20 | | 0.02 s | 0.7 s | 4.5 MB |
| 20 | `--basic` | 0.002 s | 0.6 s | 1.4 MB |
| 200 | | 0.2 s | 1.1 s | 35 MB |
| 200 | `--basic` | 0.01 s | 0.8 s | 3.2 MB |
| 10,000 | | 10 s | 13 s | 1,520 MB |
| 10,000 | `--basic` | 0.6 s | 1.8 s | 107 MB |

A list of 200 such passwords and a 3 KB key starts in 0.3 s, and needs 53 MB. Secrets of only letters and digits have fewer distinct forms, so 10,000 start in 2.7 s and need 320 MB. One value of 8,192 bytes, in short lines full of punctuation, takes 2 s and 450 MB.

A log of nothing but matches ran at 15 to 20 MB/s, and one of nothing but color settings under a mask at 12 MB/s. One binary secret of 1 MB needs about 600 MB. A 1 MB key of 13,000 lines needs 450 MB, and takes 3 s to start.

A secret that begins with a long repeat can make it far slower, if the log has the same repeat among color codes. With one that began with 3,000 zero bytes, a log of colored `A`s ran at under 0.2 MB/s.

## What's proved, and what's only tested

These are proved from standard input to standard output, with and without `--basic`, for every list, every log and every way that the reads split it. The numbers are those of the rules in NOTES.md. A *partial match* is text that's the start of a form, and the *tail* is the text that's held back.
1. No watched form of a secret, or of a line of 16 bytes or more of a UTF-8 secret, can be read from any part of the log that's written, even with its color codes and line breaks taken out. That holds after every write, so a failure or a signal can't break it.
2. The finished log depends only on the list and the whole input, and not on the reads.
3. Every match is masked, and overlapping matches share one mask. All other bytes come out once and in order, with two exceptions. A partial match is masked if it outgrows the bound on the tail. So is a byte that would finish a form that began in a setting that was put back.
4. Whenever the program waits for input, all that it holds back is part of a partial match.
5. What it holds back then is within the bound above.
6. A name that contains a form is replaced by the mask before the counts are written.

Also proved, about color codes and line breaks:
- A line break or a color code is stepped over wherever it's put in a form, and so is a line break inside a code. But a code inside another code turns the outer one into ordinary text, so a secret that they interrupt isn't masked.
- Each mask is directly followed by the color settings that it wholly covers, each once and in order. Nothing else that it covers is put back. The two exceptions under "Colors after a mask" apply only to a log that would otherwise show a form.
- If no mask covers a color setting, the log is just the input with masks in place of what they cover.

About what's watched:
- Nothing is watched but the forms of the values and their long lines. So a shorter line, or a line of a binary value, isn't masked by itself.
- The choice between all forms and just the basic ones is right: it's the basic ones exactly when there's `--basic` or the value is over 8,192 bytes. Which forms each choice gives is only tested.
- Every byte of a whole match that's masked with `--basic` is masked without it too, though it may then be put back as part of a setting. That needn't hold for a partial match, since longer forms raise the bound on the tail.
- The mask that's chosen is the first of `***`, `###`, `~~~`, `███` and `¤¤¤` that can't overlap a form. One is found whenever there is one.

About the run:
- No list of secrets can crash its parser.
- If the value of a `NAME=VALUE` starts with a quote, the parser either refuses the list or gives all that's between the quotes as a value to mask. Then the closing quote is the trimmed value's last byte, and there's no other of that kind.
- The log isn't read or written unless the list and the files have been accepted. No file is changed but by writing the log or the counts.
- The counts aren't written until the whole log has been, and a run that succeeds skips neither.

Where the proofs stop:
- Apart from that rule on quotes, reading the values and their sizes from the list is only tested. The other proofs are about the values as they were read, so a secret that's misread isn't protected.
- Only the verbatim form is proved to be watched. That the other forms in the tables are watched and rightly spelled, in one layer or two, is only tested: for every byte against a model, and for most forms against Python's encoders or bash. That goes for base64 too, where only the arithmetic of which digits come wholly from the secret is proved.
- That real terminals' color codes are the ones described above is only tested.
- The numbers in the counts are only tested, against a slow model and for reads of many sizes. That includes that a setting adds nothing to them. Printing them, the warnings and the exit codes are only tested too.
- Which other lists and which files are refused is only tested, as is that a well-quoted list is accepted, and that error messages show no secret or path. The streams' files are found through /dev/stdin and /dev/stdout, so they aren't protected on a system without those.
- The bound is on bytes of the log. Nothing is proved about other memory, or about time.
- Outside the parser, nothing says that the program can't panic. Any index or sum that the compiler couldn't prove safe is checked at run time, and so is that matches arrive in the order of their ends. A panic drops the tail.

Tests also compare the output with the slow model's after every read, and run the built program on live pipes, with 10,000 secrets, with one of 8,192 bytes and one of 100 KB, with a key of 2,000 lines, with its streams redirected to files, under floods of noise, and with SIGINT, SIGTERM and SIGHUP.

The six numbered rules are claims on `mask_log` and `run` in src/main.stet, where a form is whatever `forms.of` returns. The size of the bound is a claim on `Masker.new`, the rule on quotes is one on `secrets.parse`, and the comparison with `--basic` is `hides_basic_match`. The two on color settings are `is_simple_if_clean` and `is_simple_without_settings`. To check what they say, read src/spec/expected.stet, src/spec/matching.stet, src/spec/adding.stet, `last_setting` in src/colors.stet and `reading` in src/noise.stet. The claims on stepping over codes and line breaks are `is_stepped_over` and `noise_byte_changes_nothing`, in src/noise.stet. The files in src/proofs/ and src/spec/proofs/ have the reasons.
