# logmask

logmask keeps passwords, tokens and keys out of a build's log while people watch it live. You give it a list of secrets and pipe the build through it, and it prints the log with a *mask*, normally `***`, in place of each secret. It finds a secret even when it's escaped or encoded, once or twice, or interrupted by color codes and line breaks. Read [What isn't masked](#what-isnt-masked) before you rely on it.

## Masking a build as it runs

Run these commands in bash, from this folder. The function `build` stands for your own build command. It shows two secrets, and then fails with the exit code 7.

    stet build -o tmp/logmask
    printf 'DB=p@ss word\nTOKEN=hunter2\n' > tmp/secrets
    build() {
      echo 'connecting to db://me:p%40ss%20word@host'
      sleep 1
      echo 'error: hunter2 (aHVudGVyMg==) was rejected' >&2
      return 7
    }

    set -o pipefail
    build 2>&1 | tmp/logmask tmp/secrets
    echo "exit code $?"

The first line of the log appears at once, and the rest a second later:

    connecting to db://me:***@host
    error: *** (***) was rejected
    DB 1
    TOKEN 2
    exit code 7

- **Write `2>&1` after the build.** Without it, the build's errors go around the pipe and aren't masked.
- **Use `set -o pipefail` to keep the build's exit code.** Without it, the pipe has logmask's code, and a failed build looks like a success. With it, the pipe has the build's code unless logmask fails too. In bash, `${PIPESTATUS[0]}` right after the pipe is always the build's own.

The log goes to standard output. When it ends, the *counts* go to standard error, or to the file that `--counts` names. They say how many masks hid each secret.

logmask holds back only the *tail*, which is the text that might still become a secret. So a line that ends like the start of a secret is held from there, with its line break, until more text comes. No timer releases it.

### Exit codes and files

logmask's own exit code is 0 whether or not anything was masked, 2 for bad arguments, a bad list or a failed read, and 3 if the log or the counts couldn't be written.

It also exits with 2, before it reads the log, if standard input and output are one regular file, or if `--counts` names the regular file that's either of them, by any path. But `--counts /dev/stdout` and `--counts /dev/stderr` add the counts after the log, even under `> f 2>&1`. To send both streams to one file, write `2>&1` and not `> f 2> f`. That's accepted, but it opens the file twice, so the counts overwrite the start of the log.

## The list of secrets

It's a file or a pipe, with a `NAME=VALUE` on each line. For a secret that's binary or has several lines, write `NAME:base64=VALUE`. Blank lines and lines that start with `#` are skipped. Names are unique, and made of letters, digits, `_`, `-` and `.`.

Rather than guess what was meant, it refuses a list in which:
- a `NAME=VALUE` line has a space or tab directly before a `#`, even within quotes;
- such a value, once trimmed, is in matching quotes of either kind and has a backslash;
- such a value, once trimmed, starts with `"` or `'`, and the next quote of that kind isn't its last byte, as in `A="hunter2";` or a quoted value of two lines;
- any line, even a comment, has a CR with something other than white space after it; or
- any line, even a comment, has a NUL byte, as in a list from `env -0`.

A value that's written as only `=` signs, with or without white space around them, is refused too. Its line is probably a bare token that ends in `==`.

`NAME:base64=VALUE` takes any value literally. CRLF lists, `A=ab#cd`, `A=pa\ss`, `A="it's"` and `A=ab"cd` are fine as they are.

Nothing in a value is interpreted but the white space and the quotes around it, and the value is masked both with and without those. Only a `NAME=VALUE` has its quotes taken off.

The list can't be standard input, since the log is read from there.

A build may indent a key, or put a prefix on each of its lines. So a value is also split at every CR and LF, and each line is masked by itself, without the white space around it and in every form. Those masks count for its secret. Short lines and binary values are [left out](#what-isnt-masked).

## The forms that are masked

A *form* is one way that a secret may be spelled in the log. The *basic* forms are always watched. With `--basic` they're the only ones, which suits very large lists.

| Form | What changes |
|-|-|
| Verbatim | Nothing |
| Backslash | `\\`, `\"`, `\n`, `\r`, `\t`, and `\u001b` and the like for other bytes below 0x20 |
| JSON | As Backslash, but with `\b` and `\f` for bytes 8 and 12 |
| ASCII JSON | As JSON, but with `\u00e9` and the like for each character from U+007F up, and a surrogate pair above U+FFFF. Only valid UTF-8 has this form |
| Percent | `%2F` and the like, for all but letters, digits and `-._~` |
| Entity | `&amp;`, `&lt;`, `&gt;`, `&quot;` and `&#39;` |
| Shell quote | `'` becomes `'\''` |
| Doubled quote | `"` becomes `""` |
| Doubled apostrophe | `'` becomes `''` |
| Base64 | Standard or URL-safe, at any of the three alignments within longer data |

Without `--basic`, these spellings are watched too. Bytes that one doesn't mention stay unchanged.

| Spelling | What changes |
|-|-|
| JSON, 4 ways | JSON or ASCII JSON, either with `/` as `\/`, or with `&`, `<` and `>` as `\u0026`, `\u003c` and `\u003e` |
| Percent, 20 ways | Hex digits are upper or lower case. A space is `%20` or `+`. What's left unescaped, besides letters and digits, is `-._~`, `-._~/`, `-._~!*'()`, `-._~$&+,;=` or `-._*` |
| Entity, 4 ways | As Entity, but `"` and `'` are `&quot;` and `&#x27;`, `&quot;` and `&apos;`, `&#34;` and `&#39;`, or both unchanged |
| Quoted apostrophe | `'` becomes `'"'"'` |
| In single quotes | A backslash before each `'` and `\` |
| In double quotes | A backslash before each of ``"$`\`` |
| Shell word | A backslash before each space, each of ``!"$&'()*,;<>?[\]^`{\|}``, a `#` or `~` that comes first, and a `~` directly after `=` or `:` |
| Within a shell word | As Shell word, but with no backslash before a `#` or `~` that comes first, as in `--password=#k9\!vQ2x` |
| Hex, 2 ways | Two digits for each byte, with no separator, all in lower case or all in upper |

So is a second layer, over anything in either table but Hex:
- basic JSON, as it is or with `/` as `\/`;
- basic Percent, as it is or with `/` left unescaped;
- Shell quote; and
- Base64.

That finds a registry login, which is base64 within base64, a URL that was quoted twice, and base64 in PHP's JSON. In either layer, base64's last digit and padding are masked too where the data ends there.

Any form may be interrupted anywhere by CR, LF and color codes. A color code is `ESC [`, parameters and a letter, or the `ESC ( B` or SI byte that `tput sgr0` adds. A line break may fall inside a code, too.

A *match* is a stretch of the log that spells a form, and a *partial match* is one that spells the start of a form. Every match is masked. So is a partial match that color codes or line breaks stretch past the [bound on the tail](#speed-and-memory), though it may be innocent. That can happen sooner with `--basic`, which lowers the bound.

The mask is the first of `***`, `###`, `~~~`, `███` and `¤¤¤` that can't overlap a form, so it changes if a secret or one of its long lines starts or ends with `*`. If they all could, the list is refused.

## What isn't masked

Only the listed secrets are masked, and only in the forms above.

These spellings aren't found:
- a third layer;
- a mix of spellings within one layer;
- a copy with a wrap or a color code that was added between the layers;
- bash's `$'…'` spelling; or
- a secret in a log that's in UTF-16.

These interruptions hide a secret from logmask:
- A wrap is only CR and LF. One that adds an indent or a prefix, or that drops a space, isn't stepped over.
- A color code that's interrupted by another code counts as ordinary text. So does any other escape sequence, such as a terminal's hyperlink.

Some secrets are watched for less than you might expect:
- A value of more than 8,192 bytes gets only the basic forms, and so do its lines. That's its size as listed, with any quotes and spaces around it, or after decoding for `:base64`. Unless there's `--basic`, a warning on standard error gives its line number before the log is read. The exit code is unaffected.
- A value that isn't valid UTF-8 is only masked whole, and not line by line.
- A line of a value is masked by itself only if it has 16 bytes or more, once it's trimmed and not counting color codes. A shorter one, such as `}` or the last few digits of a key, is only masked as part of the whole value.
- The backslashes that `printf %q` adds to a value in the list, or a pasted no-break space, are taken as part of the secret. So the real secret isn't masked.

These pieces of a secret may show:
- In longer base64 data, the digit at each end that the secret shares with its neighbor may stay. It has at most four of the secret's bits.
- If the input ends in a partial match, that's released unchanged. So a build that's killed while it prints `hunter2` may leave `hunter` in the log.
- A count is always shown, even if its digits happen to be a secret.

## Colors after a mask

Directly after each mask come the color settings that it covered, each once and in their order, so that the rest of the log keeps its colors. With the secret `hunter2`, `ESC[31mhunESC[0mter2 ok` becomes `ESC[31m***ESC[0m ok`. That goes for every form, with and without `--basic`, and adds nothing to the counts.

- A *color setting* is `ESC [`, any parameters and `m`, with 64 bytes at most in all. Any CR, LF or SI inside it is left out, and doesn't count toward the 64.
- Everything else under the mask stays hidden: line breaks, longer codes, `ESC [ K`, cursor moves, `ESC ( B` and SI.
- A setting that's only partly under the mask isn't put back.
- Overlapping matches get one mask, and all its settings follow it. Matches that only touch get a mask each, and each is followed by its own settings.
- In a live log, the settings come out no later than the text that follows the mask.

A setting that's put back is never allowed to spell a secret:
- One in which a form would end stays hidden, such as `ESC[4821m` if `4821` is a secret.
- If a form would begin in a setting and end in the text after it, its last byte gets a mask, which isn't counted. With the secrets `hunter2` and `mango-77`, `hunESC[0mter2ango-77` becomes `***ESC[0mango-7***`.

## Speed and memory

The tail that's held back is at most 64 KiB, plus 64 bytes for each byte of the longest form that's watched.

These were measured on one 2 GHz core, with passwords of 32 random letters, digits and punctuation marks. The time for the log, which has colors on every line, includes the start.

| Secrets | Option | Start | A 200 MB log | Memory |
|-:|-|-:|-:|-:|
| 20 | | 0.02 s | 0.7 s | 4.5 MB |
| 20 | `--basic` | 0.002 s | 0.6 s | 1.4 MB |
| 200 | | 0.2 s | 1.1 s | 35 MB |
| 200 | `--basic` | 0.01 s | 0.8 s | 3.2 MB |
| 10,000 | | 10 s | 13 s | 1,520 MB |
| 10,000 | `--basic` | 0.6 s | 1.8 s | 107 MB |

A list of 200 such passwords and a 3 KB key starts in 0.3 s, and needs 53 MB. Secrets of only letters and digits have fewer distinct forms, so 10,000 start in 2.7 s and need 320 MB. One value of 8,192 bytes, in short lines full of punctuation, takes 2 s and 450 MB.

A log of nothing but matches ran at 15 to 20 MB/s, and one of nothing but color settings under a mask at 12 MB/s. One binary secret of 1 MB needs about 600 MB. A 1 MB key of 13,000 lines needs 450 MB, and takes 3 s to start.

A secret that begins with a long repeat can make it far slower, if the log has the same repeat among color codes. With one that began with 3,000 zero bytes, a log of colored `A`s ran at under 0.2 MB/s.

## What's proved, and what's only tested

The masking itself is proved, for every log and however it arrives. Nothing that logmask watches for can be read from the log that it writes, even if it's stopped partway. It masks other text only in two rare cases, to be safe. It holds back only what might still become a secret, up to a bound that depends only on what it watches for.

What it watches for is mostly only tested. A secret as it was read from the list is proved to be watched, but reading the list and spelling the escaped and encoded forms are tested. So are the counts, the messages and the exit codes. Nothing is proved about speed, or about memory beyond the text that's held back.

### What's proved, in detail

These are proved from standard input to standard output, with and without `--basic`, for every list, every log and every way that the reads split it. The numbers are those of the rules in NOTES.md.
1. No watched form of a secret, or of a line of 16 bytes or more of a UTF-8 secret, can be read from any part of the log that's written, even with its color codes and line breaks taken out. That holds after every write, so a failure or a signal can't break it.
2. The finished log depends only on the list and the whole input, and not on the reads.
3. Every match is masked, and overlapping matches share one mask. All other bytes come out once and in order, with two exceptions. A partial match is masked if it outgrows the bound on the tail. So is a byte that would finish a form that began in a setting that was put back.
4. Whenever the program waits for input, all that it holds back is part of a partial match.
5. What it holds back then is within the bound above.
6. A name that contains a form is replaced by the mask before the counts are written.

Also proved, about color codes and line breaks:
- A line break or a color code is stepped over wherever it's put in a form, and so is a line break inside a code. That doesn't go for a code inside another code.
- Each mask is directly followed by the color settings that it wholly covers, each once and in order. Nothing else that it covers is put back. The two exceptions under "Colors after a mask" apply only to a log that would otherwise show a form.
- If no mask covers a color setting, the log is just the input with masks in place of what they cover.

About what's watched:
- Nothing is watched but the forms of the values and their long lines. So a shorter line, or a line of a binary value, isn't masked by itself.
- The choice between all forms and just the basic ones is right: it's the basic ones exactly when there's `--basic` or the value is over 8,192 bytes. Which forms each choice gives is only tested.
- Every byte of a match that's masked with `--basic` is masked without it too, though it may then be put back as part of a setting. That needn't hold for a partial match, since longer forms raise the bound on the tail.
- The mask that's chosen is the first of `***`, `###`, `~~~`, `███` and `¤¤¤` that can't overlap a form. One is found whenever there is one.

About the run:
- No list of secrets can crash its parser.
- If the value of a `NAME=VALUE` starts with a quote, the parser either refuses the list or gives all that's between the quotes as a value to mask. Then the closing quote is the trimmed value's last byte, and there's no other of that kind.
- The log isn't read or written unless the list and the files have been accepted. No file is changed but by writing the log or the counts.
- The counts aren't written until the whole log has been, and a run that succeeds skips neither.

### What's only tested, in detail

- Apart from that rule on quotes, reading the values and their sizes from the list is only tested. The other proofs are about the values as they were read, so a secret that's misread isn't protected.
- Only the verbatim form is proved to be watched. That the other forms in the tables are watched and rightly spelled, in one layer or two, is only tested: for every byte against a model, and for most forms against Python's encoders or bash. That goes for base64 too, where only the arithmetic of which digits come wholly from the secret is proved.
- That real terminals' color codes are the ones described above is only tested.
- The numbers in the counts are only tested, against a slow model and for reads of many sizes. That includes that a setting adds nothing to them. Printing them, the warnings and the exit codes are only tested too.
- Which other lists and which files are refused is only tested, as is that a well-quoted list is accepted, and that error messages show no secret or path. The streams' files are found through /dev/stdin and /dev/stdout, so they aren't protected on a system without those.
- The bound is on bytes of the log. Nothing is proved about other memory, or about time.
- Outside the parser, nothing says that the program can't panic. Any index or sum that the compiler couldn't prove safe is checked at run time, and so is that matches arrive in the order of their ends. A panic drops the tail.

Tests also compare the output with the slow model's after every read, and run the built program on live pipes, with 10,000 secrets, with one of 8,192 bytes and one of 100 KB, with a key of 2,000 lines, with its streams redirected to files, under floods of noise, and with SIGINT, SIGTERM and SIGHUP.

## Finding your way in the code

| Where | What's there |
|-|-|
| src/main.stet | The command, with all its reading and writing |
| `secrets`, `forms`, `spellings`, `sixbit`, `mask_choice` | The start of a run, which reads the list, works out the forms and chooses the mask |
| `masker`, `prefilter`, `scanner`, `automaton`, `positions`, `noise` | The search for matches, which `masker` drives |
| `tail`, `spans`, `writer`, `colors`, `counter` | Holding text back, writing it with its masks and colors, and counting |
| src/spec/ | The terms that claims are stated in. None of it runs |
| src/proofs/, src/spec/proofs/ | Why the claims hold. None of it runs either |
| src/*.tests | Each module's tests, the slow models and shared helpers |
| src/scenarios/ | Tests of the whole command on a simulated machine, with a file for each subject |
| test/ | Scripts that run the built program |

`stet prove` proves the claims, and `stet test --scripts` runs the tests and the scripts.

The six numbered rules are claims on `mask_log` and `run` in src/main.stet, where a form is whatever `forms.of` returns. The size of the bound is a claim on `Masker.new`, the rule on quotes is one on `secrets.parse`, and the comparison with `--basic` is `hides_basic_match`. The two on color settings are `is_simple_if_clean` and `is_simple_without_settings`. To check what they say, read src/spec/expected.stet, src/spec/matching.stet, src/spec/adding.stet, `last_setting` in src/colors.stet and `reading` in src/noise.stet. The claims on stepping over codes and line breaks are `is_stepped_over` and `noise_byte_changes_nothing`, in src/noise.stet.
