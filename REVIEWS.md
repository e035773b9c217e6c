# Reviews

## 2027-01-07, of 499bf1c
One small bug, in reading the list. None was found in the masking itself.

### What was tried
- About 30,000 random lists and logs under `--basic`, full of whole and broken color codes, overlaps and wraps, in reads from 1 byte up. No form could be read from any log. The counts agreed with a model written for this review, and so did the logs, which were compared wherever putting back every setting shows no form.
- 300 passwords through 15 real spellings from Python and bash, each under 7 second layers. All were masked, but for bash's `$'…'` (question 5).
- Odd lists and arguments; values of 8,192 and 8,193 bytes; counts sent to links, pipes, descriptors and full devices; closed and non-blocking streams; a list replaced during a run; and the program piped into itself.
- A 1 MB key, 100 MB of line breaks inside a partial match, a 50 MB color code and 5 million settings under one mask. Each took under 6 s.

### Bug: a bare token is accepted if white space follows it
    $ printf 'bXlzZWNyZXRwYXNzZHh4eA== \n' > list
    $ echo 'auth bXlzZWNyZXRwYXNzZHh4eA==' | logmask list --basic
    auth bXlzZWNyZXRwYXNzZHh4eA******
    bXlzZWNyZXRwYXNzZHh4eA 2

**The right answer** is to refuse the list with exit code 2, as it does without the space. NOTES.md says that a value of only `=` signs is refused, since its line is probably a bare token, and that a value is also read without the spaces around it. An empty value is refused with or without them.

**What it did:** it exited with 0 and no warning, and showed the token in the log and again in the counts. Without `--basic` the log was `auth bXlzZWNyZXR***YXNzZHh4e******`, which still shows most of it. A tab after the token is accepted too, and so is a CR that ends the file.

### For the owner to decide
Each of these was seen, and none breaks a written rule. The worst are first.

1. **Should a quote that's never closed be refused?** A quoted value of two lines is fine in a shell or a .env file, and `openssl rand -base64 64` makes such values. This list is taken for two secrets, with exit code 0 and no warning:

       KEY="Zk3vTq8LmNbYcRdFgHsZaW1uXo7PeJ4iKy2BtC6DwE9GfUhVjSlAnMpOrQ5xIz0a
       kJxWvTqLmNbYcRdFgHsZaQ=="

   `echo "$KEY"` then comes out whole, and the counts print the second line as a name. Of 100 random keys of that shape, 34 came out whole. README.md does say to use `:base64` for several lines. Likewise `A="hunter2";` and `A="hunter2"#c` are accepted, and don't mask `hunter2`.
2. **Should a wrap between the layers be found?** `base64` wraps its output at 76 digits. If that's then put in a JSON string, the wrap becomes `\n`, and a 68-byte password came out whole with a count of 0. A third layer isn't found either.
3. **Should a finished line wait for the next?** With 18 of 20 lists of 20 random tokens, `ESC[31mFAILEDESC[0m` and its line break were held in part, and one showed only `FAILE`. So a build that stalls shows its last line cut short, and a signal then drops the rest.
4. **Should the end of the input release a partial match?** A build that's killed while it prints `hunter2` leaves `hunter` in the log. A failed read drops that text instead. That includes the ordinary end of a pseudo-terminal that's read directly, which turned `finish` into `finis`, with exit code 2 and no counts.
5. **Are more spellings and codes wanted?** bash's `printf %q` writes a secret with an unprintable character as `$'…\342\200\250…'`, which isn't masked. Nor is a secret that's interrupted by a terminal hyperlink (`ESC ] 8`), or by one color code inside another.

The two questions in NOTES.md behave as it says.

These gaps could hurt too, but earlier tickets accepted them:
- A wrap that indents or drops a space lets the secret out, as `fmt` did with `correct horse battery`.
- When a key is printed with a prefix on each line, a last line of under 16 bytes shows.
- With the secret `hunter2`, `Finish` and 70,000 line breaks become `Finis***`.
- A list can rule out all five masks. That refused 4 of 20 lists of 200 random binary keys.
- A secret that begins with 3,000 zero bytes took 6 s for 1 MB of colored `A`s.
- `> f 2> f` overwrites the start of the log.

## 2027-01-07, a second review, of 163b2ca
No new bug was found. The code is the same as above, so that bug and those questions are still open.

### What was tried
- About 23,000 random lists and logs, nine in ten of them without `--basic`, against a new model of README.md's tables. They had both layers, values of several lines, shared lines, quotes, and names that hold a form. The masks and counts agreed, in small reads and in one, and no form could be read from any log. The logs agreed too, wherever putting back every setting shows no form.
- The tail's bound, at one byte under it, at it and one over, with and without `--basic`.
- Waits of 400 s for the list, the log, the log's reader and the counts' reader. Also 30,000 counts and 1,000 warnings sent to a stalled reader, limits on file size and open files, 40 runs that shared a file, and ignored and stopping signals. Nothing was lost without an error.
- A 5 GB log, which had the right size and count and took under 14 MB. A 1 MB key with a color on every byte, 100 keys, and 5,000 names for one value.
- Lists as other tools write them, and the gaps in README.md that the first review didn't list.

### For the owner to decide
Each of these was seen, and none breaks a written rule. The worst are first. The first four show a secret, with exit code 0 and no warning.

6. **Should more lists be refused as ambiguous?** Each of these is accepted, and masks none of its secrets:
   - `env -0` makes `A=hunter2`, NUL, `B=swordfish`, NUL, which is read as one value.
   - `printf 'A=%q\n'` makes `A=k9\!vQ\ 2x`, and Python's `shlex.quote` makes `A='it'"'"'s-k9vQ'`. Neither is unquoted.
   - `A=hunter2` with a no-break space after it, as when it's pasted from a web page.
7. **Should a shell word be found inside a longer word?** With `A=#k9!vQ2x`, bash's `printf %q "--password=$A"` comes out as `--password=#k9\!vQ2x`. The `#` is no longer first, so it has no backslash, and no form matches. The same goes for `-p~k9\!vQ2y`.
8. **Should there be a warning when a value's lines aren't masked by themselves?** One Latin-1 `é` in a comment makes a whole file binary. With `#8 ` before each line, its `password = k9vQ2xLmNbYcRdFg` came out. So did all of a file whose lines are `user=deploy` and `pass=hunter2`, since both are short. And a password inside a listed JSON file shows once the file is parsed and printed again.
9. **Are these ordinary spellings wanted?**
   - Python's `quote(quote(s))` left `k9/vQ@2xLm` as `k9/vQ%25402xLm`, since its second layer keeps the `/`.
   - Base64 in JSON that writes `/` as `\/`, as PHP does, came out whole when its digits had a `/`.
   - A log in UTF-16 isn't masked, and reads plainly once its NULs are ignored.
10. **Should the list be allowed to be standard input?** `build | logmask /dev/stdin <<< 'A=hunter2'` writes no log, and exits with 0.
11. **Should the counts be kept from other files?** `--counts f 2>> f` replaces what `f` had. If the build makes the counts' path a link to the list during the run, the list is replaced. With `--counts /dev/fd/3 3> f`, the next write to descriptor 3 overwrites the counts. All three exit with 0.
12. **Is the cost still acceptable in these cases?**
    - With a secret of 3,000 zero bytes and an `x`, 20 KB of `ESC[1AA` repeated took 78 s. That's about 700 times slower than README.md's 0.2 MB/s for such a secret. No real build is likely to print it.
    - 100 keys of 3 KB took 14 s to start, and needed 2 GB.
13. **Should the counts be checked together with the log?** Under `--counts /dev/stdout`, a log that ends in `hunter` and a first name of `2FA` spell `hunter2`, with a line break in it.
