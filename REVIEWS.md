# Reviews

## 2027-01-07, of 499bf1c
One small bug, in reading the list. None was found in the masking itself.

### What was tried
- About 30,000 random lists and logs under `--basic`, full of whole and broken color codes, overlaps and wraps, in reads from 1 byte up. No form could be read from any log. The counts agreed with a model written for this review, and so did the logs, which were compared wherever putting back every setting shows no form.
- 300 passwords through 15 real spellings from Python and bash, each under 7 second layers. All were masked, but for bash's `$'…'` (question 5).
- Odd lists and arguments; values of 8,192 and 8,193 bytes; counts sent to links, pipes, descriptors and full devices; closed and non-blocking streams; a list replaced during a run; and the program piped into itself.
- A 1 MB key, 100 MB of line breaks inside a partial match, a 50 MB color code and 5 million settings under one mask. Each took under 6 s.

### Bug: a bare token is accepted if white space follows it
    $ printf 'bXlzZWNyZXRwYXNzZHh4eA== \n' > list
    $ echo 'auth bXlzZWNyZXRwYXNzZHh4eA==' | logmask list --basic
    auth bXlzZWNyZXRwYXNzZHh4eA******
    bXlzZWNyZXRwYXNzZHh4eA 2

**The right answer** is to refuse the list with exit code 2, as it does without the space. NOTES.md says that a value of only `=` signs is refused, since its line is probably a bare token, and that a value is also read without the spaces around it. An empty value is refused with or without them.

**What it did:** it exited with 0 and no warning, and showed the token in the log and again in the counts. Without `--basic` the log was `auth bXlzZWNyZXR***YXNzZHh4e******`, which still shows most of it. A tab after the token is accepted too, and so is a CR that ends the file.

### For the owner to decide
Each of these was seen, and none breaks a written rule. The worst are first.

1. **Should a quote that's never closed be refused?** A quoted value of two lines is fine in a shell or a .env file, and `openssl rand -base64 64` makes such values. This list is taken for two secrets, with exit code 0 and no warning:

       KEY="Zk3vTq8LmNbYcRdFgHsZaW1uXo7PeJ4iKy2BtC6DwE9GfUhVjSlAnMpOrQ5xIz0a
       kJxWvTqLmNbYcRdFgHsZaQ=="

   `echo "$KEY"` then comes out whole, and the counts print the second line as a name. Of 100 random keys of that shape, 34 came out whole. README.md does say to use `:base64` for several lines. Likewise `A="hunter2";` and `A="hunter2"#c` are accepted, and don't mask `hunter2`.
2. **Should a wrap between the layers be found?** `base64` wraps its output at 76 digits. If that's then put in a JSON string, the wrap becomes `\n`, and a 68-byte password came out whole with a count of 0. A third layer isn't found either.
3. **Should a finished line wait for the next?** With 18 of 20 lists of 20 random tokens, `ESC[31mFAILEDESC[0m` and its line break were held in part, and one showed only `FAILE`. So a build that stalls shows its last line cut short, and a signal then drops the rest.
4. **Should the end of the input release a partial match?** A build that's killed while it prints `hunter2` leaves `hunter` in the log. A failed read drops that text instead. That includes the ordinary end of a pseudo-terminal that's read directly, which turned `finish` into `finis`, with exit code 2 and no counts.
5. **Are more spellings and codes wanted?** bash's `printf %q` writes a secret with an unprintable character as `$'…\342\200\250…'`, which isn't masked. Nor is a secret that's interrupted by a terminal hyperlink (`ESC ] 8`), or by one color code inside another.

The two questions in NOTES.md behave as it says.

These gaps could hurt too, but earlier tickets accepted them:
- A wrap that indents or drops a space lets the secret out, as `fmt` did with `correct horse battery`.
- When a key is printed with a prefix on each line, a last line of under 16 bytes shows.
- With the secret `hunter2`, `Finish` and 70,000 line breaks become `Finis***`.
- A list can rule out all five masks. That refused 4 of 20 lists of 200 random binary keys.
- A secret that begins with 3,000 zero bytes took 6 s for 1 MB of colored `A`s.
- `> f 2> f` overwrites the start of the log.
