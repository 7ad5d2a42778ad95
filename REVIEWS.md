# Reviews

## 2027-01-08, at 86169fc
No bug found.

**Tried, on the built program**
- All three commands against a new model written from README.md and the ticket, on 4,000 random
  captures and 24,000 runs of `set`, of which 7,068 gave commands. They had fields of up to 32 bits,
  signs, saves, choices, odd units, damaged reports, and steps at and past each limit. All agreed,
  as did the 16 given cases.
- Misspelled steps, very long numbers, a byte-order mark, CR line endings, UTF-16, a capture given
  twice, and the program's own output as input.
- A capture that's cut at each byte of its last line, linked, piped or silent for a minute, and one
  that grows, shrinks or is replaced during a run. Output to a full disk.
- 100,000 fields, 100,000 choices, a million saves, a million good or damaged reports, and a line of
  100 MB. Each took under 2 s.

**For the owner to decide**

Each of these was seen and could hurt a user, but is documented or could fairly be wanted.
1. **A label wins over a step, with no warning.** With `down=0, mid=1, up=2` and the vane at `down`,
   `vane=up` sends 2 and skips `mid`. With `up=0, mid=1, low=2` and the vane at `mid`, `vane=up` and
   `vane=down` both send 0. This is the first open question in NOTES.md.
2. **A garbled report of the right size goes into the command.** In examples/air-conditioner.txt,
   change the last report's `b7` to `b6`. `decode` shows `target=21.6°C (off step)`, but `set fan=up`
   prints `01 39 b6 5c ac`, which sends that target, with no warning. A value that isn't a choice is
   sent on in the same way. Rule 1 keeps the bits, but should `set` warn?
3. **A capture that's overwritten in place during a run can mix two models.** `decode` was held up
   by a slow reader, on 200,000 reports of `a=5`, while another model's capture of the same size,
   with `b=5.0`, was written over the file. It went on to print `a=50`, which neither model sent, and
   exited with 0. When a million reports were overwritten without emptying the file first,
   `set a=up` printed `01 33` in place of `01 06`. A file that's found to have shrunk is an error, and
   renaming another over it is safe.
4. **Some lost reports leave no trace,** so `set` builds on an older one. That happens if the capture
   is cut exactly between two lines, or if a comment loses its line ending and takes in the next
   report. Without the air conditioner's last line, `fan=up` prints `01 34 b7 ee ab`, with power off.
5. **A plain number can't step from an off-step value, or from far out of range.** With the timer at
   89min, in steps of 15min, both `up` and `down` are refused. A timer that counts down by the minute
   would usually be off step. This is the second open question in NOTES.md.
6. **A unit can look like part of a number.** With the unit `e3`, `a=2e3` sets 2, and not 2,000.
7. **Many steps through huge lists are slow.** Stepping 10,000 fields of 100,000 choices each took
   40 s, against 0.5 s for typed values. With 250 choices each, it took 0.03 s.

## 2027-01-08, at 99bfb6e
One minor bug found. This review looked where the one above didn't.

**Bug: a valid unit, `ﾟC`, gets the whole descriptor refused**

Its first character is U+FF9F, the half-width mark that Japanese character displays use for a degree
sign.

    descriptor 11 01 21 08 41 1e 74 ef be 9f 43 a1 74 d0 e0
    report 01 16

- Right answer: `decode` prints `report 1: t=22ﾟC`, and `set t=up` prints `01 17`. README.md allows
  any printable unit with no spaces, unless it begins with a digit, a point, a comma or a character
  with no width. This one is one column wide, by both `wcwidth` and Stet's `unicode.char_width`.
  The full-width `゜C` works, as do `°C`, `ºC` and `˚C`.
- What it did: all three commands exit with 2. The message is `line 1: descriptor byte 6: a unit is
  printable UTF-8 with no spaces, and can't look like more of a number`.
- Some other visible letters are refused at the start of a unit too, though they're unlikely there:
  U+FF9E, Thai U+0E33, Lao U+0EB3, and many single Hangul letters, such as U+314F.

**Tried, on the built program**
- `layout`'s whole output and exit code, against a new model of README.md, on 67,364 altered copies
  of the two example descriptors, of which 11,879 were valid. Each byte was changed, dropped or cut
  at, and items were moved, added, dropped or given the long size. All agreed.
- Every character of Unicode 14, at the start and in the middle of a unit. About 50 odd units
  through all three commands and a refusal.
- Misplaced options, `--`, empty and non-UTF-8 arguments, odd file names, settings that are also
  file names, the C locale, and standard streams that are closed or partly read.
- Pseudo-terminals and TCP sockets as input. A hang-up or a reset gives exit 2 and no command. Also
  non-blocking pipes, input a byte at a time, 50,000 warnings to a slow reader, and signals in `set`.
- 30 million piped reports took 29 s to decode and 10 s for `set`, each in under 2 MB. `layout` of
  100,000 fields with 250 choices each took 6 s and 500 MB. `set` on a report of 16 MB, or on all 256
  report numbers, took under 1 s.

**For the owner to decide**

Each of these was seen and could hurt a user, but is documented or could fairly be wanted.
1. **On a serial port set to `min 0`, a pause counts as the end of the capture.** With the air
   conditioner's last report still to come on such a pseudo-terminal, `set fan=up` printed
   `01 34 b7 ee ab`, with power off, and `decode` stopped early. Both exited with 0. `cat` stops
   there too.
2. **One report that the descriptor doesn't declare blocks `set`.** Add `report 09 00` to the air
   conditioner, and `fan=up` is refused until report 1 comes again. NOTES.md says so, but a model
   that sends an undeclared heartbeat after each status would need its captures edited by hand.
3. **`1/min`, a common unit for fan and spin speeds, makes a descriptor malformed,** since it begins
   with a digit. README.md says so, but then none of that model's fields can be read or set.
