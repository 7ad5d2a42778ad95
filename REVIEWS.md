# Reviews

## 2027-01-08, at 86169fc
No bug found.

**Tried, on the built program**
- All three commands against a new model written from README.md and the ticket, on 4,000 random
  captures and 24,000 runs of `set`, of which 7,068 gave commands. They had fields of up to 32 bits,
  signs, saves, choices, odd units, damaged reports, and steps at and past each limit. All agreed,
  as did the 16 given cases.
- Misspelled steps, very long numbers, a byte-order mark, CR line endings, UTF-16, a capture given
  twice, and the program's own output as input.
- A capture that's cut at each byte of its last line, linked, piped or silent for a minute, and one
  that grows, shrinks or is replaced during a run. Output to a full disk.
- 100,000 fields, 100,000 choices, a million saves, a million good or damaged reports, and a line of
  100 MB. Each took under 2 s.

**For the owner to decide**

Each of these was seen and could hurt a user, but is documented or could fairly be wanted.
1. **A label wins over a step, with no warning.** With `down=0, mid=1, up=2` and the vane at `down`,
   `vane=up` sends 2 and skips `mid`. With `up=0, mid=1, low=2` and the vane at `mid`, `vane=up` and
   `vane=down` both send 0. This is the first open question in NOTES.md.
2. **A garbled report of the right size goes into the command.** In examples/air-conditioner.txt,
   change the last report's `b7` to `b6`. `decode` shows `target=21.6°C (off step)`, but `set fan=up`
   prints `01 39 b6 5c ac`, which sends that target, with no warning. A value that isn't a choice is
   sent on in the same way. Rule 1 keeps the bits, but should `set` warn?
3. **A capture that's overwritten in place during a run can mix two models.** `decode` was held up
   by a slow reader, on 200,000 reports of `a=5`, while another model's capture of the same size,
   with `b=5.0`, was written over the file. It went on to print `a=50`, which neither model sent, and
   exited with 0. When a million reports were overwritten without emptying the file first,
   `set a=up` printed `01 33` in place of `01 06`. A file that's found to have shrunk is an error, and
   renaming another over it is safe.
4. **Some lost reports leave no trace,** so `set` builds on an older one. That happens if the capture
   is cut exactly between two lines, or if a comment loses its line ending and takes in the next
   report. Without the air conditioner's last line, `fan=up` prints `01 34 b7 ee ab`, with power off.
5. **A plain number can't step from an off-step value, or from far out of range.** With the timer at
   89min, in steps of 15min, both `up` and `down` are refused. A timer that counts down by the minute
   would usually be off step. This is the second open question in NOTES.md.
6. **A unit can look like part of a number.** With the unit `e3`, `a=2e3` sets 2, and not 2,000.
7. **Many steps through huge lists are slow.** Stepping 10,000 fields of 100,000 choices each took
   40 s, against 0.5 s for typed values. With 250 choices each, it took 0.03 s.
