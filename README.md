# appliance

An appliance describes its own controls when it connects. This command reads that descriptor, works
out the bit layout of each report, decodes the status reports that follow, and gives the exact bytes
that change a setting on that model.

Build it with `stet build`, which writes tmp/main. The examples call that file `appliance`.

    $ appliance layout examples/air-conditioner.txt
    report 1: 4 bytes
      bit 0       power   setting  0 to 1
      bits 1-3    fan     setting  1 to 5
      bits 6-14   target  setting  16.0°C to 30.0°C in steps of 0.5°C
      bits 15-25  room    status   -40.0°C to 60.0°C in steps of 0.1°C
      bit 26      swing   setting  0 to 1
    report 2: 2 bytes
      bits 0-9  timer  setting  0min to 720min in steps of 15min

    $ appliance decode examples/air-conditioner.txt
    report 1: power=0 fan=1 target=22.0°C room=-3.5°C swing=0
    report 2: timer=90min
    report 1: power=1 fan=3 target=22.0°C room=18.5°C swing=1

    $ appliance set examples/air-conditioner.txt target=21.5 timer=720min
    01 f7 b5 5c ac
    02 d0 02

    $ appliance set examples/air-conditioner.txt target=21.3
    appliance: target can't be "21.3": this model takes 16.0°C to 30.0°C in steps of 0.5°C

Give `-` as the capture to read standard input. `decode` prints each report as it arrives. `set`
prints one command for each report that has a named setting.

A command keeps the reported value of each field that you didn't name. If that's a setting, and its
value is out of range, off step or not a choice, `set` first warns of it on standard error, and still
exits with 0. If the warning can't be written, there's no command.

    appliance: warning: a command keeps target=21.6°C (off step)

A number is an optional `+` or `-`, and then digits with at most one point, so `21`, `+21`, `21.` and
`021.00` are all the same. It has no exponent. Its unit may be left out, but any other unit is refused.

| Exit code | Meaning |
|-|-|
| 0 | Done |
| 1 | `set` refused, and printed no command, or `decode` met a damaged report and went on |
| 2 | The command line, the capture or its descriptor is malformed, or the file changed or can't be read |
| 101 | The output, or a warning about a command, couldn't be written |
| 141 | The pipe that it was writing to was closed, as by `head` |

## Captures
A capture is the text of one connection: `descriptor` lines, whose bytes are joined, and then a
`report` line for each report. The bytes are in hex, and `#` begins a comment.
[examples/air-conditioner.txt](examples/air-conditioner.txt) explains each of its items.
The byte format is the maker's.

A report is its number and then a payload. A command has the same form. Fields are packed into the
payload in the order they're declared, from the lowest bit of its first byte, and the payload is
rounded up to whole bytes.

Neither a report nor a command has a checksum or a sequence number. So a garbled report of the right
size can't be detected: `decode` shows its wrong values, and `set` copies its wrong bits.
Nor can `set` notice a report that's lost without trace, as when a serial port's timeout ends the
input early. It then builds on an older one.

Once `decode` or `set` has read the reports of a named, ordinary file, to its end or to a fault that
stops the run, it checks that the file still begins with the descriptor that it used. If not, it says
that the capture changed and exits with 2. `set` then prints no command. What `decode` has printed
stays, and may be wrong. An overwrite that leaves the same descriptor may go unnoticed. It's safe to
append to the file, or to rename another over it. Pipes, devices and standard input aren't checked.

## Descriptors
The high four bits of an item's first byte are its tag, and the low four are the size of the data
that follows. A size of 15 means that the next byte has the real size. A number is little-endian, in
up to five bytes. Only a minimum, a maximum or a choice is signed, so a maximum of 255 is `42 ff 00`.

| Tag | Item | Data | At first |
|-|-|-|-|
| 1 | report | the number of the report that fields go in, 0 to 255 | unset |
| 2 | width | 1 to 32 bits | unset |
| 3 | minimum | a number | 0 |
| 4 | maximum | a number | unset |
| 5 | step | 1 or more, counted from the minimum | 1 |
| 6 | decimals | 0 to 9. With 1, a value, bound or step of 215 means 21.5 | 0 |
| 7 | unit | printable UTF-8 with no spaces, not beginning with a character that has no width, or that looks like a digit, point or comma. But see below for `1/` | empty |
| 8 | save | none. Puts the shared settings on a stack | |
| 9 | restore | none. Takes the latest saved settings off it | |
| a | name | for the next field only: an ASCII letter, then letters, digits, `_` or `-` | |
| b | padding | how many bits of the report to skip, up to 65,535 | |
| c | status | none. Declares a field that can only be read | |
| d | setting | none. Declares a field that can be changed too | |
| e | end | none. It has to be the last item | |
| f | choice | one byte for the size of a number (0 to 5), that number, and a label that's spelled like a name. Adds it to the list of choices. With no data, it empties the list | empty |

Items 1 to 7 and the list of choices are the shared settings. Each field needs a name that no other
has, and a range that fits its width. It's stored in two's complement if its minimum is negative, and
is otherwise unsigned.

A unit that begins with `1/` is taken without its `1`, in all three commands. So with `1/min`, 1200 is
shown as `1200/min`, and typed as that or `1200`. Typing `12001/min` means 12001.

There's no fixed list of units, so ones such as `e3`, `-5`, `/2`, `·5` and the letter `O` are
accepted. The program shows and takes the right number, but a person may misread it: with the unit
`e3`, the value 2 is shown as `2e3`, and typing that means 2. The list of characters that look like
a digit, point or comma is made by hand, and isn't complete.

## Choices
A choice names a value, so `f4 01 01 6f 6e` says that 1 is `on`. A field takes the list of choices as
it stands when the field is declared. If the list is empty, the field is a plain number. A descriptor
is malformed if a choice repeats a number or a label that's in the list, or if a field is declared
while a choice is outside its range or off its step. A list that no field takes needn't fit either.

    $ appliance layout examples/heat-pump.txt
    report 1: 1 byte
      bit 0     power  setting  one of off=0, on=1
      bits 1-3  mode   setting  one of auto=0, cool=1, heat=4
      bits 4-6  fan    setting  0 to 5
    report 2: 1 byte
      bit 0     eco   setting  one of off=0, on=1
      bits 1-2  pump  status   one of off=0, on=1, fault=3

    $ appliance decode examples/heat-pump.txt
    report 1: power=off mode=2 (not a choice) fan=1
    report 2: eco=on pump=fault
    report 1: power=on mode=heat fan=3

    $ appliance set examples/heat-pump.txt mode=cool eco=0
    01 b3
    02 06

    $ appliance set examples/heat-pump.txt mode=2
    appliance: mode can't be "2": this model takes one of auto=0, cool=1, heat=4

`decode` shows a value with no label as a number, with one remark: `(out of range)`, else
`(off step)`, else `(not a choice)`. A remark isn't an error. `set` takes a choice's number, or its
label in the same case and with no unit, and refuses any other value.

## Steps
In place of a value, `set` takes `up` or `down`, in lower case and with nothing after it. A step starts
from the field's value in the latest report. A plain number moves by its step, and a field with
choices goes to the one with the next higher or lower number. The command is the same as if you had
typed the new value, and steps may be mixed with ordinary values.

    $ appliance set examples/air-conditioner.txt target=up    # from 22.0°C to 22.5°C
    01 77 b8 5c ac

    $ appliance set examples/heat-pump.txt mode=down eco=off  # from heat to cool
    01 b3
    02 06

    $ appliance set examples/heat-pump.txt mode=up
    appliance: mode is already at its highest

If a field has a choice that's labeled `up` or `down`, neither word is a step. One that's a label sets
its choice, and one that isn't is refused like any unknown label.

A plain number is never rounded. So if the report's value is off step, or more than a step out of
range, a step is refused, and you have to type the value that you want.

## What's proved, and what's only tested
The rules below are proved for every input, unless the run crashes. The proofs cover the work from the
capture's lines and your NAME=VALUE arguments to the text that's ready to print. They take the lines
as they're read, and noticing that the file was overwritten during a run is only tested.

The program's own code is proved to crash only if a report has over 2^56 bits, the count of lines
overflows, or it can't find the line to blame for a malformed descriptor. That leaves out the
libraries, and running out of memory or stack.

**Values**
- A number that you type is read as exactly the decimal number that it spells, and is never rounded.
  A number that's shown spells exactly its value. With the field's unit after it, a number is read
  just as it is alone.
- A field's value is the number that its bits spell, signed or not.

**Choices**
- If you name a field that has choices, it's only ever set to one of them. If you don't name it, the
  command keeps its reported value, even one that isn't a choice.
- Each of a setting's choices is accepted, by its label or by any way of typing its number.
- Within a field, a label means just the number that its item gave it, to both `set` and `decode`.
  What's set by a label decodes as that label.
- The list that's made for `layout` and for refusals has each label with its own number, lowest
  first. Joining and printing it are only tested.

**Steps**
- A step starts from the field's value in the latest report, and goes one step or one choice in the
  direction that was asked. It never skips a value that the model takes, and never wraps round.
- If a setting has a value that the model takes, a step up is refused only at the highest such value,
  and a step down only at the lowest.
- Only `up` and `down` are steps, and only on a field that has neither as a label. From the same
  report, the two words never lead to the same value.

**`set`**
- A command differs from the latest report only inside the fields that were named, and each of those
  reads back as the value that was typed or stepped to. There's one command for each report that has
  a named field, and none for any other report.
- The latest report is the last one with that number in the capture, which is read to its end. If a
  damaged report follows it, it isn't used. If a line is of no known kind, or a comment goes on past
  a line break such as a lone CR, there's no command.
- Once the capture has been read, settings are refused exactly when a name is unknown or is a status,
  a value can't be read or is out of range, off step or not a choice, a step leads to no value that
  the model takes, or there's no latest report to build on.
- Standard output is exactly those commands, in hex and in the descriptor's order. After a refusal,
  it's empty.
- Before any command is printed, a warning has been written for each setting in the commands whose
  value the model doesn't take. It shows the field as `decode` does.

**`decode`**
- Each line has the values in the report that was just read, with the right labels and remarks.
- Unless it stops at a malformed capture or a failed read, every good report gets one line, in order.

**Descriptors**
- An item that's accepted means what the table above says, and each is applied once, in order.
  The shared settings begin as in its "At first" column. The layouts come from those items alone,
  and nothing may follow the end item.
- A shared setting lasts until its own item or a restore changes it, and a restore brings back what
  was saved. A choice adds just itself to the list, and `f0` empties it.
- A field has the current settings and the waiting name, which it uses up. It goes at the end of the
  current report, as padding does. No item changes an earlier field, its choices or another report.
- No two fields share a name or a bit, and every field lies inside its report.
- A descriptor is refused if an item lacks a name, a shared setting or a save that it needs, leaves a
  name without a field, or repeats a number or a label in the list of choices.
- It's also refused if a field has a name that's taken, a range that's empty or too wide for its
  bits, or a choice that's out of range or off step.

These are only tested:
- parsing the command line, choosing the command, opening the capture and splitting it into lines
- that a valid capture or descriptor is never refused as malformed, and which names, labels and
  units are valid
- that the list of line breaks that a comment may not have is complete
- that `set` warns of no other value
- what `layout` prints, the other messages and the exit codes

The tests compare `decode`, `set` and the choices in `layout` with a plain model that shares no code
with them. It generates descriptors with decimals, units, choices and status fields, reports that are
repeated or damaged, steps, and several settings at once. They also run 100,000 fields, 100,000 choices
and a million reports through the built program. Others overwrite, add to or replace a capture just
before each file operation of a run.
