# appliance

Each model of an appliance has different controls, so it sends a *descriptor* of them when it
connects. It then sends *reports*, which hold the present value of each *field*. A field is either a
*setting*, which can be changed, or a *status*, which can only be read.

This program is for the engineers who work with such appliances. It works out from the descriptor
where each field lies, decodes the reports, and prints the exact bytes of the *command* that changes
a setting on that model. It doesn't talk to the appliance itself.

## Getting started
The program reads a *capture*, which is a text file of what an appliance sent during one connection.
A capture has `descriptor` lines, whose bytes are joined, and then a `report` line for each report.
The bytes are in hex, and `#` begins a comment. This is a small one:

    descriptor 11 01 21 04 41 09  # Report 1 has fields of 4 bits that go up to 9.
    descriptor a1 61 d0 e0        # Its one field is the setting "a".
    report 01 03                  # The value of "a" is 3.

The examples below use [examples/air-conditioner.txt](examples/air-conditioner.txt), whose comments
explain its descriptor. Run them from the top of the project after `stet build`, which writes the
program to tmp/main.

`decode` prints the values in each report.

    $ tmp/main decode examples/air-conditioner.txt
    report 1: power=0 fan=1 target=22.0°C room=-3.5°C swing=0
    report 2: timer=90min
    report 1: power=1 fan=3 target=22.0°C room=18.5°C swing=1

`layout` prints where each field lies, and the values that it may have.

    $ tmp/main layout examples/air-conditioner.txt
    report 1: 4 bytes
      bit 0       power   setting  0 to 1
      bits 1-3    fan     setting  1 to 5
      bits 6-14   target  setting  16.0°C to 30.0°C in steps of 0.5°C
      bits 15-25  room    status   -40.0°C to 60.0°C in steps of 0.1°C
      bit 26      swing   setting  0 to 1
    report 2: 2 bytes
      bits 0-9  timer  setting  0min to 720min in steps of 15min

`set` prints one command for each report that has a setting that you name. The command is the latest
copy of that report, with just those settings changed. If the model doesn't take one of your values,
`set` refuses and prints no command at all.

    $ tmp/main set examples/air-conditioner.txt target=21.5 timer=720min
    01 f7 b5 5c ac
    02 d0 02

    $ tmp/main set examples/air-conditioner.txt target=21.3
    appliance: target can't be "21.3": this model takes 16.0°C to 30.0°C in steps of 0.5°C

Give `-` as the capture to read standard input. `decode` prints each report as it arrives.

## Values and warnings
A number is an optional `+` or `-`, and then digits with at most one point, so `21`, `+21`, `21.` and
`021.00` are all the same. It has no exponent. Its unit may be left out, but any other unit is
refused, since units are never converted. In place of a number, `set` also takes the label of a
[choice](#choices), or a [step](#steps).

If a report has a value that the model doesn't take, `decode` shows it as it was sent, with the first
of these remarks that applies: `(out of range)`, `(off step)` or `(not a choice)`. That isn't an error.

A command keeps the reported value of each field that you didn't name. If that's a setting, and the
model doesn't take its value, `set` first warns of it on standard error, and still exits with 0. If
the warning can't be written, there's no command.

    appliance: warning: a command keeps target=21.6°C (off step)

## Choices
A field may have *choices*, each of which gives a value a label. Such a field takes only those values.

    $ tmp/main layout examples/heat-pump.txt
    report 1: 1 byte
      bit 0     power  setting  one of off=0, on=1
      bits 1-3  mode   setting  one of auto=0, cool=1, heat=4
      bits 4-6  fan    setting  0 to 5
    report 2: 1 byte
      bit 0     eco   setting  one of off=0, on=1
      bits 1-2  pump  status   one of off=0, on=1, fault=3

    $ tmp/main decode examples/heat-pump.txt
    report 1: power=off mode=2 (not a choice) fan=1
    report 2: eco=on pump=fault
    report 1: power=on mode=heat fan=3

    $ tmp/main set examples/heat-pump.txt mode=cool eco=0
    01 b3
    02 06

    $ tmp/main set examples/heat-pump.txt mode=2
    appliance: mode can't be "2": this model takes one of auto=0, cool=1, heat=4

`set` takes a choice's number, or its label in the same case and with no unit, and refuses any other
value.

## Steps
In place of a value, `set` takes `up` or `down`, in lower case and with nothing after it. A step starts
from the field's value in the latest report. A plain number moves by its step, and a field with
choices goes to the one with the next higher or lower number. The command is the same as if you had
typed the new value, and steps may be mixed with ordinary values.

    $ tmp/main set examples/air-conditioner.txt target=up    # from 22.0°C to 22.5°C
    01 77 b8 5c ac

    $ tmp/main set examples/heat-pump.txt mode=down eco=off  # from heat to cool
    01 b3
    02 06

    $ tmp/main set examples/heat-pump.txt mode=up
    appliance: mode is already at its highest

If a field has a choice that's labeled `up` or `down`, neither word is a step. One that's a label sets
its choice, and one that isn't is refused like any unknown label.

A plain number is never rounded. So if the report's value is off step, or more than a step out of
range, a step is refused, and you have to type the value that you want.

A step looks through all of its field's choices, so thousands of steps through huge lists are slow.

## Exit codes
| Exit code | Meaning |
|-|-|
| 0 | The job was done. |
| 1 | `set` refused, and printed no command, or `decode` met a damaged report and went on. |
| 2 | The command line, the capture or its descriptor is malformed, or the file changed or can't be read. |
| 101 | The output, or a warning about a command, couldn't be written. |
| 141 | The pipe that it was writing to was closed, as by `head`. |

## Reports and commands
The byte format is the maker's. A report is its number and then a payload, and a command has the same
form. Fields are packed into the payload in the order they're declared, from the lowest bit of its
first byte, and the payload is rounded up to whole bytes.

A report is *damaged* if its hex is bad, or its number or size doesn't match the descriptor. Both
`decode` and `set` name its line on standard error, and go on. Since it may have been a newer copy of
any report, `set` only builds on reports that came after it, and refuses if one that it needs didn't.

Neither a report nor a command has a checksum or a sequence number. So a garbled report of the right
size can't be detected: `decode` shows its wrong values, and `set` copies its wrong bits.
Nor can `set` notice a report that's lost without trace, as when a serial port's timeout ends the
input early. It then builds on an older one.

## A capture that changes during a run
Once `decode` or `set` has read the reports of a named, ordinary file, to its end or to a fault that
stops the run, it checks that the file still begins with the descriptor that it used. If not, it says
that the capture changed and exits with 2. `set` then prints no command. What `decode` has printed
stays, and may be wrong. An overwrite that leaves the same descriptor may go unnoticed. It's safe to
append to the file, or to rename another over it. Pipes, devices and standard input aren't checked.

## Descriptors
A descriptor is a sequence of *items*. The high four bits of an item's first byte are its tag, and the
low four are the size of the data that follows. A size of 15 means that the next byte has the real
size. A number is little-endian, in up to five bytes. Only a minimum, a maximum or a choice is signed,
so a maximum of 255 is `42 ff 00`.

| Tag | Item | Data | At first |
|-|-|-|-|
| 1 | report | the number of the report that fields go in, 0 to 255 | unset |
| 2 | width | 1 to 32 bits | unset |
| 3 | minimum | a number | 0 |
| 4 | maximum | a number | unset |
| 5 | step | 1 or more, counted from the minimum | 1 |
| 6 | decimals | 0 to 9. With 1, a value, bound or step of 215 means 21.5 | 0 |
| 7 | unit | printable UTF-8 with no spaces, not beginning with a character that has no width, or that looks like a digit, point or comma. But see below for `1/` | empty |
| 8 | save | none. Puts the shared settings on a stack | |
| 9 | restore | none. Takes the latest saved settings off it | |
| a | name | for the next field only: an ASCII letter, then letters, digits, `_` or `-` | |
| b | padding | how many bits of the report to skip, up to 65,535 | |
| c | status | none. Declares a field that can only be read | |
| d | setting | none. Declares a field that can be changed too | |
| e | end | none. It has to be the last item | |
| f | choice | one byte for the size of a number (0 to 5), that number, and a label that's spelled like a name. Adds it to the list of choices. With no data, it empties the list | empty |

Items 1 to 7 and the list of choices are the shared settings. Each field needs a name that no other
has, and a range that fits its width. It's stored in two's complement if its minimum is negative, and
is otherwise unsigned.

A unit that begins with `1/` is taken without its `1`, by `layout`, `decode` and `set`. So with
`1/min`, 1200 is shown as `1200/min`, and typed as that or `1200`. Typing `12001/min` means 12001.

There's no fixed list of units, so ones such as `e3`, `-5`, `/2`, `·5` and the letter `O` are
accepted. The program shows and takes the right number, but a person may misread it: with the unit
`e3`, the value 2 is shown as `2e3`, and typing that means 2. The list of characters that look like
a digit, point or comma is made by hand, and isn't complete.

The choice item `f4 01 01 6f 6e` says that 1 is `on`. A field takes the list of choices as it stands
when the field is declared. If the list is empty, the field is a plain number. A descriptor is
malformed if a choice repeats a number or a label that's in the list, or if a field is declared while
a choice is outside its range or off its step. A list that no field takes needn't fit either.

## What's proved
The rules below are proved for every input, unless the run crashes. The proofs cover the work from the
capture's lines, as they were read, and your NAME=VALUE arguments to the text that's ready to print.
`stet prove --thorough` checks them.

The program's own code is proved to crash only if a report has over 2^56 bits, the count of lines
overflows, or it can't find the line to blame for a malformed descriptor. That leaves out the
libraries, and running out of memory or stack.

**Values**
- A number that you type is read as exactly the decimal number that it spells, and is never rounded.
  A number that's shown spells exactly its value. With the field's unit after it, a number is read
  just as it is alone.
- A field's value is the number that its bits spell, signed or not.

**Choices**
- If you name a field that has choices, it's only ever set to one of them. If you don't name it, the
  command keeps its reported value, even one that isn't a choice.
- Each of a setting's choices is accepted, by its label or by any way of typing its number.
- Within a field, a label means just the number that its item gave it, to both `set` and `decode`.
  What's set by a label decodes as that label.
- The list that's made for `layout` and for refusals has each label with its own number, lowest
  first.

**Steps**
- A step starts from the field's value in the latest report, and goes one step or one choice in the
  direction that was asked. It never skips a value that the model takes, and never wraps round.
- If a setting has a value that the model takes, a step up is refused only at the highest such value,
  and a step down only at the lowest.
- Only `up` and `down` are steps, and only on a field that has neither as a label. From the same
  report, the two words never lead to the same value.

**`set`**
- A command differs from the latest report only inside the fields that were named, and each of those
  reads back as the value that was typed or stepped to. There's one command for each report that has
  a named field, and none for any other report.
- The latest report is the last one with that number in the capture, which is read to its end. If a
  damaged report follows it, it isn't used. If a line is of no known kind, or a comment goes on past
  a line break such as a lone CR, there's no command.
- Once the capture has been read, settings are refused exactly when a name is unknown or is a status,
  a value can't be read or is out of range, off step or not a choice, a step leads to no value that
  the model takes, or there's no latest report to build on.
- Standard output is exactly those commands, in hex and in the descriptor's order. After a refusal,
  it's empty.
- Before any command is printed, a warning has been written for each setting in the commands whose
  value the model doesn't take. It shows the field as `decode` does.

**`decode`**
- Each line has the values in the report that was just read, with the right labels and remarks.
- Unless it stops at a malformed capture or a failed read, every good report gets one line, in order.

**Descriptors**
- An item that's accepted means what the table above says, and each is applied once, in order.
  The shared settings begin as in its "At first" column. The layouts come from those items alone,
  and nothing may follow the end item.
- A shared setting lasts until its own item or a restore changes it, and a restore brings back what
  was saved. A choice adds just itself to the list, and `f0` empties it.
- A field has the current settings and the waiting name, which it uses up. It goes at the end of the
  current report, as padding does. No item changes an earlier field, its choices or another report.
- No two fields share a name or a bit, and every field lies inside its report.
- A descriptor is refused if an item lacks a name, a shared setting or a save that it needs, leaves a
  name without a field, or repeats a number or a label in the list of choices.
- It's also refused if a field has a name that's taken, a range that's empty or too wide for its
  bits, or a choice that's out of range or off step.

## What's only tested
No proof covers these parts. `stet test --thorough --scripts` runs their tests.
- The program parses its command line, chooses `layout`, `decode` or `set`, opens the capture and
  splits it into lines.
- It notices that the capture's file was overwritten during a run.
- It never refuses a valid capture or descriptor as malformed, and it tells valid names, labels and
  units from invalid ones.
- It knows every line break that could hide a report in a comment.
- `set` warns of no value other than those above.
- What `layout` prints is right, and so is the way that a list of choices is joined and printed.
- The other messages and the exit codes are right.

The tests compare `decode`, `set` and the choices in `layout` with a plain model that shares no code
with them. It generates descriptors with decimals, units, choices and status fields, reports that are
repeated or damaged, steps, and several settings at once. Other tests overwrite, add to or replace a
capture just before each file operation of a run. A script runs 100,000 fields, 100,000 choices and a
million reports through the built program.
