# Notes

## Open questions
- **Does rule 12 rule out units such as `e3`, `-5`, `/2`, `·5` or the letter `O`?** They're accepted,
  since there's no fixed list of units. So 2 is shown as `2e3`, `2-5`, `2/2`, `2·5` or `2O`, and
  typing that means 2. A person could still misread it.

## Rules that must always hold
1. Changing a setting leaves every other bit as it was in the latest report.
2. The appliance is told exactly the value that I asked for, and a report shows exactly the value
   that the appliance sent.
3. A value outside the model's range or step is refused, never rounded. Every other value is accepted,
   unless the field has choices.
4. No two fields share a bit, and every field lies inside its report.
5. A shared setting lasts until it's changed or restored. A name is used for one field only, and
   no two fields have the same one.
6. I never get a command that's built on a stale or damaged report, or only some of the commands
   that I asked for.
7. A field with choices is never set to a value that isn't one of them, and each of a setting's
   choices is accepted, by label or by number.
8. Within a field, a label means exactly the number that the descriptor gave it, in all three
   commands. What I set by a label decodes as that label.
9. Nothing later in a descriptor changes the choices of a field that's already declared.
10. A step moves in the direction that I asked for. It never skips a value that the model takes, and
    never wraps round.
11. `set` never gives a command with a setting that the model doesn't take, without warning me.
12. A unit never changes the number that I read or type.

## Other rules
- A report is damaged if its hex is bad, or its number or size doesn't match the descriptor. Since it
  may have been a newer copy of any report, `set` only builds on reports that came after it. `set`
  warns of each damaged report, and still succeeds if it has the ones that it needs.
- A line that's neither `descriptor` nor `report`, or a descriptor after a report, stops the run.
  `layout` reads no further than the first report.
- A line ends with LF or CR LF. Any other line break in a comment, such as a lone CR or U+2028, stops
  the run, since it could hide a report. CRs and form feeds count as spaces outside a comment, and
  at its end.
- On a live connection, `layout` waits for the first report, and `set` for the end of its input. Of a
  file that's still growing, they read what was there when it was opened.
- `decode` shows a value that's out of range, off step or not a choice as it was sent, with a remark,
  and that isn't an error. A command keeps such a value unless its field is named.
- Choices only have to fit the range and step when a field is declared, so a list that no field takes
  may have any numbers.
- `set` refuses a status as a status, without listing its choices.
- If a reported value is beyond the last one that the model takes, a step further out is refused as
  "already past" its highest or lowest.
- A setting that already has the wanted value still gets a command. Naming one twice is an error.
- Commands come in the order that the descriptor first puts something in their reports.
- A maximum that isn't on a step is allowed in a descriptor, but can't be set.
- A name has to be followed by its field before any other name, padding or the end. Saving and
  restoring don't affect it. A save needs no restore.
- Names and units are case-sensitive, and units are never converted.
- In a unit, a character that shows as a gap counts as a space, and one such as `²`, `½` or `❶`
  counts as a digit. So `m²` is a unit, but `⁰C`, with a raised zero for the degree sign, isn't.
- A character that's drawn as a point or a comma counts as one, such as the low quote `‚` or the
  Hangul letter `ㆍ`.
