# Notes

## Rules that must always hold
1. Changing a setting leaves every other bit as it was in the latest report.
2. The appliance is told exactly the value that I asked for, and a report shows exactly the value
   that the appliance sent. A unit never changes the number that is shown or that I type.
3. A setting accepts exactly the values that the model takes. Those are its choices, by label or by
   number, or every value in its range and on its step if it has no choices. Any other value is
   refused, never rounded.
4. No two fields share a bit, and every field lies inside its report.
5. A shared setting lasts until it's changed or restored, and nothing later in a descriptor changes
   a field that's already declared, or its choices.
6. A name is used for one field only, and no two fields have the same one.
7. I never get a command that's built on a stale or damaged report, or only some of the commands
   that I asked for.
8. Within a field, a label means exactly the number that the descriptor gave it, in `layout`,
   `decode` and `set`. What I set by a label decodes as that label.
9. A step moves in the direction that I asked for. It never skips a value that the model takes, and
   never wraps round.
10. `set` never gives a command with a setting that the model doesn't take, without warning me.

## Other rules
- A line that's neither `descriptor` nor `report`, or a descriptor after a report, stops the run.
- A line ends with LF or CR LF. Any other line break in a comment, such as a lone CR or U+2028, stops
  the run, since it could hide a report. CRs and form feeds count as spaces outside a comment, and
  at its end.
- `layout` reads as far as the first report, and `set` reads to the end of its input, so on a live
  connection they wait for those. Of a file that's still growing, they read what was there when it
  was opened.
- If a reported value is beyond the last one that the model takes, a step further out is refused as
  "already past" its highest or lowest.
- A setting that already has the wanted value still gets a command. Naming one twice is an error.
- Commands come in the order that the descriptor first puts something in their reports.
- A maximum that isn't on a step is allowed in a descriptor, but can't be set.
- A name has to be followed by its field before any other name, padding or the end. Saving and
  restoring don't affect it. A save needs no restore.
- Names and units are case-sensitive.
- In a unit, a character counts as what it looks like. One that shows as a gap is a space, `²`, `½`
  and `❶` are digits, and the low quote `‚` and the Hangul letter `ㆍ` are a comma and a point. So
  `m²` is a unit, but `⁰C`, with a raised zero for the degree sign, isn't.
