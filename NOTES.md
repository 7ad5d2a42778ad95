# Notes

## Open questions
- **What are the real bytes?** SPEC.md gives no item codes, bit order or framing, so this program
  defines its own, which README.md describes. They have never been tried on a real appliance. If the
  maker has a format already, the program has to be changed to match it.
- **Is a command the same shape as a report?** SPEC.md says that a change keeps every other bit of
  the latest report, so a command is taken to be that report with the settings changed. There is no
  checksum or sequence number to update.

## Rules that must always hold
1. Changing a setting leaves every other bit as it was in the latest report.
2. The appliance is told exactly the value that I asked for, and a report shows exactly the value
   that the appliance sent.
3. A value outside the model's range or step is refused, never rounded. Every other value is accepted.
4. No two fields share a bit, and every field lies inside its report.
5. A shared setting lasts until it's changed or restored. A name is used for one field only.
6. I never get a command that's built on a stale or damaged report, or only some of the commands
   that I asked for.
