# Notes

## Open questions
- **Which specimens are "a name's specimens"?** For now, all that were ever determined as that name or as a synonym whose chain passes through it. Those that have since been determined as something else are dimmed.
- **May a user close a synonym loop?** The spec has loops reported, so the link is saved and the loop is reported at once.
- **May a determination be dated in the future?** It would outrank every later correction until that day. The spec sets no limit, so it's accepted, but only after a warning and a second Enter.
- **Are dates ever partial,** as on old slips that give only a year? For now a date has to be a whole one.

## Rules that must always hold
1. The name shown as current is the end of the synonym chain, or a reported loop that lists the names in it.
2. Looking up a name never hangs, however the synonyms are linked.
3. Each annotation and each duplicate belongs to exactly one specimen.
4. A specimen's latest determination is the one with the latest date, and ties go to the one entered last.
5. A name can't be deleted while any annotation or synonym link points at it.
6. Nothing that was shown as saved is lost, even if the power fails or someone else has the same file open.
