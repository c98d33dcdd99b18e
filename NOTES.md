# Notes

## Open question
- Should Alt-B, Alt-D, Alt-F and Alt-Backspace also hold up saves until Ctrl-G? Each has the same bytes as Esc and one more key. Nobody presses two keys at one instant, but a connection that stalled could deliver just that pair together, and the Esc would then be lost, which rule 13 forbids. For now they're taken at face value when they arrive alone, as are the arrows, Home and the like, since otherwise ordinary editing would keep stopping saves.

## Rules that must always hold
1. The name shown as current is the end of the synonym chain, or a reported loop that lists the names in it.
2. Looking up a name never hangs, however the synonyms are linked.
3. Each annotation and each duplicate belongs to exactly one specimen. A sheet with a barcode is recorded once, however it got into the collection.
4. A specimen's latest determination is the one with the latest date, and ties go to the one entered last. A year or a month counts from its first day, so 1984-03-15 is later than 1984, and 1984 ties with 1984-01-01.
5. A name can't be deleted while any annotation or synonym link points at it.
6. Nothing that was shown as saved is lost, even if the power fails or someone else has the same file open.
7. A list of specimens that has just opened shows what was saved before it opened, or warns that it may be out of date.
8. A user's change never replaces or drops a synonym link that they haven't been shown.
9. Two names, specimens or barcoded sheets never differ by invisible characters alone.
10. The program never alters or removes an entry without saving, together with that change, a lasting note of what it said. An entry is a specimen's collector and locality, a determination or a duplicate.
11. A correction or withdrawal changes only the entry that the user chose, and never overwrites a change that they haven't been shown.
12. The program never adds a month or a day to a date, or drops one, on the screen or in the file.
13. What a user's keys do never depends on whether the program was busy when they were pressed. A run of keys that can't be told from another doesn't change the collection.
14. On a terminal of 80 by 24 or more, all of a name of up to 200 characters can be read before a determination or a link is saved with it.

## Other rules
- Names that differ only in case or spacing are the same name, and likewise specimens' barcodes. Accents count. Both are unique.
- Invisible characters are those that Unicode calls default ignorable. They never count when names, barcodes or institutions are compared, searched or put in order, but text is saved with them. Text that has only those and spaces is blank.
- In all text, even in the file, each run of spaces or line breaks becomes one space, and those at either end are dropped.
- Two duplicates are the same sheet when both have a barcode, and their institutions and their barcodes are the same, ignoring case, extra spaces and invisible characters. So two institutions may use one barcode, and it may equal one of our own.
- A duplicate is refused only if its institution is blank, or its sheet is already recorded, even by another user a moment ago. The message then gives the sheet as it's recorded and the specimen that has it, and the form stays open.
- A specimen may have no determination. It's then shown as undetermined, and only in the list of all specimens.
- A name lists all the specimens that were ever determined as that name, or as a synonym whose chain passes through it. Those that have since been determined as something else are dimmed.
- Specimens are listed by barcode, compared as text.
- A determination keeps the name that its determiner wrote, even after that's sunk.
- A determination is dated today, in full and in the local time zone, unless the user changes that. Its determiner starts as the last one that was entered.
- A determination's date is a real one, written as YYYY, YYYY-MM or YYYY-MM-DD. Spaces at either end are dropped from what's typed. Anything else is refused, and the form stays open, with "The date has to be a real one, written as YYYY, YYYY-MM or YYYY-MM-DD."
- A date in the future is accepted only after a warning and a second Enter. A year or a month is in the future only if it hasn't begun.
- Finding a barcode compares all of it with ours and the duplicates', as barcodes are always compared. Enter in a blank field does nothing. If nothing matches, the field stays open and is emptied. "No sheet has the barcode X." then stays until something that isn't blank is typed, or Esc is pressed.
- Any other message lasts until the next key. A line feed, which a scanner may send after Enter, doesn't count as one.
- If several specimens match, each is offered once, with all its sheets that matched. The one whose own barcode it is comes first, and the rest are in their usual order.
- Ctrl-B finds a barcode even in the first screen's search. In a dialog's field, it moves the cursor back.
- A specimen's entries are listed as its collector and locality, its determinations in the order of entry, and its duplicates.
- Only a correction or a withdrawal alters or removes an entry. A specimen, its own barcode and its notes can't be changed or removed on the screen, and its collector and locality can't be withdrawn.
- "Corrected by" can't be blank. It starts as the last one that was entered since the program started, even in a form that was refused. The reason is optional, and starts blank.
- Corrected values get the same checks and warnings as new ones, but a duplicate never clashes with itself. A refused form stays open.
- If every value would stay exactly the same, once spaces are tidied, nothing is saved: "Nothing was changed." A difference of case or of invisible characters is a change, and so is adding or dropping a date's month or day.
- A corrected entry keeps its place in the order of entry, and a withdrawal leaves the others in theirs.
- What was withdrawn or replaced no longer counts for the current name, a name's list of specimens, deleting a name, finding a barcode, or a sheet being recorded once.
- After a correction or withdrawal, the specimen stays selected, or the screen says that it has left the list.
- A correction or withdrawal is refused if anything recorded for that specimen, even a note, has changed since its entries were shown. The form then gives way to the entries as they now are. Changes to other specimens or to synonym links don't matter.
- Each correction or withdrawal adds one note, dated today in the local time zone. That date is always a whole one, even in the file. The history shows the last one made first, whatever their dates.
- A note only quotes. Apart from a date's form, what it quotes isn't checked or linked to anything, so it never keeps a name from being deleted, and reads the same afterwards.
- A name is a synonym of at most one other, so sinking it again replaces its link.
- The dialog for sinking, unsinking or deleting a synonym names the link that would be replaced or dropped.
- Sinking, unsinking or deleting a name is refused if someone else has changed its link since this user's screen last read the file. The screen then shows the new link, and the user may try again.
- A link that closes a synonym loop is saved, and the loop is reported at once.
- The screen refuses to make a name a synonym of itself. If the file does so, that's reported as a loop of one.
- A synonym's own link doesn't point at it, so a synonym can be deleted, and that link goes with it.
- In the file, the order of a specimen's determinations is the order in which they were entered.
- A file with an unknown field, a repeated field, name, specimen barcode or sheet, a blank where none is allowed, or a link to a missing name is refused and never overwritten. For a repeated sheet, the message gives the sheet and both specimens.
- A file with a date that isn't real or is in any other form, even a number or with spaces around it, is refused and never overwritten. The message gives the entry's place, as in `specimens[4].determinations[0].date`, counting from 0.
- The message for an unknown field gives its place and its name as it's written, up to the name's first 100 bytes.
- A message about the file spells out each invisible character that it quotes, as in `K000101<U+200B>`. For a repeat, it quotes each of the two spellings that has one.
- If someone else has already added the name that Ctrl-N asks for, the list stays open with that name first, and Enter picks it.
- A name that Ctrl-N adds stays, even if the determination, correction or link that it was for is then canceled or refused.
- "Couldn't save" means that the file wasn't changed. After an error from the disk that leaves this unknown, the screen says so, and asks the user to restart and check.
- If the file is moved or deleted while a collection with any records is open, no change is saved until it's back, and the records stay on the screen.
- Other users' changes appear when you make a change, go back to the search or clear it (`/` or Esc), begin typing in the first screen's blank search, open a list of specimens (Enter or Ctrl-S), look for a barcode, or list a specimen's entries (`e`). While the file is unchanged, those keys stay quick.
- Enter opens the name that was highlighted, and going back to the search keeps it highlighted, with the same text, whatever anyone has saved or been refused meanwhile. A name that Ctrl-N adds there is highlighted likewise. If the highlighted name has been deleted, Enter leaves the search open, with "There's no name X."
- If those keys find the file missing or unreadable, browsing goes on with the records that the screen had. Until the file is read or saved again, the screen says why, and that they may be out of date. A new collection that has no file yet gets no warning.
- Browsing never writes or creates the file, and never waits for someone else's save. A save waits up to 30 seconds for one.
- The reminder of the keys gets only the rows that are left after the heading, any message and up to three rows of the list. With fewer still, the list shrinks to its selected row, and then the heading gives way. Below 13 rows, a form has no reminder.
- A message or a warning is cut at 3 rows, or at as many as 240 characters fill in a narrow window, or sooner if it would hide the selected row. If there's one of each, both are shown. In a dialog, the fields scroll to make room for a message.
- Keys that are already waiting behind a Ctrl-Z are dropped, since they were meant for the shell.
- The exit code is 0 after quitting, 130 after Ctrl-C, and 1 if the file, the time zone or the terminal can't be used.
