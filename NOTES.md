# Notes

## Rules that must always hold
1. The name shown as current is the end of the synonym chain, or a reported loop that lists the names in it. Looking it up never hangs, however the synonyms are linked.
2. Each determination and each duplicate belongs to exactly one specimen. A sheet with a barcode is recorded once, however it got into the collection.
3. A specimen's latest determination is the one with the latest date, and ties go to the one entered last. A year or a month counts from its first day, but the program never adds a month or a day to a date, or drops one, on the screen or in the file.
4. A name can't be deleted while any determination or synonym link points at it.
5. Two names, specimens or barcoded sheets never differ by invisible characters alone. Those are the ones that Unicode calls default ignorable. They're saved with the text, but never count when it's compared, searched or put in order, and text that has only those and spaces is blank.
6. Nothing that was shown as saved is lost, even if the power fails or someone else has the same file open.
7. A list of specimens that has just opened shows what was saved before it opened, or warns that it may be out of date.
8. A user's change never replaces or drops a synonym link that they haven't been shown.
9. The program never alters or removes an entry without saving, together with that change, a lasting note of what it said. It changes only the entry that the user chose, and never overwrites a change that they haven't been shown. An entry is a specimen's collector and locality, a determination or a duplicate.
10. What a user's keys do never depends on whether the program was busy when they were pressed, and a run of keys that can't be told from another doesn't change the collection. The limit is that Alt-B, Alt-D, Alt-F and Alt-Backspace are taken at face value when they arrive alone, as are the arrows, Home and the like. If a stalled connection delivers an Esc and the next keys as exactly those bytes, the Esc is lost.
11. On a terminal of 80 by 24 or more, all of a name of up to 200 characters can be read before a determination or a link is saved with it.

## Other rules

### Text
- Names, barcodes and institutions are compared ignoring case and extra spaces, but accents count.
- In all text, even in the file, each run of spaces or line breaks becomes one space, and those at either end are dropped.

### Names
- A name is a synonym of at most one other, so sinking it again replaces its link. Deleting a synonym drops its link.
- The dialog for sinking, unsinking or deleting a synonym names the link that would be replaced or dropped. If someone else has changed that link since this screen last read the file, the change is refused, the screen shows the new link, and the user may try again.
- A link that closes a loop is saved, and the loop is reported at once. If the file makes a name a synonym of itself, that's a loop of one.
- A name that Ctrl-N adds stays, even if the determination, correction or link that it was for is then canceled or refused. If someone else has added it first, the list stays open with that name first, and Enter picks it.
- Enter opens the name that's highlighted in the search, and Ctrl-N highlights the one that it adds. Going back finds the same text and the same name highlighted, whatever anyone has saved or been refused meanwhile. If that name has been deleted, Enter leaves the search open, with "There's no name X."

### Specimens and duplicates
- Specimens are listed by barcode, compared as text. One with no determination is shown as undetermined, and only in the list of all specimens.
- Two institutions may use one barcode, and it may equal one of our own. If a duplicate's sheet is already recorded, even by another user a moment ago, the message gives the sheet as it's recorded and the specimen that has it, and the form stays open.
- Finding a barcode compares all of it, and Enter in a blank field does nothing. If several specimens match, each is offered once, with all its sheets that matched. The one whose own barcode it is comes first, and the rest are in their usual order.

### Determinations
- A determination keeps the name that its determiner wrote, even after that's sunk. Its determiner starts as the last one that was entered.
- Its date starts as today, in full and in the local time zone. A typed date that isn't a real one in one of the three forms, apart from spaces at either end, is refused with "The date has to be a real one, written as YYYY, YYYY-MM or YYYY-MM-DD.", and the form stays open. A date that hasn't begun is accepted only after a warning and a second Enter.

### Corrections
- A specimen's entries are listed as its collector and locality, its determinations in the order of entry, and its duplicates. Corrections and withdrawals keep that order.
- "Corrected by" starts as the last one that was entered since the program started, even in a form that was refused. The reason is optional, and starts blank.
- Corrected values get the same checks and warnings as new ones, but a duplicate never clashes with itself. A refused form stays open.
- If every value would stay exactly the same, once spaces are tidied, the answer is "Nothing was changed." A difference of case or of invisible characters is a change, and so is adding or dropping a date's month or day.
- Any change to the specimen since its entries were shown, even a note, stops a correction or withdrawal. Changes to other specimens or to synonym links don't.
- Afterwards the specimen stays selected, or the screen says that it has left the list.
- A note is dated today in the local time zone. The history shows the last one made first, whatever their dates.
- A note only quotes. Apart from a date's form, what it quotes isn't checked or linked to anything, and reads the same ever after. So what was withdrawn or replaced no longer counts for the current name, a name's list of specimens, deleting a name, finding a barcode, or a sheet being recorded once.

### The file
- The order of a specimen's determinations in the file is the order in which they were entered.
- A file is refused, and never overwritten, if it has an unknown or repeated field, a repeated name, specimen barcode or sheet, a blank where none is allowed, a link to a missing name, or a date that isn't real or is in any other form, even a number or with spaces around it. The message gives the place of a bad date or an unknown field, as in `specimens[4].determinations[0].date`, counting from 0, and the field's name as it's written, up to 100 bytes. For a repeated sheet, it gives the sheet and both specimens. It spells out each invisible character, and quotes each spelling of a repeat that has one.
- After an error from the disk that leaves it unknown whether a change was saved, the screen says so, and asks the user to restart and check.
- If the file is moved or deleted while a collection with any records is open, no change is saved until it's back, and the records stay on the screen.
- The warning that the records may be out of date says why, and lasts until the file is read or saved again. A new collection that has no file yet gets no warning, and browsing never creates one.

### The screen and the keys
- A message lasts until the next key, but a line feed, which a scanner may send after Enter, doesn't count as one. "No sheet has the barcode X." lasts until something that isn't blank is typed, or Esc is pressed.
- A message or a warning is cut at 3 rows, or at as many as 240 characters fill in a narrow window, or sooner if it would hide the selected row. If there's one of each, both are shown. In a dialog, the fields scroll to make room for a message.
- The key help at the foot of the screen gets only the rows that are left after the heading, any message and up to three rows of the list. With fewer still, the list shrinks to its selected row, and then the heading gives way. Below 13 rows, a form leaves out its instructions about Enter.
- Ctrl-B finds a barcode even in the first screen's search. In a dialog's field, it moves the cursor back.
- Keys that are already waiting behind a Ctrl-Z are dropped, since they were meant for the shell.
- The exit code is 0 after quitting, 130 after Ctrl-C, and 1 if the file, the time zone or the terminal can't be used.
