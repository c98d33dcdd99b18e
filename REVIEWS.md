# Reviews

Both bugs below have since been fixed, as have the long names that couldn't be told apart and the small terminals with no room for a specimen. The question about dates is settled as it was built.

## 2027-01-07, at e232fb7

I read the code and its claims, and typed into the built program on a terminal. I found one small bug, and no lost data, wrong current name or panic.

### Bug: after any save, going back to the search highlights a different name

- **Input:** With the sample, type `aster`, Down and Enter, which opens Aster novae-angliae. Add a duplicate with `a`, `NY`, Enter and Enter. Then press Esc and Enter.
- **Right answer:** Aster novae-angliae is still highlighted, and opens again, as it does if nothing is saved. NOTES.md says "Enter opens the name that was highlighted, and going back to the search keeps it highlighted."
- **What it did:** The highlight had moved to the top of the list, and Enter opened Aster puniceus.

A refused change does the same: use `x` and `y` in place of the duplicate. So does a blank search: Down five times opens Isoëtes lacustris, and after a save, Esc and Enter open Aster novae-angliae. Someone who works down the list of names loses their place at each one that they change.

### For the owner to decide

README.md or NOTES.md allows each of these, but they could hurt a user.

1. **Taking out an invented day can change the current name, with no warning.** Determine H0005 as Poa annua, 1979-03-02, and then correct its other determination from 1979-08-09 to 1979. The current name goes from Isoëtes lacustris to Poa annua, and the message is just "Corrected the entry." Likewise, a slip of 1984 that's added to H0002 loses to its 1984-03-15, which the screen calls "a later determination", though nobody knows that. This is the open question in NOTES.md.
2. **An older copy that's saved over the open file is taken up silently.** I added a duplicate, copied the earlier file back, as an editor might, and added another. The first was gone, and the message was just "Added the duplicate."
3. **A save rewrites imported text in every record, with no note.** A determination that the file had as "Aster Novae-Angliae" became "Aster novae-angliae", and a locality lost its line breaks, when I added a duplicate to another specimen. NOTES.md counts those as the same, but also says that a determination keeps the name that its determiner wrote.
4. **`x` doesn't find the hybrid sign.** With Mentha × piperita in the list, `mentha x pip` gives "No name matches", and suggests adding it as a new name.
5. **A specimen's own barcode can't be corrected on the screen,** and nor can the specimen be removed. So a slip at `n` stays until someone edits the file.
6. **A duplicate without a barcode can be entered twice.** H0001 has one at NY, and takes a second with no question.

### What else I tried

- **Dates:** 0000, signs, full-width digits, an en dash, an invisible character, a future year, dropping a day by a correction, and five ways of setting the time zone.
- **Files:** empty, cut short, doubled, one inside another, Latin-1, with a byte-order mark, nulls, numbers or control characters, and a pipe, a folder and links.
- **Sharing and failures:** 100 saves by two users at once, one through a symbolic link; a withdrawal after someone else's correction; a name deleted under an open list; the file moved away and back; a write that runs out of room; and kills during a save.
- **Screens:** searches with quotes, brackets, Greek and separate accents; a scanner's line ending; a paste into a list; a specimen with 74 entries and a long locality; and terminals of 40×12 and 80×8. At those sizes, a synonym's list has no room for any specimen.
- **Size:** 100,000 specimens under one name, and with 400,000 names, saved in 1 to 1.5 s. Two million started in 10 to 15 s, saved in 18 s, and opened again from a file of 1.2 GB.

I couldn't try two accounts, two computers or a real power failure.

## 2027-01-07, a second review, at a4c2ac2

I typed into the built program on a terminal, and looked where the review above didn't. I found one bug, which can save a change that the user never asked for. The code hasn't changed, so the bug above is still open too.

### Bug: an Esc that's pressed during a save is lost, and the next search can sink a name

- **Input:** Add 100,000 specimens to the sample, so that a save takes 0.65 s or more. Mine each had a duplicate and two determinations as Isoëtes lacustris. Type `isoetes` and Enter, and add a duplicate with `a`, `NY`, Enter and Enter. A fifth of a second later, go on to the next search at four keys a second: Esc, Ctrl-U to clear the field, `sym nov` and Enter.
- **Right answer:** The duplicate is saved, Symphyotrichum novae-angliae opens, and no link changes. README.md says that Esc goes back to the last search, and the same keys changed nothing when I waited for "Added the duplicate." first.
- **What it did:** Esc and Ctrl-U had no effect, so the list of specimens took the `s` as "sink". It saved "Isoëtes lacustris is now a synonym of Symphyotrichum novae-angliae", which changed the current name of 100,001 specimens. That happened three times out of three.

Other keys that are typed during a save do count. With `aster` as the next search, the same keys opened a new duplicate and put `ster` in its institution. `u` undoes the sinking if the user notices the message, but nothing records a link that it replaced.

### For the owner to decide

README.md or NOTES.md allows each of these, or doesn't say.

1. **Long names can't be told apart when one is picked.** At 80 columns, a dialog's list shows a name's first 66 characters. Three names that begin "Dactylorhiza majalis (Rchb.) P.F.Hunt & Summerh. subsp. traunsteinerioides" were three equal rows. The determination's form showed even less, and sinking saves at that Enter, so the whole name first appears once it's saved.
2. **A name's capitals can't be corrected while it's in use.** Determine a specimen as a new name "Poa Alpina", and correct that to "Poa alpina". Ctrl-N isn't offered, Enter picks the old spelling, and the form says "Nothing was changed." NOTES.md counts them as one name, but also says that a difference of case is a change.
3. **A future date in an imported file gets no warning.** With H0005's determination dated 2979, the file opens as usual, and today's determination doesn't set the current name.
4. **Two hard links to one file part at the first save.** Two users each opened one and added a duplicate. Both saw "Added the duplicate.", and each file had only one of the two.
5. **When a specimen leaves the list, the selection goes to the top.** I withdrew the last determination of the 161st specimen, and was back at the first.
6. **Nothing shows that a save is waiting.** Behind another user's stalled save, the form stood unchanged for 30 seconds, as if Enter hadn't been pressed. That invites more keys, as in the bug above.

### What else I tried

- **Pastes into a form:** each kind of line break, tabs, control characters, noncharacters, bytes that aren't UTF-8, and JSON's own punctuation. The file opened again afterwards.
- **Searches:** ø, ł, đ, Turkish, Greek, Cyrillic and Vietnamese letters, which are found. `caes` doesn't find Cæsalpinia, nor `weiss` Weißia.
- **Screens:** the mouse, Tab, Ctrl-N on a name that exists, resizing from 1×1 to 1000×500 with a dialog open, and a name with 70,000 synonyms.
- **Files:** malformed notes, leap days, other ISO forms of a date, a file name of 255 bytes, a missing folder and a dangling link. A save keeps the file's owner, group and permissions.
- **During a save:** SIGTERM, SIGHUP, Ctrl-C and closing the terminal each left a whole file, and nothing beside it. After one user was stopped in the middle of a save and resumed, the other's second try kept both changes.

I ran as root, so I couldn't tell whether a read-only file keeps an ordinary user from saving.
