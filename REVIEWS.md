# Reviews

## 2027-01-07, at e232fb7

I read the code and its claims, and typed into the built program on a terminal. I found one small bug, and no lost data, wrong current name or panic.

### Bug: after any save, going back to the search highlights a different name

- **Input:** With the sample, type `aster`, Down and Enter, which opens Aster novae-angliae. Add a duplicate with `a`, `NY`, Enter and Enter. Then press Esc and Enter.
- **Right answer:** Aster novae-angliae is still highlighted, and opens again, as it does if nothing is saved. NOTES.md says "Enter opens the name that was highlighted, and going back to the search keeps it highlighted."
- **What it did:** The highlight had moved to the top of the list, and Enter opened Aster puniceus.

A refused change does the same: use `x` and `y` in place of the duplicate. So does a blank search: Down five times opens Isoëtes lacustris, and after a save, Esc and Enter open Aster novae-angliae. Someone who works down the list of names loses their place at each one that they change.

### For the owner to decide

README.md or NOTES.md allows each of these, but they could hurt a user.

1. **Taking out an invented day can change the current name, with no warning.** Determine H0005 as Poa annua, 1979-03-02, and then correct its other determination from 1979-08-09 to 1979. The current name goes from Isoëtes lacustris to Poa annua, and the message is just "Corrected the entry." Likewise, a slip of 1984 that's added to H0002 loses to its 1984-03-15, which the screen calls "a later determination", though nobody knows that. This is the open question in NOTES.md.
2. **An older copy that's saved over the open file is taken up silently.** I added a duplicate, copied the earlier file back, as an editor might, and added another. The first was gone, and the message was just "Added the duplicate."
3. **A save rewrites imported text in every record, with no note.** A determination that the file had as "Aster Novae-Angliae" became "Aster novae-angliae", and a locality lost its line breaks, when I added a duplicate to another specimen. NOTES.md counts those as the same, but also says that a determination keeps the name that its determiner wrote.
4. **`x` doesn't find the hybrid sign.** With Mentha × piperita in the list, `mentha x pip` gives "No name matches", and suggests adding it as a new name.
5. **A specimen's own barcode can't be corrected on the screen,** and nor can the specimen be removed. So a slip at `n` stays until someone edits the file.
6. **A duplicate without a barcode can be entered twice.** H0001 has one at NY, and takes a second with no question.

### What else I tried

- **Dates:** 0000, signs, full-width digits, an en dash, an invisible character, a future year, dropping a day by a correction, and five ways of setting the time zone.
- **Files:** empty, cut short, doubled, one inside another, Latin-1, with a byte-order mark, nulls, numbers or control characters, and a pipe, a folder and links.
- **Sharing and failures:** 100 saves by two users at once, one through a symbolic link; a withdrawal after someone else's correction; a name deleted under an open list; the file moved away and back; a write that runs out of room; and kills during a save.
- **Screens:** searches with quotes, brackets, Greek and separate accents; a scanner's line ending; a paste into a list; a specimen with 74 entries and a long locality; and terminals of 40×12 and 80×8. At those sizes, a synonym's list has no room for any specimen.
- **Size:** 100,000 specimens under one name, and with 400,000 names, saved in 1 to 1.5 s. Two million started in 10 to 15 s, saved in 18 s, and opened again from a file of 1.2 GB.

I couldn't try two accounts, two computers or a real power failure.
