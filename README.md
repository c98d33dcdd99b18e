# Herbarium

Herbarium is a full-screen terminal program in which curators and visiting botanists browse pressed specimens and record what they are. Each specimen has duplicate sheets that were sent to other institutions, and a history of determinations (or annotations), each of which says who gave it which name, and when.

A name may later be sunk as a synonym of another, which may be sunk in its turn. So the program shows each specimen's current name, which it finds by following the synonym chain from the latest determination. If the chain loops, it says so, and lists the names in the loop.

## Add your first determination

From the project's folder, build the program and open a copy of the sample collection, whose specimens and people are made up:

    stet build -o tmp/herbarium
    cp sample/collection.json tmp/plants.json
    tmp/herbarium tmp/plants.json

1. Type `aster nov` and press Enter. The program lists the two specimens that have been determined as Aster novae-angliae, which is now a synonym. H0001 is selected.
2. Press `d` to add a determination. Type `sym nov`, and press Enter to pick Symphyotrichum novae-angliae.
3. Type `A. Ng` as the determiner and press Enter. Press Enter again to accept today's date. The screen says "Added the determination.", and it's already saved in tmp/plants.json.
4. Press `h` to see the history, with your determination above the one from 1911. Press Esc to close it, and `q` to quit.

To see a loop, search for `chamerion`. To start a collection of your own, give the name of a file that doesn't exist yet, which counts as an empty collection.

## Keys

| In a list of names | |
|-|-|
| letters | Narrow the list. They needn't be adjacent, and case and accents are ignored |
| Up, Down, Enter | Pick a name |
| Ctrl-N | Add what's typed as a new name, and pick it |
| Esc | Clear the search on the first screen |
| Ctrl-B, Ctrl-S, Ctrl-Q | On the first screen, find a barcode, list all specimens, or quit |

| In a list of specimens | |
|-|-|
| `j`, `k`, arrows | Move to the next or previous specimen |
| `h`, Enter | Open its history of determinations. Page Up and Page Down scroll a long one |
| `d` | Add a determination |
| `a`, `n` | Add a duplicate, or a new specimen |
| `e` | List its entries. There, Enter corrects the chosen one, and `w` withdraws it |
| Ctrl-B | Find a specimen by its barcode, or by a duplicate's |
| `c` | Show the picked name's whole synonym chain |
| `s`, `u` | Sink the picked name as a synonym of another, or make it accepted again |
| `x` | Delete the picked name |
| `/`, Esc | Start a new search, or go back to the last one as you left it |
| `q` | Quit |

| In a field | |
|-|-|
| Enter | In a form, go to the next field, or save from the last one |
| Ctrl-U | Clear the field, from its start to the cursor |
| Alt-B, Alt-F | Move back or forward by a word |
| Alt-Backspace, Alt-D | Delete the word before or after the cursor |

| Anywhere | |
|-|-|
| Esc | Close the dialog, if one is open |
| Ctrl-G | Allow saving again, after "Not saved: some keys ran together." See [Typing ahead](#typing-ahead) |
| Ctrl-C, Ctrl-Z | Quit, or suspend the program |

## Keeping the records

### Dates

Enter a determination's date as its paper slip gives it: a year (`1984`), a year and a month (`1911-09`), or a whole date (`1984-03-15`). It's shown that way everywhere. To add or drop a month or a day, correct the determination.

A year or a month is put in order by when it begins. So 1984-03-15 counts as later than 1984, and 1984 ties with 1984-01-01, where the one entered last wins.

### Duplicates

A sheet at another institution is known by that institution and its barcode there, and can be recorded only once. Duplicates without a barcode can't be told apart, so any number may go to one institution, and the program can't notice if one is entered twice.

### Corrections

With a sheet in hand, press Ctrl-B and type its barcode, which may be ours or a duplicate's. If no sheet has it, the field is emptied for the next one. Otherwise `e` lists the specimen's entries, which are its collector and locality, each determination and each duplicate. Enter corrects the chosen one, and `w` withdraws a determination or a duplicate. Correcting a determination starts with its name, which Enter keeps and Ctrl-U clears. If the specimen has changed since its entries were shown, nothing is saved, and they're shown again as they now are.

Each correction or withdrawal leaves a note, which the history shows under "Corrections". The date on which it was made is always a whole one.

### Pasted text

Invisible characters that come along with pasted text, such as a soft hyphen or a zero-width space, are saved with it, but never make it a different name, specimen or sheet.

### Sharing a collection

Each change is saved as it's made, and several people on one computer can have one file open. Don't change it from two computers at once, as over a network drive, since their saves don't take turns.

Other people's changes appear when you make one, start or clear a search, go back to it, open a list of specimens, look for a barcode, or list a specimen's entries. If the file is then missing or can't be read, you can go on browsing, and the screen warns that what's shown may be out of date.

## The terminal

### Its size

On a terminal of 80 by 24 or more, a name of up to 200 characters is shown in full while it's highlighted in a list, while it's typed for Ctrl-N, and in the form that follows. Other rows may be cut, and so may a longer name. A smaller terminal shows as much as fits. When a name is being sunk, the dialog also gives that name in full, unless the others leave it no room.

On a terminal of at least 40 by 8, the selected specimen's row and any message or warning are on the screen unless a dialog covers them. The key help at the foot of the screen gives way first, and a very long message is cut.

### Typing ahead

You needn't wait for the program. Keys that you press while it starts, saves, waits for someone else's save or reads the file count afterwards, in order.

The limit is an Esc that reaches the program within 50 ms of the next key, as it can over a slow connection. A terminal sends Alt-B as Esc and `b`, and Home as Esc, `O` and `H`, so only the pause tells them apart.

- Alt-B, Alt-D, Alt-F and Alt-Backspace, which edit a field by words, and keys such as Home and F1, count as one key if their bytes arrive at one instant and alone. An arrow's bytes, such as Esc, `[` and `A`, always do.
- Esc and any other key count as those two keys.
- If the first kind arrives among other keys, or the second arrives as an Alt key would, the program can't tell which you pressed. It then saves nothing until you've pressed Ctrl-G, and says so if you try.

## The file

The file is JSON, so to import records, write it as in [the sample](sample/collection.json). Do that while nobody is making changes, or your editor may save over theirs.

A determination's date has the same text as on the screen, in quotes, as in `"date": "1984"`. A file with a date in any other form is refused and left alone, and the message says which entry has it.

A file in which two names, specimens or sheets differ only by invisible characters is refused until it's mended. The message spells those characters out, as in `K000101<U+200B>`.

A specimen that has notes lists them in the order that they were made:

```json
"corrections": [
  {
    "date": "2027-01-07", "corrected_by": "A. Ng", "reason": "misread slip",
    "was": {"determination": {"name": "Poa anua", "determiner": "L. Berg", "date": "2019-05-05"}},
    "became": {"determination": {"name": "Poa annua", "determiner": "L. Berg", "date": "1919-05-05"}}
  },
  {
    "date": "2027-01-08", "corrected_by": "A. Ng", "reason": "",
    "was": {"gathering": {"collector": "T. Okafor 91", "locality": "Alder swamp"}},
    "became": {"gathering": {"collector": "T. Okafor 91", "locality": "Alder swamp, Tompkins County"}}
  },
  {
    "date": "2027-01-08", "corrected_by": "A. Ng", "reason": "never sent",
    "was": {"duplicate": {"institution": "K", "barcode": "K000103"}}
  }
]
```

A note with no `became` is a withdrawal. A note only quotes, so its names needn't be in the list of names.

Versions of the program from before corrections refuse a file that has a note, and those from before years and months refuse a file that has such a date. Both leave the file alone.

## What's proved

The compiler proves the rules in this section for every input. These are about reading the collection in memory:

- A specimen's current name is the end of the synonym chain from its latest determination, or else the loop that the chain runs into, with each of that loop's names listed once.
- The latest determination is the one with the latest date, and ties go to the one entered last. A year or a month counts from its first day.
- A determination that's surely older than another never sets the current name. So 1983 never beats 1984-03.
- A specimen's history has each of its determinations once, from the latest to the earliest. The first is the one that sets the current name.
- A name lists exactly the specimens that were ever determined as that name, or as a synonym whose chain passes through it, each once. A specimen is marked to be dimmed exactly when its latest determination is no longer under that name. The list of all specimens has each one once.
- A barcode finds exactly the specimens that have it as their own or on a duplicate, each once, and with the one whose own it is first. A blank finds none.
- Finding a current name, a history or a list of specimens always ends, and never crashes, however the synonyms are linked.

This rule is proved about dates:

- A determination's date is written out just as it was given, with no month or day added or dropped, and it reads back as the same date. Which dates are accepted, and that each screen and the file write them this way, are only tested.

These rules are proved about changing the collection in memory:

- Each determination, duplicate and note belongs to exactly one specimen, and every link finds its records.
- No two names have the same spelling, and no two specimens the same barcode. Looking one up finds that record, if there is one, and never another.
- No two duplicates have the same institution and the same barcode, unless that barcode is blank.
- No change alters or removes an entry without adding a note to its specimen, which quotes it as it was and as it became. Only a correction or a withdrawal does either. That a quotation has all of an entry's values is only tested.
- No change alters or removes a note, removes a specimen, changes its barcode, moves a record to another specimen, reorders a specimen's determinations, or respells a name.
- A correction or a withdrawal changes only the entry that was chosen, and adds exactly one note.
- A change that succeeds does what was asked, and leaves every other record and link as it was. One that's refused leaves the whole collection as it was. Either way it ends, and never crashes.
- A change is refused exactly when it:
  - needs a name or a specimen that isn't there,
  - leaves a name, a specimen's barcode, an institution, a determiner or "Corrected by" blank,
  - repeats a name, a specimen or another duplicate's sheet,
  - corrects an entry to just what it says already or to another kind of entry, or withdraws a collector and locality,
  - corrects or withdraws an entry of a specimen whose record has changed since the user saw it,
  - deletes a name that a determination or a synonym link points at, or
  - sinks, unsinks or deletes a name whose own link has changed since the user saw it.

This rule is proved about saving:

- Only a save writes to a file, and it reports success only once the write has finished. What it reports after a failure is only tested.

These rules are proved about browsing while others make changes:

- Opening a list of specimens or looking for a barcode checks the file for changes. That check only reads, and it leaves a warning exactly when it fails. That the screen then shows each change, or the warning, is only tested.
- Opening a name never opens a different one. If that check finds that it has been deleted, the search stays, with a message. Which name is highlighted in the search isn't proved.

### Where the proofs stop

- The proofs take as given how text is tidied, when it's blank and when two spellings are the same (src/labels.stet).
- They don't cover turning the collection into JSON or back, which every save does to all of it. So they don't say that the file has the right contents, or that it keeps the records that weren't changed.
- They don't cover which change a key or a form asks for, or how an answer is drawn. The screen also refuses a date that isn't real, and a name sunk into itself.
- They take as given what "the user saw". That it's the record or link that was on the screen, and that it leaves nothing out, is only tested.
- They rely on what Stet's libraries claim, including that the sorts are right, which is assumed and not proved.

That the screen opens only a name that exists, that the entry it passes on is one that it listed, and that a record can be found just after it's saved, are checked at run time.

## What's only tested

Tests try each of the following on chosen or random cases, but nothing proves it.

- Case, extra spaces, invisible characters and how an accent was typed are ignored when text is compared, and nothing else is.
- The file is read and written correctly. Random text and dates are read back as they were saved, and random series of changes are compared with a plain model.
- A correction and its note reach the file together, and notes and duplicates keep their order.
- A saved change outlasts a power failure, a failed save leaves the file whole, users who share a file keep each other's changes, and a save waits up to 30 seconds for another.
- Nothing is saved while an open file is missing or unreadable, and "Couldn't save" means that the file wasn't changed.
- A new search and a list that has just opened show what's in the file, and browsing doesn't wait for a save. A change is found by the file's size, identity and times, and by a checksum until those times are 3 seconds old.
- Keys do the same whether or not the program was busy, and saves are held up after keys that could be others.
- A long name can be read in full, and a small terminal shows what's selected and each message.
- The search, the screens and the keys work as described. That includes the order of a list of specimens or of the other matches for a barcode, today's date, the warning about a date in the future, and the wording of a loop, a refusal or a complaint about the file.
- A large collection is usable. With 100,000 specimens and 50,000 names (slow/large.stet), starting or taking up someone else's change took half a second to a second, saving a change or a correction a little over a second, and finding a barcode under a tenth of one. Finding that the file is unchanged takes about 20 ms just after a change, and next to nothing later.

## Working on the code

SPEC.md is the owner's brief, and NOTES.md has the rules that must always hold. Before a change lands, `stet prove --thorough` and `stet test --thorough --scripts` have to pass.

- The records and their rules are in src/collection.stet, src/taxonomy.stet and src/change.stet, and src/storage.stet reads and writes the file.
- The state of the interface is in src/app.stet, and what each action does to it is in src/app/.
- Drawing starts at src/view.stet, which calls on src/search_screen.stet, src/page_screen.stet and src/dialogs.stet. Keys reach it through src/keyboard.stet.
- A module's tests are beside it. The tests that type into the screen are in src/view_tests/, by subject, and src/main.tests runs the whole program on a simulated machine.
- The scripts in test/ run the built program. slow/large.stet runs it on a large collection, and has to be started by hand.
