# Herbarium

A full-screen terminal program for browsing a herbarium's specimens, their duplicates and their determinations. Each specimen shows its current name, which is found by following the synonym chain from its latest determination. A chain that loops is reported, with the names in the loop.

    stet build -o tmp/herbarium
    cp sample/collection.json tmp/plants.json
    tmp/herbarium tmp/plants.json

Type `sym nov` and Enter, then `j` and `h`, to see how one specimen's name has changed. Search for `chamerion` to see a loop. The sample's specimens and people are made up.

Each change is saved as it's made, and several people can have one file open. A file that doesn't exist yet is an empty collection. The file is JSON, so to import records or correct one, write it as in [the sample](sample/collection.json).

A sheet at another institution is known by that institution and its barcode there, and can be recorded only once. Duplicates without a barcode can't be told apart, so any number may go to one institution, and the program can't notice if one is entered twice.

## Keys

| In a list of names | |
|-|-|
| letters | Narrow the list. They needn't be adjacent, and case and accents are ignored |
| Up, Down, Enter | Pick a name |
| Ctrl-N | Add what's typed as a new name, and pick it |
| Ctrl-S, Ctrl-Q | On the first screen, list all specimens, or quit |

| In a list of specimens | |
|-|-|
| `j`, `k`, arrows | Move to the next or previous specimen |
| `h`, Enter | Open its annotation history. Page Up and Page Down scroll a long one |
| `d` | Add a determination |
| `a`, `n` | Add a duplicate, or a new specimen |
| `c` | Show the picked name's whole synonym chain |
| `s`, `u` | Sink the picked name as a synonym of another, or make it accepted again |
| `x` | Delete the picked name |
| `/`, Esc | Start a new search, or go back to the last one. Esc also closes a dialog |
| `q` | Quit |

## What's proved

These hold for the collection in memory:

- A specimen's current name is the end of the synonym chain from its latest determination, or else the loop that the chain runs into, with each of that loop's names listed once. Finding it always ends, and never crashes.
- The latest determination is the one with the latest date, and ties go to the one entered last.
- Each annotation and each duplicate belongs to exactly one specimen, and every link finds its records.
- No two duplicates have the same institution and the same barcode, unless that barcode is blank. Adding a duplicate to a specimen is refused exactly when it would break that rule, or its institution is blank.
- No change alters an existing annotation, or moves it to another specimen or name.
- Deleting a name is refused exactly when an annotation or a synonym link points at it.
- A change that's refused leaves the collection as it was.

## What's only tested

- Reading and writing the file, the order of a history, which specimens a name lists, and the wording of a loop. Random series of changes are compared with a plain model.
- That case and extra spaces are all that's ignored when institutions and barcodes are compared, and which sheet and specimens a refusal names.
- That a saved change outlasts a power failure, a failed save leaves the file whole, and users who share a file keep each other's changes.
- The search, the screens and the keys.
- Size. With 100,000 specimens and 50,000 names (slow/large.stet), starting took about a third of a second, and saving a change about a second.
