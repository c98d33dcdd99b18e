# Herbarium

A full-screen terminal program for browsing a herbarium's specimens and their determinations.

    stet build -o tmp/herbarium
    tmp/herbarium my-collection.json
