{
  "names": [
    {"name": "Aster novae-angliae", "synonym_of": "Virgulus novae-angliae"},
    {"name": "Virgulus novae-angliae", "synonym_of": "Symphyotrichum novae-angliae"},
    {"name": "Symphyotrichum novae-angliae"},
    {"name": "Aster puniceus", "synonym_of": "Symphyotrichum puniceum"},
    {"name": "Symphyotrichum puniceum"},
    {"name": "Chamaenerion angustifolium", "synonym_of": "Epilobium angustifolium"},
    {"name": "Chamerion angustifolium", "synonym_of": "Chamaenerion angustifolium"},
    {"name": "Epilobium angustifolium", "synonym_of": "Chamaenerion angustifolium"},
    {"name": "Isoëtes lacustris"},
    {"name": "Poa annua"},
    {"name": "Poa anua"}
  ],
  "specimens": [
    {
      "barcode": "H0001", "collector": "E. Marsh 412", "locality": "Wet meadow near Concord",
      "duplicates": [{"institution": "K", "barcode": "K000101"}, {"institution": "NY"}],
      "determinations": [{"name": "Aster novae-angliae", "determiner": "E. Marsh", "date": "1911-09-20"}]
    },
    {
      "barcode": "H0002", "collector": "T. Okafor 88", "locality": "Ditch beside the Ithaca road",
      "duplicates": [{"institution": "MO"}],
      "determinations": [
        {"name": "Aster puniceus", "determiner": "T. Okafor", "date": "1952-10-02"},
        {"name": "Virgulus novae-angliae", "determiner": "L. Berg", "date": "1984-03-15"}
      ]
    },
    {
      "barcode": "H0003", "collector": "T. Okafor 91", "locality": "Alder swamp, Tompkins County",
      "determinations": [
        {"name": "Aster novae-angliae", "determiner": "T. Okafor", "date": "1952-10-02"},
        {"name": "Symphyotrichum puniceum", "determiner": "R. Núñez", "date": "2003-06-11"}
      ]
    },
    {
      "barcode": "H0004", "collector": "I. Lind 7", "locality": "Burnt slope above Abisko",
      "duplicates": [{"institution": "S", "barcode": "S07-114"}],
      "determinations": [{"name": "Chamerion angustifolium", "determiner": "I. Lind", "date": "1979-08-01"}]
    },
    {
      "barcode": "H0005", "collector": "I. Lind 23", "locality": "Lake bed, Torneträsk",
      "determinations": [{"name": "Isoëtes lacustris", "determiner": "I. Lind", "date": "1979-08-09"}]
    },
    {"barcode": "H0006", "collector": "R. Núñez 305", "locality": "Herbarium car park"}
  ]
}
