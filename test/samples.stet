// The sample collection, which most tests start from.

pub const sample: [u8] = embed "../sample/collection.json"

// If an Esc is lost, the `s` of the next search sinks a name. So tests of the keyboard check that
// the file still has just this many synonym links.
pub const links_in_sample = sample.utf8_lossy().count("synonym_of")
