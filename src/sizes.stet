// The limit on a size, for the claims and lemmas that rely on one.

// The most items that a list can hold, or bytes that a text can. Code never has more, but a proof's
// lists and texts have no limit, so a lemma that relies on this has to `require` it.
//
// Such a `require` may look unneeded, since `stet prove` can pass without it. In the package's own
// folder, a lemma that fails is tried again for just the values that code can hold. A program that
// adds the package gets no second try, so it couldn't be released. test/proofs_for_importers.sh
// catches that.
pub const max_size = Size.max_items()
