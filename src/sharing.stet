// How a layout holds its pairs, and strata their ranges.
//
// Each survey gets a copy of its layout and its strata. So a large value is frozen, and the copies
// share it. But a user's constant can't hold a Frozen, so a small one is left to be copied.

// The two forms may differ, since the one that's quickest to read needn't be quick to copy.
pub type Held<Small: Owned, Large: Owned> = copied(Small) | shared(Frozen<Large>)

// README.md promises these limits. Each is enough for a grid of 100 by 100, and that many take
// about 15 us to copy.
pub const most_pairs_to_copy = 20_000
pub const most_ranges_to_copy = 10_000
