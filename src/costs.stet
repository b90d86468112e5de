// The units in which a page of a series counts its work, so that it can end before it takes long.
//
// Each Timeline keeps a total, and lends it as `edit work` to the searches in state/readings.stet
// and overlap.stet. `rating.page` adds up its two Timelines' totals and the cost of its marks, and
// stops at `page_budget`. So these numbers decide where a page ends, and never how a point is
// rated.

// Asking a Timeline for something, whether or not it remembers the answer.
pub const lookup = 1

// Going on to the next reading in a walk of the store, even if that's a fill.
pub const reading = 1

// Starting a search or a walk of the store.
pub const store_search = 40

// The mark that a check or an advisory may add to the reply.
pub const mark = 20

// About a tenth of a second.
pub const page_budget = 1_000_000
