// The most items that a list can hold in Stet. It's no limit of this package's, but the proofs that
// an index or a sum over a list can't overflow have to name it.
pub const max_list_size = 1 << 48
