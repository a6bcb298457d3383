// The limits of Stet's own types. Proofs use them to show that no sum overflows.

// No List can be longer than this.
pub const longest_list = 1 << 48

// No Size can be larger than this. It's far past the end of any array.
pub const largest_size = 1 << 56
