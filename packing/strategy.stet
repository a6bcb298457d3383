// The ways to pack a batch. Sharing an item with an aligned sequence can cost more padding than it
// saves, and that only shows once the array is laid out, so the planner tries each of them.
//
// `eager` shares wherever the alignments can be met, and shifts a sequence to meet another's.
//
// `cautious` is never longer than the plain layout, because it keeps to these rules, which
// are proved in the terms of room.stet:
// - No sequence is shifted for another, so each piece starts at a multiple of its own alignment.
// - Only pieces of equal alignment overlap, so each chain stays in one of the plain layout's groups
//   of equal alignment. Those groups are laid out in the same order.
// - A group ends no later than it does there. Whatever is shared takes whole multiples of the
//   alignment out of it, and the chain that would leave the widest gap goes last.
//
// `unshifted` keeps only the first of those rules, so a piece can also overlap the end of a
// stricter one, or of the existing array.
pub type Strategy = eager | cautious | unshifted
