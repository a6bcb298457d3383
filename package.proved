stet 20270105-b000e3838
source sha384:03e59f8eba13eaf9162dea4c0aacb5ce4ff2346dba5399ce65c37b86ee577b9a348c01827f1b4ee762b656a06a010a71

version 5
./packing/containment
  (its check supposed facts of unnamed instances)
  Home.suits
  Nesting.has_no_spare_piece
  Nesting.houses_all
  Piece.is_needed
  Search.add_piece owes ./packing/containment.Search.add_piece() owes ./packing/containment.Search.house() owes ./packing/containment.Search.house_suffixes() owes ./packing/containment.nearest_waiting() owes ./packing/containment.offer() owes tests that return
  Search.empty owes ./packing/containment.Search.empty() owes ./packing/containment.find_originals()
  Search.existing
  Search.extends
  Search.follows
  Search.has_had_turn
  Search.has_new_piece
  Search.has_no_spare_piece
  Search.has_right_homes
  Search.has_searched
  Search.house owes ./packing/containment.Search.house() owes ./packing/containment.offer() owes tests that return
  Search.house_suffixes owes ./packing/containment.Search.house() owes ./packing/containment.Search.house_suffixes() owes ./packing/containment.nearest_waiting() owes ./packing/containment.offer() owes tests that return
  Search.is_indexed
  Search.is_ready
  Search.is_settled
  Search.is_valid
  Search.is_waiting
  Search.keeps_homes
  Search.new owes ./packing/containment.Search.empty() owes ./packing/containment.Search.house() owes ./packing/containment.Search.house_suffixes() owes ./packing/containment.Search.new() owes ./packing/containment.find_originals() owes ./packing/containment.nearest_waiting() owes ./packing/containment.offer() owes ./packing/trie.Trie.child() owes ./packing/trie.Trie.step() owes tests that return
  Search.new never panics owes ./packing/containment.Search.empty() owes ./packing/containment.Search.house() owes ./packing/containment.Search.house_suffixes() owes ./packing/containment.Search.new() owes ./packing/containment.find_originals() owes ./packing/containment.nearest_waiting() owes ./packing/containment.offer() owes ./packing/trie.Trie.child() owes ./packing/trie.Trie.step() owes tests that return
  Search.newest
  are_in_turn
  are_left
  are_links
  are_originals
  are_pieces
  are_seekers
  are_unshifted
  container_is_waiting
  copy_houses_it
  existing_piece
  fallback_skips_none
  fallbacks_are_links
  find_originals owes ./packing/containment.find_originals()
  follows_through
  goes_first
  has_aligned_copy
  homes_stay_right
  is_needed
  is_spare
  link_is_passed
  link_is_shortened
  lists_stay_right
  lists_waiting
  nearest_waiting owes ./packing/containment.nearest_waiting() owes tests that return
  nest owes ./packing/containment.Search.add_piece() owes ./packing/containment.Search.house() owes ./packing/containment.Search.house_suffixes() owes ./packing/containment.nearest_waiting() owes ./packing/containment.nest() owes ./packing/containment.offer() owes ./packing/containment.order_turns() owes assumed functions owes tests that return
  nest never panics owes ./packing/containment.Search.add_piece() owes ./packing/containment.Search.house() owes ./packing/containment.Search.house_suffixes() owes ./packing/containment.nearest_waiting() owes ./packing/containment.nest() owes ./packing/containment.offer() owes ./packing/containment.order_turns() owes assumed functions owes tests that return
  no_piece_is_spare
  offer owes ./packing/containment.offer()
  order_turns owes ./packing/containment.order_turns() owes assumed functions
  piece_blocks
  piece_settles
  skips_between
  skips_none
  skips_through
  tightens
  tightens_through
  turn_has_come
  waits_with_copy
  was_offered
./packing/joining
  (its check supposed facts of unnamed instances)
  Chain.block
  Chain.holds
  Joined.costs_no_room
  Joined.places_all
  Joiner.chain_of
  Joiner.extend_tail owes ./packing/joining.Joiner.extend_tail() owes ./packing/joining.Joiner.find_head() owes ./packing/joining.Joiner.link() owes ./packing/joining.shorten_suffix()
  Joiner.find_head owes ./packing/joining.Joiner.find_head()
  Joiner.finish owes ./packing/joining.Joiner.finish() owes ./packing/joining.Joiner.place_chain()
  Joiner.has_cursors
  Joiner.has_lists
  Joiner.has_offered
  Joiner.is_ruled_out
  Joiner.is_valid
  Joiner.link owes ./packing/joining.Joiner.link()
  Joiner.new owes ./packing/joining.Joiner.new()
  Joiner.offer_head owes ./packing/joining.Joiner.offer_head()
  Joiner.offer_heads owes ./packing/joining.Joiner.offer_head() owes ./packing/joining.Joiner.offer_heads()
  Joiner.place_chain owes ./packing/joining.Joiner.place_chain()
  Joiner.prefix_depth
  Member.block
  Member.height#default
  Member.length
  Member.next#default
  Member.next_head#default
  all_are_placed
  are_active
  are_chained
  are_chains
  are_heads
  are_in_order
  are_linked
  can_align
  can_join
  can_link
  can_start
  chain_blocks
  chains_are_kept
  chains_cost_no_room
  costs_no_room
  end_of
  has_modulus
  have_texts
  head_can_be_aligned
  head_starts_chain
  holds_through
  is_cursor
  is_listed
  is_order
  join owes ./packing/joining.Joiner.extend_tail() owes ./packing/joining.Joiner.find_head() owes ./packing/joining.Joiner.finish() owes ./packing/joining.Joiner.link() owes ./packing/joining.Joiner.new() owes ./packing/joining.Joiner.offer_head() owes ./packing/joining.Joiner.offer_heads() owes ./packing/joining.Joiner.place_chain() owes ./packing/joining.join() owes ./packing/joining.longest_first() owes ./packing/joining.shorten_suffix() owes assumed functions
  join never panics owes ./packing/joining.Joiner.extend_tail() owes ./packing/joining.Joiner.find_head() owes ./packing/joining.Joiner.finish() owes ./packing/joining.Joiner.link() owes ./packing/joining.Joiner.new() owes ./packing/joining.Joiner.offer_head() owes ./packing/joining.Joiner.offer_heads() owes ./packing/joining.Joiner.place_chain() owes ./packing/joining.join() owes ./packing/joining.longest_first() owes ./packing/joining.shorten_suffix() owes assumed functions
  keeps_chains
  keeps_lists
  link_costs_no_room
  link_keeps_order
  link_keeps_texts
  link_saves_length
  longest_first owes ./packing/joining.longest_first() owes assumed functions
  member_blocks
  moved
  no_head
  pieces_are_chains
  shorten_suffix owes ./packing/joining.shorten_suffix()
  tail_ends_chain
  total_length
  two_chains_fit
./packing/layout
  (its check supposed facts of unnamed instances)
  Draft.extends
  Draft.fill_gap owes ./packing/layout.Draft.fill_gap() owes ./packing/layout.Draft.put()
  Draft.is_valid
  Draft.left
  Draft.put owes ./packing/layout.Draft.put()
  Layout.has_all
  are_in_turn
  block_keeps_course
  can_be_tight
  draft_starts_on_course
  fillers_keep_course
  gap_after
  gap_is_remainder
  gap_of
  is_on_course
  lay_out owes ./packing/layout.Draft.fill_gap() owes ./packing/layout.Draft.put() owes ./packing/layout.lay_out() owes ./packing/layout.roomiest_first() owes ./packing/layout.strictest_first() owes assumed functions
  lay_out never panics owes ./packing/layout.Draft.fill_gap() owes ./packing/layout.Draft.put() owes ./packing/layout.lay_out() owes ./packing/layout.roomiest_first() owes ./packing/layout.strictest_first() owes assumed functions
  next_is_on_course
  roomiest_first owes ./packing/layout.roomiest_first() owes assumed functions
  strictest_first owes ./packing/layout.strictest_first() owes assumed functions
  text_grows
./packing/multiples
  (its check supposed facts of unnamed instances)
  divides
  divides_all_but_remainder
  divides_product
  divides_sum
  divides_through
  remainder_is_unique
./packing/phase
  (its check supposed facts of unnamed instances)
  Modulus#check
  Modulus#unmet
  Modulus#where
  Modulus.of
  Phase#broken
  Phase#unmet
  Phase#where
  Phase.allows
  Phase.at_zero
  Phase.at_zero never panics
  Phase.combined
  Phase.combined never panics
  Phase.combined_at
  Phase.combined_at never panics
  Phase.first_from
  Phase.first_from never panics
  Phase.implies
  Phase.multiples_of
  Phase.shifted
  allows_through
  can_tighten
  common_multiple
  equal_if_as_strict
  implies_through
  is_settled
  stays_settled
./packing/planner
  (its check supposed facts of unnamed instances)
  Batch.is_nested
  Batch.is_safe_with
  Batch.tight_size
  Plan.hides_spares
  Plan.stores
  arrange owes ./packing/joining.Joiner.extend_tail() owes ./packing/joining.Joiner.find_head() owes ./packing/joining.Joiner.finish() owes ./packing/joining.Joiner.link() owes ./packing/joining.Joiner.new() owes ./packing/joining.Joiner.offer_head() owes ./packing/joining.Joiner.offer_heads() owes ./packing/joining.Joiner.place_chain() owes ./packing/joining.join() owes ./packing/joining.longest_first() owes ./packing/joining.shorten_suffix() owes ./packing/layout.Draft.fill_gap() owes ./packing/layout.Draft.put() owes ./packing/layout.lay_out() owes ./packing/layout.roomiest_first() owes ./packing/layout.strictest_first() owes ./packing/planner.arrange() owes assumed functions owes tests that return
  chains_are_within
  is_placed
  is_within
  needed_blocks
  offset_of
  piece_is_placed
  pieces_are_within
  plan owes ./packing/containment.Search.add_piece() owes ./packing/containment.Search.empty() owes ./packing/containment.Search.house() owes ./packing/containment.Search.house_suffixes() owes ./packing/containment.Search.new() owes ./packing/containment.find_originals() owes ./packing/containment.nearest_waiting() owes ./packing/containment.nest() owes ./packing/containment.offer() owes ./packing/containment.order_turns() owes ./packing/joining.Joiner.extend_tail() owes ./packing/joining.Joiner.find_head() owes ./packing/joining.Joiner.finish() owes ./packing/joining.Joiner.link() owes ./packing/joining.Joiner.new() owes ./packing/joining.Joiner.offer_head() owes ./packing/joining.Joiner.offer_heads() owes ./packing/joining.Joiner.place_chain() owes ./packing/joining.join() owes ./packing/joining.longest_first() owes ./packing/joining.shorten_suffix() owes ./packing/layout.Draft.fill_gap() owes ./packing/layout.Draft.put() owes ./packing/layout.lay_out() owes ./packing/layout.roomiest_first() owes ./packing/layout.strictest_first() owes ./packing/planner.arrange() owes ./packing/planner.plan() owes ./packing/trie.Trie.add_level() owes ./packing/trie.Trie.add_nodes() owes ./packing/trie.Trie.child() owes ./packing/trie.Trie.link_fallbacks() owes ./packing/trie.Trie.new() owes ./packing/trie.Trie.step() owes ./packing/trie.index_children() owes ./packing/trie.read_symbols() owes ./packing/trie.sort_walkers() owes assumed functions owes tests that return
  plan never panics owes ./packing/containment.Search.add_piece() owes ./packing/containment.Search.empty() owes ./packing/containment.Search.house() owes ./packing/containment.Search.house_suffixes() owes ./packing/containment.Search.new() owes ./packing/containment.find_originals() owes ./packing/containment.nearest_waiting() owes ./packing/containment.nest() owes ./packing/containment.offer() owes ./packing/containment.order_turns() owes ./packing/joining.Joiner.extend_tail() owes ./packing/joining.Joiner.find_head() owes ./packing/joining.Joiner.finish() owes ./packing/joining.Joiner.link() owes ./packing/joining.Joiner.new() owes ./packing/joining.Joiner.offer_head() owes ./packing/joining.Joiner.offer_heads() owes ./packing/joining.Joiner.place_chain() owes ./packing/joining.join() owes ./packing/joining.longest_first() owes ./packing/joining.shorten_suffix() owes ./packing/layout.Draft.fill_gap() owes ./packing/layout.Draft.put() owes ./packing/layout.lay_out() owes ./packing/layout.roomiest_first() owes ./packing/layout.strictest_first() owes ./packing/planner.arrange() owes ./packing/planner.plan() owes ./packing/trie.Trie.add_level() owes ./packing/trie.Trie.add_nodes() owes ./packing/trie.Trie.child() owes ./packing/trie.Trie.link_fallbacks() owes ./packing/trie.Trie.new() owes ./packing/trie.Trie.step() owes ./packing/trie.index_children() owes ./packing/trie.read_symbols() owes ./packing/trie.sort_walkers() owes assumed functions owes tests that return
  sequence_is_placed
  shorter
  spares_are_hidden
  start_of
./packing/room
  (its check supposed facts of unnamed instances)
  Block.gap
  Block.room
  are_picked
  end_to_end
  end_to_end_grows
  is_no_larger
  is_part_of
  is_strictest_first
  listed_group_ends
  max_alignment
  narrowest_goes_first
  no_block
  overlap_is_no_larger
  part_is_no_larger
  picks_are_no_larger
  picks_take_less
  room
  round_up
  round_up_adds
  round_up_is_least
  span
  span_covers
  span_shrinks
  tight_beats_plain
  tight_end
  tight_end_beats_listed
  tight_end_covers
  tight_end_grows
  tight_end_shrinks
  tight_size
  tight_size_covers
  widest_gap
./packing/strategy
  (its check supposed facts of unnamed instances)
  Strategy.all
  Strategy.name#cells
  Strategy.word_#cells
./packing/text
  (its check supposed facts of unnamed instances)
  contains
  contains_through
  equal_if_as_long
  has_suffix
  occurs_at
  occurs_at_end
  occurs_in_itself
  occurs_in_longer
  occurs_inside
  occurs_through
  overlap_joins
  prefix_occurs
  suffix_grows
  suffix_of_prefix
  suffix_of_suffix
./packing/trie
  (its check supposed facts of unnamed instances)
  Trie.add_level owes ./packing/trie.Trie.add_level()
  Trie.add_nodes owes ./packing/trie.Trie.add_level() owes ./packing/trie.Trie.add_nodes() owes ./packing/trie.read_symbols() owes ./packing/trie.sort_walkers() owes assumed functions
  Trie.can_step
  Trie.child owes ./packing/trie.Trie.child()
  Trie.has_paths
  Trie.is_deepest
  Trie.is_tree
  Trie.is_valid
  Trie.link_fallbacks owes ./packing/trie.Trie.child() owes ./packing/trie.Trie.link_fallbacks() owes ./packing/trie.Trie.step()
  Trie.new owes ./packing/trie.Trie.add_level() owes ./packing/trie.Trie.add_nodes() owes ./packing/trie.Trie.child() owes ./packing/trie.Trie.link_fallbacks() owes ./packing/trie.Trie.new() owes ./packing/trie.Trie.step() owes ./packing/trie.index_children() owes ./packing/trie.read_symbols() owes ./packing/trie.sort_walkers() owes assumed functions
  Trie.new never panics owes ./packing/trie.Trie.add_level() owes ./packing/trie.Trie.add_nodes() owes ./packing/trie.Trie.child() owes ./packing/trie.Trie.link_fallbacks() owes ./packing/trie.Trie.new() owes ./packing/trie.Trie.step() owes ./packing/trie.index_children() owes ./packing/trie.read_symbols() owes ./packing/trie.sort_walkers() owes assumed functions
  Trie.sequence
  Trie.sequences
  Trie.size
  Trie.step owes ./packing/trie.Trie.child() owes ./packing/trie.Trie.step()
  Trie.step never panics owes ./packing/trie.Trie.child() owes ./packing/trie.Trie.step()
  Trie.word
  are_in_order
  are_ready
  child_is_deepest
  children_are_in_order
  ends_with_child
  fallback_follows
  fallback_is_next
  fallback_may_continue
  has_paths
  has_symbols_below
  have_walked
  index_children owes ./packing/trie.index_children()
  is_deepest
  is_fallback
  is_first_child
  is_index
  is_tree
  last_stands_for
  leave_none_out
  may_continue
  node_has_parent
  node_is_its_deepest
  nodes_are_in_order
  parent_is_prefix
  read_symbols owes ./packing/trie.read_symbols()
  root
  root_is_deepest
  sort_walkers owes ./packing/trie.sort_walkers() owes assumed functions
  stands_for
  step_follows_text
  suffix_comes_first
  suffixes_nest
  tree_grows
  words_differ
./proved
  (its check supposed facts of unnamed instances)
  add_and_get owes ./packing/containment.Search.add_piece() owes ./packing/containment.Search.empty() owes ./packing/containment.Search.house() owes ./packing/containment.Search.house_suffixes() owes ./packing/containment.Search.new() owes ./packing/containment.find_originals() owes ./packing/containment.nearest_waiting() owes ./packing/containment.nest() owes ./packing/containment.offer() owes ./packing/containment.order_turns() owes ./packing/joining.Joiner.extend_tail() owes ./packing/joining.Joiner.find_head() owes ./packing/joining.Joiner.finish() owes ./packing/joining.Joiner.link() owes ./packing/joining.Joiner.new() owes ./packing/joining.Joiner.offer_head() owes ./packing/joining.Joiner.offer_heads() owes ./packing/joining.Joiner.place_chain() owes ./packing/joining.join() owes ./packing/joining.longest_first() owes ./packing/joining.shorten_suffix() owes ./packing/layout.Draft.fill_gap() owes ./packing/layout.Draft.put() owes ./packing/layout.lay_out() owes ./packing/layout.roomiest_first() owes ./packing/layout.strictest_first() owes ./packing/planner.arrange() owes ./packing/planner.plan() owes ./packing/trie.Trie.add_level() owes ./packing/trie.Trie.add_nodes() owes ./packing/trie.Trie.child() owes ./packing/trie.Trie.link_fallbacks() owes ./packing/trie.Trie.new() owes ./packing/trie.Trie.step() owes ./packing/trie.index_children() owes ./packing/trie.read_symbols() owes ./packing/trie.sort_walkers() owes ./seqpool.first_item() owes ./seqpool.new_items() owes ./seqpool.number() owes assumed functions owes tests that return
  add_later owes ./packing/containment.Search.add_piece() owes ./packing/containment.Search.empty() owes ./packing/containment.Search.house() owes ./packing/containment.Search.house_suffixes() owes ./packing/containment.Search.new() owes ./packing/containment.find_originals() owes ./packing/containment.nearest_waiting() owes ./packing/containment.nest() owes ./packing/containment.offer() owes ./packing/containment.order_turns() owes ./packing/joining.Joiner.extend_tail() owes ./packing/joining.Joiner.find_head() owes ./packing/joining.Joiner.finish() owes ./packing/joining.Joiner.link() owes ./packing/joining.Joiner.new() owes ./packing/joining.Joiner.offer_head() owes ./packing/joining.Joiner.offer_heads() owes ./packing/joining.Joiner.place_chain() owes ./packing/joining.join() owes ./packing/joining.longest_first() owes ./packing/joining.shorten_suffix() owes ./packing/layout.Draft.fill_gap() owes ./packing/layout.Draft.put() owes ./packing/layout.lay_out() owes ./packing/layout.roomiest_first() owes ./packing/layout.strictest_first() owes ./packing/planner.arrange() owes ./packing/planner.plan() owes ./packing/trie.Trie.add_level() owes ./packing/trie.Trie.add_nodes() owes ./packing/trie.Trie.child() owes ./packing/trie.Trie.link_fallbacks() owes ./packing/trie.Trie.new() owes ./packing/trie.Trie.step() owes ./packing/trie.index_children() owes ./packing/trie.read_symbols() owes ./packing/trie.sort_walkers() owes ./seqpool.first_item() owes ./seqpool.new_items() owes ./seqpool.number() owes assumed functions owes tests that return
./seqpool
  (its check supposed facts of unnamed instances)
  EarlyTerminator.text#meets#Shown
  MaxSize#check
  MaxSize#unmet
  MaxSize#where
  MaxSize.of
  Pool.add owes ./packing/containment.Search.add_piece() owes ./packing/containment.Search.empty() owes ./packing/containment.Search.house() owes ./packing/containment.Search.house_suffixes() owes ./packing/containment.Search.new() owes ./packing/containment.find_originals() owes ./packing/containment.nearest_waiting() owes ./packing/containment.nest() owes ./packing/containment.offer() owes ./packing/containment.order_turns() owes ./packing/joining.Joiner.extend_tail() owes ./packing/joining.Joiner.find_head() owes ./packing/joining.Joiner.finish() owes ./packing/joining.Joiner.link() owes ./packing/joining.Joiner.new() owes ./packing/joining.Joiner.offer_head() owes ./packing/joining.Joiner.offer_heads() owes ./packing/joining.Joiner.place_chain() owes ./packing/joining.join() owes ./packing/joining.longest_first() owes ./packing/joining.shorten_suffix() owes ./packing/layout.Draft.fill_gap() owes ./packing/layout.Draft.put() owes ./packing/layout.lay_out() owes ./packing/layout.roomiest_first() owes ./packing/layout.strictest_first() owes ./packing/planner.arrange() owes ./packing/planner.plan() owes ./packing/trie.Trie.add_level() owes ./packing/trie.Trie.add_nodes() owes ./packing/trie.Trie.child() owes ./packing/trie.Trie.link_fallbacks() owes ./packing/trie.Trie.new() owes ./packing/trie.Trie.step() owes ./packing/trie.index_children() owes ./packing/trie.read_symbols() owes ./packing/trie.sort_walkers() owes ./seqpool.first_item() owes ./seqpool.new_items() owes ./seqpool.number() owes assumed functions owes room for claim 1325327585753122373 owes room for claim 1625951345555340439 owes room for claim 2750097248924005026 owes room for claim 4007813133089865892 owes tests that return
  Pool.get
  Pool.holds
  Pool.new
  Pool.new.items#default
  Pool.new.max_size#default
  Pool.new.padding#default
  Sequence.alignment#default
  Sequence.terminator#default
  TooLarge.text#meets#Shown
  agree
  are_hidden
  are_numbered
  block_of
  can_write
  contained_are_hidden
  contained_are_spare
  contained_need_no_room owes room for claim 179769252731172845
  first_item owes ./seqpool.first_item()
  has_own_terminator
  has_run
  is_alphabet
  is_consistent
  is_contained
  is_first_early_terminator
  is_numbering
  is_stored
  is_written
  longest_list
  new_items owes ./seqpool.new_items()
  number owes ./seqpool.number()
  plain_is_no_shorter owes room for claim 2689651830076695446
  plain_size
  plain_size_needs_items owes room for claim 3920406045542011150
  plan_addition owes ./packing/containment.Search.add_piece() owes ./packing/containment.Search.empty() owes ./packing/containment.Search.house() owes ./packing/containment.Search.house_suffixes() owes ./packing/containment.Search.new() owes ./packing/containment.find_originals() owes ./packing/containment.nearest_waiting() owes ./packing/containment.nest() owes ./packing/containment.offer() owes ./packing/containment.order_turns() owes ./packing/joining.Joiner.extend_tail() owes ./packing/joining.Joiner.find_head() owes ./packing/joining.Joiner.finish() owes ./packing/joining.Joiner.link() owes ./packing/joining.Joiner.new() owes ./packing/joining.Joiner.offer_head() owes ./packing/joining.Joiner.offer_heads() owes ./packing/joining.Joiner.place_chain() owes ./packing/joining.join() owes ./packing/joining.longest_first() owes ./packing/joining.shorten_suffix() owes ./packing/layout.Draft.fill_gap() owes ./packing/layout.Draft.put() owes ./packing/layout.lay_out() owes ./packing/layout.roomiest_first() owes ./packing/layout.strictest_first() owes ./packing/planner.arrange() owes ./packing/planner.plan() owes ./packing/trie.Trie.add_level() owes ./packing/trie.Trie.add_nodes() owes ./packing/trie.Trie.child() owes ./packing/trie.Trie.link_fallbacks() owes ./packing/trie.Trie.new() owes ./packing/trie.Trie.step() owes ./packing/trie.index_children() owes ./packing/trie.read_symbols() owes ./packing/trie.sort_walkers() owes ./seqpool.number() owes assumed functions owes tests that return
  plan_can_be_written
  run_has_symbols
  runs_agree
  stored
  stored_form
  without_contained
  written_is_stored
