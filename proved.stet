// The laws that compare several keys or calls. This module is only here for its proofs.
//
// This map follows "What's proved" in README.md. Each file in laws/ has its laws first, and then
// their terms and lemmas. A promise about a single call is a claim at the top of that function, and
// those are named here with the function's file.
//
// Order and nesting: laws/order.stet
//   Keys sort as places do         keys_sort_in_finding_aid_order
//   Each place has its own key     pack (findingaid.stet)
//   The layout and the limits      keys_have_the_documented_layout
//                                  places_have_the_documented_limits
//   What a range holds             a_range_holds_just_its_descendants
//                                  a_range_lies_inside_its_parents, sibling_ranges_are_apart
//
// New keys: laws/insertion.stet
//   Between their neighbors        between, insert (insertion.stet)
//                                  an_issued_key_has_a_range_to_itself
//                                  a_fitting_insertion_lands_at_its_position
//   Halfway, or a stride away      a_new_key_goes_halfway_or_a_stride_away
//   First keys                     first_keys (insertion.stet)
//                                  first_keys_leave_room_at_every_position
//   When a call finds no room      between, insert (insertion.stet)
//
// Renumbering: laws/renumbering.stet
//   The same order and parents     renumbering_keeps_the_order, renumbering_keeps_each_parent
//   The new component              a_renumbered_insertion_lands_at_its_position
//                                  a_renumbered_insertion_starts_empty
//   Nothing outside its range      Renumbering.new_key (renumbering.stet)
//                                  a_renumbering_stays_inside_the_parent
//
// Plans: laws/plans.stet
//   When a run is refused          place_run (placing.stet)
//   Just the run is put in         a_run_lands_at_its_position, a_plan_keeps_the_rest_in_order
//                                  a_plan_accepts_each_stored_key
//   What's inside an item          a_moved_component_takes_its_contents
//                                  only_an_items_contents_land_in_it
//   Nothing else is moved          only_the_runs_items_change_parent
//                                  a_plan_leaves_other_parents_alone
//   No key twice                   a_plan_gives_no_key_twice
//   Strays                         a_plan_refuses_just_the_strays_in_its_way
//   Its ranges and moves           Plan.ranges (plan.stet)
//                                  a_plan_rewrites_just_what_it_lists
//                                  each_listed_move_is_what_a_plan_does
//
// Storage: laws/storage.stet
//   Bits and text read back        Key.from_bits (storage.stet)
//                                  a_keys_text_reads_back, only_a_keys_text_reads_as_it
//   Text and bytes sort            stored_text_sorts_as_keys_do, stored_bytes_sort_as_keys_do
//   The two columns                columns_are_the_documented_numbers
//                                  just_a_keys_columns_read_as_it, stored_columns_sort_as_keys_do
//                                  columns_find_just_whats_in_a_range
//
// Every call
//   A refusal is true              each function's `claim if fails problem`
//   No panic, and no endless loop  the `must` lines in findingaid.stet
//                                  no_argument_makes_a_caller_panic, below

// The same line in findingaid.stet doesn't reach this file.
must be proved

import codec
import u128 { U128 }
import ./findingaid {
  Key, Level, pack, Move, Range, Renumbering, between, first_keys, insert, is_carried, max_children,
  move_over, Plan, RunItem, place_run, staying_of, has_room, are_children,
}

part laws/order, laws/insertion, laws/renumbering, laws/plans, laws/storage

// A `require` or a ranged parameter panics in the caller, which the package's `must not panic`
// doesn't cover. So this plays a catalog that passes on whatever it's given, unchecked.
pub fn no_argument_makes_a_caller_panic(
  place: [Int],
  number: Int,
  other_number: Int,
  text: Str,
  bits: U128,
  key: Key,
  parent: Key?,
  left: Key?,
  right: Key?,
  siblings: [Key],
  range: Range,
  renumbering: Renumbering,
  run: [RunItem],
  plan: Plan,
) {
  claim never panics

  _ = pack(place) catch _ {}
  _ = first_keys(parent, number) catch _ {}
  _ = between(parent, left, right) catch _ {}
  _ = insert(parent, siblings, number) catch _ {}
  _ = renumbering.new_key(key) catch _ {}
  _ = place_run(parent, siblings, number, run) catch _ {}
  _ = plan.new_key(key) catch _ {}
  _ = (plan.moves(), plan.ranges())
  _ = (renumbering.range(), key.range(), range.has(key))
  _ = (key.place(), key.level(), key.number(), key.parent())
  _ = (key.text(), Key.read(text), Key.from_bits(bits))
  _ = (key.columns(), Key.from_columns(number, other_number))
}
