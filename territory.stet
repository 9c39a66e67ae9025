// Fast analysis for bots in a skating duel, where used ice cracks and can't be crossed again.
//
// Each analysis takes the intact ice as a `Cells<width, height>`, and skaters as the cells that
// they stand on. A skater has to be on the rink, and its own cell always counts as cracked.
//
// Where to start reading:
// - A bot's types are in cell.stet, cells.stet and drawing.stet.
// - floods.stet scores a position, using racing.stet and fill.stet.
// - chambers.stet finds chambers and chokepoints, by the depth-first Walk in grid.stet.
// - bound.stet finds the survival bound. It tries survey.stet, which reads the map of rooms.stet,
//   and falls back on a Walk. Both use parity.stet.
// - route.stet finds the quick route.
// - search_route.stet searches for the longest route, using head_start.stet, endgame.stet,
//   explorer.stet and tie_break.stet. verdict.stet compares two searches.
// - plane.stet, colors.stet and flat.stet are ways to lay out a bitboard's bits.
//
// A bot runs nothing else. rules.stet and proved.stet state what's proved, along with the claims on
// each call, and proofs/ has the reasoning.

pub module

must terminate

part bound
part chambers
part drawing
part endgame
part explorer
part floods
part head_start
part proofs/ahead
part proofs/awards
part proofs/bound
part proofs/chokepoints
part proofs/endgame
part proofs/head_start
part proofs/route
part proofs/verdict
part route
part search_route
part tie_break
part verdict

import ./cell as geometry
import ./cells as bitboard
import ./proofs/distance {
  can_reach, distance, distance_at, intact_ice, is_nearest, none_is_nearer, one_is_nearest,
  same_distance, step_back, touches,
}
import ./fill
import ./grid { Frame, Grid, Place, Stack, Visit, Walk, blocked, cell_at, neighbors, open }
import ./proofs/limits {
  Arena, Limit, Limits, cover_again, cover_all, cover_both, cover_chamber, cover_one, limit_holds,
  limit_is_upper_bound, limits_from,
}
import ./parity { moves_to_even_cell, moves_to_odd_cell }
import ./plane { fits_registers }
import ./proofs/point { Point, point_of, points_of }
import ./racing
import ./rules {
  Route, gets_first, is_chokepoint, is_dead_end, is_legal_route, is_legal_up_to, is_tie,
  is_upper_bound, outlasts, planned_moves,
}
import ./proofs/walk_state {
  Layout, WalkState, backing_out_finishes_one, going_on_by_cell, going_on_finishes_nothing,
  last_frame_is_sealed, last_frame_leads_back, layout_of, owners_by_cell, places_are_cells,
  point_is_place, first_state, trail_is_on_rink,
}
import ./survey

pub type Cell = geometry.Cell
pub type Direction = geometry.Direction
pub type Cells<width, height> = bitboard.Cells<width, height>
