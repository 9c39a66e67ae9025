// Fast analysis for bots in a skating duel, where used ice cracks and can't be crossed again.
//
// Each analysis takes the intact ice as a `Cells<width, height>`, and skaters as the cells that
// they stand on. A skater has to be on the rink, and its own cell always counts as cracked.

pub module

part bound, chambers, drawing, floods, proofs/awards, proofs/route, route

import ./cell as geometry
import ./cells as bitboard
import ./distance {
  can_reach, distance, distance_at, intact_ice, is_nearest, none_is_nearer, one_is_nearest, origin,
  same_distance, step_back, touches,
}
import ./fill
import ./grid { Grid, Place, Stack, Walk, blocked, cell_at, neighbors, open }
import ./plane { fits_registers }
import ./point { Point, point_of, points_of }
import ./racing
import ./rules { gets_first, is_legal_route, is_tie }
import ./search {
  Layout, Search, backing_out_finishes_one, going_on_finishes_nothing, layout_of, places_are_cells,
}
import ./survey

pub type Cell = geometry.Cell
pub type Direction = geometry.Direction
pub type Cells<width, height> = bitboard.Cells<width, height>
