// Fast analysis for bots in a skating duel, where used ice cracks and can't be crossed again.

pub module

part bound, chambers, drawing, floods, route

import ./cell as geometry
import ./cells as bitboard
import ./grid { Grid, Place, cell_at, neighbors }

pub type Cell = geometry.Cell
pub type Direction = geometry.Direction
pub type Cells<width, height> = bitboard.Cells<width, height>
