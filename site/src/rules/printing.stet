// The presses that stamp a length of cotton, by a hand that's never quite steady.
import math { tau }
import random
import ./area { Area }
import ./block
import ./carving { Carving }
import ./stroke { Dye, units_per_cm }
import ./tiling { Tile }

pub const length_cm = 120
pub const width_cm = 60

pub const cotton = Area {
  left: -length_cm * units_per_cm / 2,
  top: -width_cm * units_per_cm / 2,
  right: length_cm * units_per_cm / 2 - 1,
  bottom: width_cm * units_per_cm / 2 - 1,
}

pub type Percent = Int where 0 <= it <= 100

// One press of one block.
pub data Impression {
  dye: Dye,
  tile: Tile,
  // The share of the dye that's left on the cloth by the block's firmest and lightest edges.
  firmest: F64,
  lightest: F64,
  // The direction of the lightest edge, in radians.
  lean: F64,
  // How far the block lands from its mark, in units.
  slip: (F64, F64),
}

// At its worst, a hand loses this much pressure, as much again by leaning, and slips by a
// millimeter.
const worst_loss = 0.22
const worst_slip = 4.0

// Each dye is finished before the next begins. A seed gives the same slips at any unevenness.
pub fn impressions_of(carved: Carving, unevenness: Percent, seed: Int) -> List<Impression> {
  (tiles, shake) = (tiles_on_cotton(carved), F64(unevenness) / 100.0)
  var rng = random.new(seed), impressions = List<Impression>()
  for dye in carved.dyes {
    for tile in tiles {
      firmest = 1.0 - shake * worst_loss * rng.float()
      lightest = firmest - shake * worst_loss * rng.float()
      (slipped, heading) = (shake * worst_slip * rng.float(), tau * rng.float())
      slip = (slipped * heading.cos(), slipped * heading.sin())
      impressions.push(Impression { dye, tile, firmest, lightest, lean: tau * rng.float(), slip })
    }
  }

  impressions
}

// The printer works down one column and up the next.
fn tiles_on_cotton(carved: Carving) -> List<Tile> {
  (cells, grid) = (cotton.in_cells(carved.design.cell_size), block.grid(carved.design.repeat))
  nearby = carved.bounds().copies_in(cotton, carved.design.tiling())
  touching =
    nearby.filter(tile => carved.block.cells.any(cell => cells.has(grid.place(tile, cell))))
  touching.sorted_by(tile => (tile.column, if tile.column % 2 == 0 { tile.row } else { -tile.row }))
}
