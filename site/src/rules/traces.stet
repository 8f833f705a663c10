// Follows an hour's water up from a gate to the sluice, or down from a reach to the gates.
import ./sheets { Cell }
import ./villages { Spot, Village }

pub type Trace = gate(Cell) | reach(Spot)

// Whether the water that a gate takes in the cell's hour has come through the spot.
fn feeds(village: Village, spot: Spot, cell: Cell) -> Bool {
  village.farmers[cell.gate].delay_from(spot.reach) == cell.hour - spot.hour
}

pub fn Trace.has_cell(self, village: Village, cell: Cell) -> Bool {
  match self {
    :gate(own) => own == cell
    :reach(spot) => feeds(village, spot, cell)
  }
}

pub fn Trace.has_spot(self, village: Village, spot: Spot) -> Bool {
  match self {
    :gate(cell) => feeds(village, spot, cell)
    :reach(own) => own == spot
  }
}

pub fn Trace.has_reach(self, village: Village, reach: Size) -> Bool {
  match self {
    :gate(cell) => village.farmers[cell.gate].route.has(reach)
    :reach(own) => own.reach == reach
  }
}
