// What a search is looking for decides which cells a chain may cross, and which it pays for.
import ./block { Slots }
import ./chart { Chart }

// A search takes these up in order. A cell that's too fine can't be in a route, but nor can it be
// in a barrier. Once such cells have ruled out both, there's a way through just them and clear
// cells. A tight spot is where a chain needs one even if every uncertain cell is free.
pub type Aim = route | barrier | way | tight_spot

// The cells of a block that a chain crosses for nothing.
pub inline fn Aim.free_cells(self, chart: Chart, block: Int) -> Slots {
  match self {
    :route | :way => chart.clear[block]
    :barrier => chart.live[block] & ~chart.uncertain[block]
    :tight_spot => chart.clear[block] | chart.uncertain[block]
  }
}

// Those that cost 1 each. A chain can't cross a cell that's neither free nor paid.
pub inline fn Aim.paid_cells(self, chart: Chart, block: Int) -> Slots {
  match self {
    :route | :barrier => chart.uncertain[block]
    :way | :tight_spot => chart.too_fine(block)
  }
}
