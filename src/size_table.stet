// The engineer's table of pipe sizes, and the choice of a size for a flow.
import json { Json }
import ./units { Diameter, Flow, LitresPerSecond, Slope }

pub data PipeSize { diameter: Diameter, capacity: Flow, min_slope: Slope, max_slope: Slope? = none }

pub type SizeTable { pub readonly rows: List<PipeSize> }
  claim @rows.size > 0, "the table needs at least one size"
  // allow(slow-guard): a table has a few dozen rows, and never more than there are diameters
  claim is_rising(@rows), "the diameters have to rise from row to row"

pub SizeTable is Json

spec fn is_rising(rows: [PipeSize]) -> Bool {
  every j in 0..rows.size {
    every i in 0..j { rows[i].diameter < rows[j].diameter }
  }
}

pub table TableError | message: Str {
  repeated_diameter  | "The table already has that diameter."
  last_size          | "The table needs at least one size."
  slopes_reversed    | "A size's greatest slope is below its least."
}

// Concrete pipes flowing full at about 0.9 m/s, by Manning's formula with n = 0.013. At 25 times
// the slope, they flow five times as fast.
pub fn SizeTable.standard() -> SizeTable {
  SizeTable {
    rows: [
      PipeSize { diameter: 300, capacity: 64, min_slope: 0.44, max_slope: 11 },
      PipeSize { diameter: 375, capacity: 99, min_slope: 0.32, max_slope: 8 },
      PipeSize { diameter: 450, capacity: 145, min_slope: 0.26, max_slope: 6.5 },
      PipeSize { diameter: 525, capacity: 197, min_slope: 0.21, max_slope: 5.25 },
      PipeSize { diameter: 600, capacity: 253, min_slope: 0.17, max_slope: 4.25 },
      PipeSize { diameter: 750, capacity: 401, min_slope: 0.13, max_slope: 3.25 },
      PipeSize { diameter: 900, capacity: 572, min_slope: 0.1, max_slope: 2.5 },
      PipeSize { diameter: 1200, capacity: 1031, min_slope: 0.07, max_slope: 1.75 },
    ],
  }
}

pub fn SizeTable.check_slopes(self) {
  if @rows.any(row => row.max_slope is some(greatest) and greatest < row.min_slope) {
    fail TableError.slopes_reversed
  }
}

pub fn SizeTable.add(edit self, size: PipeSize) {
  claim fails == (old @rows).any(row => row.diameter == size.diameter)
  claim if succeeds { @rows.has(size) }

  if @rows.any(row => row.diameter == size.diameter) { fail TableError.repeated_diameter }
  position = @rows.find_where(row => row.diameter > size.diameter) else @rows.size
  @rows.insert(position, size)
}

pub fn SizeTable.remove(edit self, row: Size) {
  require row < @rows.size

  if @rows.size == 1 { fail TableError.last_size }
  @rows.remove(row)
}

pub fn SizeTable.change(edit self, row: Size, size: PipeSize) {
  require row < @rows.size

  replaced = @rows[row].diameter
  if size.diameter == replaced {
    @rows[row] = size
  } else {
    @add(size)
    @remove(if size.diameter < replaced { row + 1 } else { row })
  }
}

pub fn SizeTable.with_diameter(self, diameter: Int) -> PipeSize? {
  @rows.first_where(row => row.diameter == diameter)
}

// Returns the smallest size that carries the flow, of those that are `at_least` so wide. If none
// does, it returns the largest, so that the rest of the drain can still be worked out.
pub fn SizeTable.size_for(self, flow: LitresPerSecond, at_least: Int = 0) -> PipeSize {
  claim @rows.has(result)
  spec will_do = result.capacity >= flow and result.diameter >= at_least
  claim every row in @rows {
    if row.capacity >= flow and row.diameter >= at_least {
      will_do and result.diameter <= row.diameter
    }
  }

  claim will_do or every row in @rows { row.diameter <= result.diameter }

  found = @rows.find_where(row => row.capacity >= flow and row.diameter >= at_least)
  @rows[found else (@rows.size - 1)]
}

// This holds even for a table whose capacities don't rise with its diameters.
pub proof fn more_flow_never_gets_a_smaller_size(
  sizes: SizeTable,
  less: LitresPerSecond,
  more: LitresPerSecond,
) {
  require less <= more
  claim sizes.size_for(less).diameter <= sizes.size_for(more).diameter
}
