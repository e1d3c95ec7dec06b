// Keeps the gate's two edges whole. A break in an inner upright is measured as a gap, but one at an
// edge has nothing beyond it to measure to.
import ./gate { Column }

// Says that the outermost upright on each side is one piece.
pub spec fn has_whole_edges(columns: [Column]) -> Bool {
  every index, column in columns {
    if index == 0 or index == columns.size - 1 { column.uprights.size == 1 }
  }
}
