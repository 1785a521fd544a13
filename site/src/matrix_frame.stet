// The picture that a matrix is drawn in. A narrow matrix is shown at full length, and the page
// scrolls. A wide one would be too small to read, so it's put in a square and zoomed in on.
import extra/zoomable { Zoom }
import ./matrix_layout { Matrix, Placed, box_height }

// These are in the matrix's units, which are about a pixel each when it's comfortable to read.
const widest_in_full = 1_100.0
const legible_width = 780.0

pub data Frame { left: F64, width: F64, height: F64, is_square: Bool }

pub fn Frame.new(matrix: Matrix) -> Frame {
  if matrix.width <= widest_in_full {
    return Frame { left: 0.0, width: matrix.width, height: matrix.height, is_square: false }
  }

  side = max(matrix.width, matrix.height)
  Frame { left: (matrix.width - side) / 2.0, width: side, height: side, is_square: true }
}

pub fn Frame.legible_scale(self) -> F64 {
  if @is_square { @width / legible_width } else { 1.0 }
}

// Puts a box in the middle, or higher up if there's nothing above it to show.
pub fn Frame.zoomed_to(self, box: Placed) -> Zoom {
  if not @is_square { return Zoom() }
  middle = max(box.y + box_height / 2.0, legible_width / 2.0)
  Zoom(@legible_scale(), (box.x - @left) / @width, middle / @height)
}
