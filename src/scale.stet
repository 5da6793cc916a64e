// The map's size on the page, and where the chart's points fall on it.
import ./hex { Cell }
import ./plane { Point, point }

pub const cell_width = 34.0
pub const width = cell_width * (F64(hex.columns) + 0.5)
pub const height = cell_width * (F64(hex.rows - 1) * plane.row_height + 1.0)

pub fn project(at: Point) -> Point { (at + point(0.5, 0.5)) * cell_width }

pub fn unproject(on_page: Point) -> Point { on_page * (1.0 / cell_width) - point(0.5, 0.5) }

pub fn locate(cell: Cell) -> Point { project(plane.center(cell)) }
