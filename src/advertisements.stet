// The small advertisements that fill up short columns.
import ./plane { point }
import ./svg
import ./typeset { Column, Style }

pub table Advertisement | product: Str   | pitch: Str {
  husk                  | "HUSKOLINE"    | "Keeps the damp out. As used by leading coconuts. Of all chemists, 1s. 3d."
  pencils               | "TRY A PENCIL" | "Pointed at one end and forgiving at the other. Ask for Bunting’s, and take no other."
  beach                 | "BEACH TO LET" | "Sunny aspect, no crabs. Would suit single nut wishing to put down roots. Box 14."
  cruises               | "WHY DRIFT?"   | "The Punctual Line arrives on purpose. Sailings weekly, currents permitting."
  crabs                 | "NUTS WANTED"  | "Any condition. Warm welcome assured. Apply sideways, to A Friend, The Shingle."
  hats                  | "SOU’WESTERS"  | "Good in any wind, despite the name. Gribble & Daughter, The Quay."
}

// Fills the foot of a column with as many of these as there's room for.
pub fn fill(edit column: Column, depth: F64, waiting: [Advertisement]) {
  pitch = Style { size: 14.0, face: :italic }
  var boxes = List<Column>(), spare = depth - column.depth
  for advertisement in waiting {
    var box = Column(column.width - 20.0)
    box.heading(advertisement.product, Style { size: 22.0, face: :bold, tracking: 1.0 })
    for line in pitch.wrap(advertisement.pitch, box.width) { box.heading(line, pitch) }
    if box.depth + 20.0 > spare { continue }
    spare -= box.depth + 20.0
    boxes.push(box)
  }

  for box in boxes {
    inside = box.depth + 10.0 + spare / F64(boxes.size)
    column.skip(10.0)
    frame = svg.box(point(0.0, 0.0), point(column.width, inside), svg.black)
    column.add("{frame}{box.placed(point(10.0, (inside - box.depth) / 2.0 + 1.0))}", inside)
  }
}

test "advertisements never overrun a column" (depth: u8) {
  var column = Column(200.0)
  fill(edit column, 3.0 * F64(depth), Advertisement.all)
  expect column.depth <= 3.0 * F64(depth) + 1e-6
}
