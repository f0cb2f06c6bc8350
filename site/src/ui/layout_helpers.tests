// What a test needs to check that the page's boxes fit, and keep off each other.
import test_tabs { BoundingBox }

pub fn window(width: Int, height: Int) -> BoundingBox {
  BoundingBox { x: 0.0, y: 0.0, width: F64(width), height: F64(height) }
}

pub fn middle(box: BoundingBox) -> (F64, F64) {
  (box.x + box.width / 2.0, box.y + box.height / 2.0)
}

fn is_within(inner: BoundingBox, outer: BoundingBox) -> Bool {
  inner.x >= outer.x
    and inner.y >= outer.y
    and inner.x + inner.width <= outer.x + outer.width
    and inner.y + inner.height <= outer.y + outer.height
}

pub fn expect_within(boxes: [BoundingBox], outer: BoundingBox) {
  expect (outer, boxes.filter(box => not is_within(box, outer))) == (outer, [])
}

pub fn expect_clear_of(boxes: [BoundingBox], others: [BoundingBox]) {
  expect boxes.filter(box => others.any(other => other.overlaps(box))) == []
}

pub fn expect_apart(boxes: [BoundingBox]) {
  for k, box in boxes { expect_clear_of([box], boxes[..k]) }
}
