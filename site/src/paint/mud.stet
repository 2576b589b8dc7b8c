import browser
import math { tau }
import ../rules/grounds { direction }
import ../rules/heaps { Heap, Puddle }
import ./brush { Brush }
import ./dog { mud_color }

// It's one path, so that a faded puddle is no darker where its blobs overlap.
pub fn paint_puddle(brush: Brush, puddle: Puddle) {
  brush.pen.begin_path()
  for i in 0..16 {
    wobble = (F64(i) * 12.9 + puddle.made_at).sin()
    (reach, size) = if i < 9 {
      (0.42, 0.5 + 0.1 * wobble)
    } else {
      (1.2 + 0.15 * wobble, 0.08 - 0.04 * wobble)
    }

    blob = puddle.center + direction(F64(i) * 2.4 + puddle.made_at) * (puddle.radius * reach)
    brush.pen.move_to(blob.x, blob.y)
    brush.pen.arc(blob.x, blob.y, puddle.radius * size, 0, tau)
  }

  brush.fill(mud_color)
}

// The cloud that a heap kicks up, and the clods that fly out of it.
pub fn paint_scuffle(brush: Brush, heap: Heap) {
  size = (heap.radius() + 14.0) * min(heap.age * 5.0, 1.0)
  for (scale, color) in [(1.0, "#96714a"), (0.8, "#b8946a")] {
    brush.dot(heap.center, size * scale * 0.8, color)
    for i in 0..9 {
      puff = heap.center + direction(tau * F64(i) / 9.0 - heap.age) * (size * scale * 0.8)
      brush.dot(puff, size * (0.38 + 0.07 * (heap.age * 11.0 + F64(i) * 2.0).sin()), color)
    }
  }

  for i in 0..12 {
    flights = heap.age * 1.7 + F64(i) * 0.37
    part = flights.floor_mod(1.0)
    clod = heap.center + direction(F64(i) * 2.4 + flights.floor()) * (size + 44.0 * part)
    brush.dot(clod, 4.5 * (1.0 - part), mud_color)
  }
}
