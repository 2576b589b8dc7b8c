// A loop winds in until it collapses into a muddy heap. After a while the heap flings its dogs out,
// and since their targets haven't changed, they spiral in again.
import math { tau }
import ./chains { chain_from }
import ./dogs { Dog }
import ./grounds { Point, direction, distance, on_lawn, point }
import ./pack { Pack }
import ./park { Park }

const heap_seconds = 3.5
const mud_per_second = 0.05
const spin_per_second = 2.2

// `angle` starts from the time, so that no two heaps in one place throw their dogs the same way.
pub data Heap { center: Point, dogs: List<Dog>, angle: F64, age: F64 = 0.0 }

// The mark that a heap leaves on the lawn.
pub data Puddle { center: Point, radius: F64, made_at: F64 }

pub fn Heap.radius(self) -> F64 { 14.0 + 2.8 * F64(@dogs.size) }

// Where one of its dogs is, as a direction from its center.
fn Heap.bearing(self, place: Int) -> Point {
  direction(@angle + tau * F64(place) / F64(@dogs.size))
}

pub fn Heap.has_target_of(self, pack: Pack, dog: Dog) -> Bool {
  pack.targets.get(dog) is some(:dog(other)) and @dogs.has(other)
}

pub fn advance(edit park: Park, seconds: F64) {
  claim identical(park.pack, old park.pack) and identical(park.kit, old park.kit)

  for heap in replace(edit park.heaps, []) {
    if churn(edit park, heap, seconds) is some(lasting) { park.heaps.push(lasting) }
  }

  for dog in park.pack.targets.keys() {
    if park.is_on_feet(dog) and not join_heap(edit park, dog) { collapse_loop(edit park, dog) }
  }
}

// Returns what's left of the heap, if anything is.
fn churn(edit park: Park, before: Heap, seconds: F64) -> Heap? {
  // A dog stays only while its target does, so luring one away unwinds those behind it.
  dogs = before.dogs.filter(dog => before.has_target_of(park.pack, dog))
  angle = before.angle + spin_per_second * seconds
  heap = Heap { center: before.center, dogs, angle, age: before.age + seconds }
  if heap.dogs.is_empty() or heap.age >= heap_seconds {
    burst(edit park, heap)
    return none
  }

  for place, dog in heap.dogs {
    edit body = park.body(dog)
    body.spot = body.spot.mix(
      on_lawn(heap.center + heap.bearing(place) * heap.radius()),
      min(seconds * 8.0, 1.0),
    )
    body.mud = min(body.mud + mud_per_second * seconds, 1.0)
  }

  heap
}

fn burst(edit park: Park, heap: Heap) {
  spread = 120.0 + 9.0 * F64(heap.dogs.size)
  middle = on_lawn(heap.center, margin: spread + 24.0)
  for place, dog in heap.dogs {
    park.body(dog).landing = on_lawn(middle + heap.bearing(place) * spread)
  }
}

fn join_heap(edit park: Park, dog: Dog) -> Bool {
  place = park.heaps.find_where(heap => heap.has_target_of(park.pack, dog)) else return false
  heap = park.heaps[place]
  if distance(park.body(dog).spot, heap.center) > heap.radius() + 16.0 { return false }
  park.heaps[place].dogs.push(dog)
  true
}

fn collapse_loop(edit park: Park, dog: Dog) {
  chain = chain_from(park.pack, dog)
  if not chain.is_loop() { return }

  var heap = Heap { center: point(0.0, 0.0), dogs: [dog] + chain.ahead, angle: park.seconds * 2.4 }
  for member in heap.dogs { heap.center += park.body(member).spot / F64(heap.dogs.size) }

  is_tight = heap.dogs.all(
    member => park.is_on_feet(member)
      and distance(park.body(member).spot, heap.center) < heap.radius()
  )
  if not is_tight { return }
  park.puddles.push(Puddle {
    center: heap.center,
    radius: heap.radius() + 14.0,
    made_at: park.seconds,
  })

  park.heaps.push(heap)
}
