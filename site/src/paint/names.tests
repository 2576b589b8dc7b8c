import ../rules/outings { Outing }
import ../rules/samples { take_advice }
import ../rules/session { Session }
import ./signs { paused_corner, shout_patch, sign_patch }

// A desktop, two phones held sideways and two held upright.
const screens: List<(F64, F64)> = [
  (952.0, 610.0), (523.0, 342.0), (296.0, 272.0), (390.0, 600.0), (320.0, 330.0),
]

// This takes every letter to be as wide as a broad one.
fn half_of(camera: Camera, text: Str, size: F64) -> Point {
  point(0.36 * F64(text.size) + 0.5, 0.8) * camera.legible(size)
}

fn names_on(camera: Camera, park: Park, attention: Attention, before: [Name] = []) -> List<Name> {
  signs = Gate.all.map(gate => sign_patch(camera, gate, half_of(camera, gate.name, 12.0)))
    + park.pack.wanted.map(
      (dog, gate) => shout_patch(camera, gate, half_of(camera, "{dog.title}!", 16.0))
    )
    + [paused_corner(camera)]
  arrange_names(camera, park, attention, signs, before, (text, size) => half_of(camera, text, size))
}

fn covers(camera: Camera, name: Name, spot: Point) -> Bool {
  offset = camera.upright(spot) - name.room.patch.center
  offset.x.abs() < name.room.patch.half.x and offset.y.abs() < name.room.patch.half.y
}

fn expect_readable(park: Park, attention: Attention) {
  for (width, height) in screens {
    camera = Camera { width, height }
    names = names_on(camera, park, attention)
    expect attention.named.all(
      dog => names.any(name => name.dog == dog and name.text.contains(dog.title))
    )
    for name in names {
      expect names.count(other => other.room.patch.overlaps(name.room.patch)) == 1
      for arrow in arrows_in(park) {
        shaft = shaft_of(arrow)
        (start, end) = (shaft[shaft.size - 2], shaft[shaft.size - 1])
        expect not covers(camera, name, end + (end - start).normalize_or_zero() * 6.0)
        expect not covers(camera, name, end - (end - start).normalize_or_zero() * 8.0)
        if name.style != :example { continue }
        for part in 0..=20 {
          expect not covers(camera, name, start.mix(end, F64(part) / 20.0))
        }
      }
    }
  }
}

test "in any crowd the names that are asked for show, and none covers a name or an arrowhead" (
  outing: Outing,
  seed: u16,
  tenths: u8,
  throws: Bool,
  choices: [u8; 4],
) {
  var session = Session(outing, seed)
  session.play(3.0)
  if throws { take_advice(edit session) }
  session.play(F64(tenths) / 10.0)
  loose = session.park.pack.targets.keys()
  named = choices.map(choice => loose[choice % loose.size])
  expect_readable(session.park, Attention { named, example: named[3] })
}

test "Pepper's and Ziggy's names both show in the evening rush of park 42" {
  var session = Session(:evening, 42)
  session.play(18.0)
  expect_readable(session.park, Attention { named: [:pepper, :ziggy], example: :ziggy })
}

test "the example's long label finds room beside a heap on the smallest screen" {
  var session = Session(:evening, 0)
  for seconds in [3.0, 23.9] { session.play(seconds) }
  expect_readable(session.park, Attention { named: [:pepper, :luna, :rufus, :pip], example: :pip })
}

test "the example's dog keeps its name when the arrows leave no room for the longer label" {
  var session = Session(:evening, 9)
  session.play(3.0)
  take_advice(edit session)
  session.play(16.8)
  for dog in session.park.pack.targets.keys() {
    expect_readable(session.park, Attention { named: [dog], example: dog })
  }
}

test "with room to spare every dog is named, and while nothing moves no name does" {
  park = Session(:evening, 42).park
  camera = Camera { width: 952.0, height: 610.0 }
  names = names_on(camera, park, Attention {})
  expect names.size == 14 and names_on(camera, park, Attention {}, before: names) == names
}
