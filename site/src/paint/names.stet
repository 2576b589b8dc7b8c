// The dogs' names. None covers another name or an arrowhead, so in a crowd a name stands off on a
// thread, and one that nobody is asking for may be left out.
import browser
import ../rules/arrows { arrows_in }
import ../rules/dogs { Dog }
import ../rules/grounds { Gate, Point, point }
import ../rules/park { Park }
import ../words
import ./arrow { head_reach, shaft_of }
import ./attention { Attention }
import ./brush { Brush, ink, paper }
import ./camera { Camera }
import ./clutter { Clutter, Need, Room, dog_half }
import ./patch { Patch }
import ./people { keeper_tag, shout_for }
import ./scenery { sign_for }
import ./signs { owner_spot, paused_corner }

const border = 2.0

table Style | size: F64 | color: Str | background: Str | need: Need {
  plain     | 10.5      | ink        | paper           | :if_room
  wanted    | 13.0      | paper      | ink             | :always
  featured  | 13.0      | ink        | "white"         | :always
  example   | 13.0      | ink        | "#ffd95e"       | :always_clear_of_shafts
  next      | 13.0      | ink        | "#d5ecff"       | :always
  hidden    | 12.0      | paper      | "#2f6b45"       | :always
}

pub data Name { dog: Dog, text: Text, style: Style, room: Room }

// The ways to label a dog, of which it gets the first that there's room for.
fn wordings(park: Park, attention: Attention, dog: Dog) -> List<(Text, Style)> {
  name: (Text, Style) = if park.pack.wanted.has(dog) {
    ("{dog.title}!", :wanted)
  } else {
    (dog.title, if attention.features(dog) { :featured } else { :plain })
  }

  if next_pick_wording(attention, dog) is some(label) { return [label, name] }
  if dog == attention.example { [("Drag {dog.title} like this", :example), name] } else { [name] }
}

fn next_pick_wording(attention: Attention, dog: Dog) -> (Text, Style)? {
  spotlight = try attention.spotlight
  pick = try spotlight.next_pick
  if pick.choice == :dog(dog) { return ("Next: {dog.title}", :next) }
  if pick.hidden.has(dog) { return ("Hidden: {dog.title}", :hidden) }
  if dog != spotlight.dog or pick.choice is :dog(_) { return none }
  ("{dog.title}, next: {words.target(dog, pick.choice)}", :next)
}

spec fn are_apart(names: [Name]) -> Bool {
  every later, name in names {
    every earlier in 0..later { not names[earlier].room.patch.overlaps(name.room.patch) }
  }
}

// `signs` has the other labels on the canvas. `measure` gives half of a tag's width and height, and
// `before` is the last frame's answer, from which the names move as little as they can.
pub fn arrange_names(
  camera: Camera,
  park: Park,
  attention: Attention,
  signs: [Patch],
  before: [Name],
  measure: fn(Str, F64) -> Point,
) -> List<Name> {
  claim are_apart(result)

  var clutter = clutter_in(camera, park, signs), names = List<Name>()

  // The example's label is the hardest to fit, so it goes first.
  by_turn = park.pack.targets.keys().sorted_by(
    dog => (
      dog != attention.example,
      attention.rank_of(dog) else Dog.all.size,
      next_pick_wording(attention, dog)?.1 != Style.next,
      not park.pack.wanted.has(dog),
      Int(dog),
    )
  )
  for dog in by_turn {
    invariant are_apart(names) and every name in names {
      any patch in clutter.solid { identical(patch, name.room.patch) }
    }

    anchor = camera.upright(park.body(dog).spot)
    last_slot = before.first_where(name => name.dog == dog)?.room.slot
    for (text, style) in wordings(park, attention, dog) {
      half = measure(text, style.size) + point(border, border)
      room = clutter.room_for(anchor, half, style.need, last_slot) else continue

      // Every earlier name is in the clutter, which the room is clear of.
      prove every name in names { not name.room.patch.overlaps(room.patch) }
      clutter.solid.push(room.patch)
      names.push(Name { dog, text, style, room })
      break
    }
  }

  names
}

fn clutter_in(camera: Camera, park: Park, signs: [Patch]) -> Clutter {
  standing = park.pack.targets.keys().map(dog => park.body(dog).spot)
    + park.pack.wanted.values().map(gate => owner_spot(camera, gate))
    + [park.keeper_spot()]
  var clutter = Clutter {
    size: camera.upright_size(),
    solid: signs,
    bodies: standing.map(spot => Patch { center: camera.upright(spot), half: dog_half }),
    shafts: [],
  }

  for arrow in arrows_in(park) {
    shaft = shaft_of(arrow).map(spot => camera.upright(spot))
    for end in 1..shaft.size { clutter.shafts.push((shaft[end - 1], shaft[end])) }
    clutter.solid.push(Patch { center: shaft[shaft.size - 1], half: point(head_reach, head_reach) })
  }

  clutter
}

pub fn paint_names(brush: Brush, park: Park, attention: Attention, before: [Name]) -> List<Name> {
  signs = Gate.all.map(gate => sign_for(brush, gate))
    + park.pack.wanted.map((dog, gate) => shout_for(brush, dog, gate))
    + [keeper_tag(brush, park), paused_corner(brush.camera)]
  names = arrange_names(
    brush.camera,
    park,
    attention,
    signs,
    before,
    (text, size) => brush.measure_tag(text, size),
  )
  for name in names { paint_thread(brush, park, name) }
  for name in names { paint_name(brush, park.body(name.dog).spot, name) }
  names
}

fn paint_thread(brush: Brush, park: Park, name: Name) {
  spot = park.body(name.dog).spot
  if name.room.is_next_to_dog() and park.dog_near(spot, except: name.dog) is none { return }

  center = name.room.patch.center - brush.camera.upright(spot)
  knot = center.normalize_or_zero() * 9.0
  brush.upright_at(spot, () => {
    brush.line([center, knot], 1.2, ink)
    brush.dot(knot, 2.4, ink)
  })
}

// Its border has the color of the dog's jacket.
fn paint_name(brush: Brush, spot: Point, name: Name) {
  (center, half) = (name.room.patch.center - brush.camera.upright(spot), name.room.patch.half)
  brush.upright_at(spot, () => {
    brush.plate(center, half, name.dog.color)
    brush.tag(name.text, center, name.style.size, name.style.color, name.style.background)
  })
}
