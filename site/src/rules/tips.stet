// What an owner pays for a dog, in dollars, and how many stars an outing's tips are worth.
import ./dogs { Dog }
import ./grounds { Gate }

pub table Coat | tip: Int {
  spotless     | 5
  splashed     | 3
  muddy        | 1
  caked        | 0
}

pub fn coat_with(mud: F64) -> Coat {
  if mud < 0.1 {
    :spotless
  } else if mud < 0.35 {
    :splashed
  } else if mud < 0.7 {
    :muddy
  } else {
    :caked
  }
}

pub table tip_for_wait(seconds: Int) -> Int {
  0..=11  => 5
  12..=23 => 3
  24..=35 => 1
  else    => 0
}

// `at` is the park's time, `waited` is in whole seconds, and `dogs_ahead` counts those that were
// ahead of this one in a train that the player was leading.
pub data Reunion { key dog: Dog, gate: Gate, at: F64, waited: Int, coat: Coat, dogs_ahead: Size }

pub fn Reunion.tip(self) -> Int {
  // Bringing a dog home always pays, however it went.
  claim result >= 1

  1 + @dogs_ahead + @coat.tip + tip_for_wait(@waited)
}

// What the tips would come to if every dog came home at once, spotless, and behind all the others.
fn perfect_total(dog_count: Int) -> Int { 11 * dog_count + dog_count * (dog_count - 1) / 2 }

// The totals that earn the first, second and third stars.
pub fn star_totals(dog_count: Int) -> [Int; 3] {
  [0, perfect_total(dog_count) * 55 / 100, perfect_total(dog_count) * 80 / 100]
}

pub fn stars_for_tips(total: Int, dog_count: Int) -> Size {
  star_totals(dog_count).count(needed => total >= needed)
}
