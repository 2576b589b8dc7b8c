// What the page suggests doing next.
import ./chains { chain_from }
import ./dogs { Dog }
import ./grounds { Gate, distance, leash_reach }
import ./park { Park }
import ./session { Session }
import ./tools { ball_seconds_left }

// The end of a longer train than this may be left out of reach when it bunches up at a gate.
const longest_sure_train = 8

// How far from the ball a dog may end up, with this many bunched up ahead of it. It was measured by
// playing throws out, and has a little to spare.
fn bunched_length(ahead: Size) -> F64 { 28.0 * F64(max(ahead, 1)).sqrt() }

pub type Advice =
  | wait
  | open_loop
  | on_the_way(dog: Dog, gate: Gate)
  | may_stop_short(dog: Dog, gate: Gate)
  | throw_ball(dog: Dog, gate: Gate, leader: Dog)
  | throw_again(dog: Dog, gate: Gate, leader: Dog)
  | toss_toy(dog: Dog, leader: Dog)

pub fn advice_for(session: Session) -> Advice {
  pack = session.park.pack
  options = session.queue().map(dog => advice_about(session.park, dog))
  if options.first_where(
    option => option is :on_the_way(_, _) | :may_stop_short(_, _) | :throw_again(_, _, _)
  ) is some(under_way) {
    return under_way
  }

  if options.first() is some(most_urgent) { return most_urgent }
  if pack.targets.any((dog, _) => chain_from(pack, dog).is_loop()) { :open_loop } else { :wait }
}

fn advice_about(park: Park, dog: Dog) -> Advice {
  (pack, gate) = (park.pack, park.pack.wanted[dog])
  chain = chain_from(pack, dog)
  spare_reach = leash_reach - distance(park.kit.ball.landing, gate.spot())
  nearest = chain.ahead[..min(chain.ahead.size, longest_sure_train)]
  is_in_tow = chain.end == :ball and spare_reach > 0.0 and nearest.size == chain.ahead.size
  is_coming = is_in_tow and can_arrive_in_time(park, dog, gate)
  if is_coming and spare_reach < bunched_length(nearest.size) { return :may_stop_short(dog, gate) }
  if is_coming or pack.target_of(dog) == :owner { return :on_the_way(dog, gate) }

  // The furthest dog up the chain makes the longest train.
  if nearest.last_where(other => not pack.wanted.has(other)) is some(leader) {
    return if is_in_tow { :throw_again(dog, gate, leader) } else { :throw_ball(dog, gate, leader) }
  }

  leader = pack.targets.keys().first_where(other => not pack.wanted.has(other)) else return :wait
  :toss_toy(dog, leader)
}

// Whether a straight run would bring the dog within its owner's reach before the ball is used up.
fn can_arrive_in_time(park: Park, dog: Dog, gate: Gate) -> Bool {
  fetcher = park.pack.chaser_of(:ball) else return false
  run = distance(park.body(dog).spot, gate.spot()) - leash_reach
  run / dog.speed <= ball_seconds_left(park, fetcher)
}
