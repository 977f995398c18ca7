// Which calf is being followed, by its place in herd.pairs.
import ./herd
import ./pair { Pair }
import ./winding

var followed: Int? = none

pub live followed_pair: Pair? = @followed.map(index => herd.pairs[index])

pub fn follow(calf: Int?) { @followed = calf }

// The pairs are in the order in which they meet, so this starts with the next calf to be found.
pub fn follow_next() {
  first_lost = herd.pairs.partition_point(pair => pair.meets <= winding.now)
  @followed = (@followed.map(index => index + 1) else first_lost) % herd.pairs.size
}
