// Which calf is being followed, and which one the pointer is over. Both are places in herd.pairs.
import ./herd
import ./pair { Pair }

var followed: Int? = none
var hovered: Int? = none

pub live followed_pair: Pair? = @followed.map(index => herd.pairs[index])
pub live hovered_pair: Pair? = @hovered.map(index => herd.pairs[index])

pub fn follow(calf: Int?) { @followed = calf }
pub fn hover(calf: Int?) { @hovered = calf }
