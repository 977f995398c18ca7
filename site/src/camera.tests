import ./family { Family }
import ./ground { pen_at }
import ./point { units }

test "every pen stays in the frame" {
  for minutes in 0..=360 {
    now = minutes * minute
    expect Family.all.all(family => units(pen_at(family, now).tip()) * zoom_at(now) < reach)
  }
}
