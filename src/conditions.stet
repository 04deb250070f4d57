// How badly a run's links behave, and whether the switches' timers can stand that for long.
import ./switch { Ticks }

pub type Percent = Int where 0 <= it <= 100

pub data Conditions {
  loss: Percent,    // The chance that a message is lost, on a link with no loss of its own.
  repeat: Percent,  // The chance that one which isn't lost arrives twice.
  delay: Ticks,     // Each copy takes from one tick to this many.
  hello: Ticks,
  timeout: Ticks,
  seed: Int,
}

// With any loss at all, every link times out in the end. So a tree counts as lasting if on average
// that's at least this many hellos away.
const hellos_to_last = 100_000

// Whether a tree whose links have these losses can be expected to last. Either end of each could
// time out. Links with the same loss are taken together, since adding them one by one would round
// differently, and could tip a tree that's right at the limit.
pub fn Conditions.can_sustain(self, losses: [Percent]) -> Bool {
  var timeouts = 0.0
  for alike in losses.sorted().chunks_by(loss => loss) {
    timeouts += 2.0 * F64(alike.size) * @chance_of_timeout(alike[0]) * F64(hellos_to_last)
  }

  timeouts <= 1.0
}

// The chance that every hello after some message is lost, or too late to keep its port from timing
// out. It errs on the high side, by taking that message to be as quick as can be, and no hello to
// be repeated.
fn Conditions.chance_of_timeout(self, loss: Percent) -> F64 {
  var chance = 1.0
  for count in 1..=@timeout / @hello {
    ticks_left = @timeout + 1 - count * @hello
    in_time = F64((100 - loss) * min(ticks_left, @delay)) / F64(100 * @delay)
    chance *= 1.0 - in_time
  }

  chance
}
