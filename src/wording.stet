// The lines that tell an operator why changes are waiting.
import printf
import ./state { Obstacle, StopOrder }
import ./window { Hold }

pub fn hold(held: Hold, delay: Duration) -> Text {
  "{held.stream}: waiting for {held.by}, which is {obstacle(held.obstacle, delay)}"
}

pub fn stop_order(order: StopOrder) -> Text {
  match order {
    :before(first) => "stop before {first}"
    :at(limit) => "stop at {limit}"
  }
}

fn obstacle(reason: Obstacle, delay: Duration) -> Text {
  match reason {
    :missing => "missing"
    :damaged(why) => "damaged ({printf.replace_control_chars(why)})"
    :stopped => "held by a stop order"
    :too_young(made) => "not due until {made + delay}"
  }
}
