// The lines that tell an operator why changes are waiting.
import printf
import ./state { Obstacle }
import ./window { Hold }

pub fn hold(held: Hold, delay: Duration) -> Text {
  "{held.stream}: waiting for {held.by}, which is {obstacle(held.obstacle, delay)}"
}

fn obstacle(reason: Obstacle, delay: Duration) -> Text {
  match reason {
    :missing => "missing"
    :damaged(why) => "damaged ({printf.replace_control_chars(why)})"
    :too_young(made) => "not due until {made + delay}"
  }
}
