// Keeps applying changes as they arrive and come due.
import error
import file_watch { TreeWatch }
import io
import system
import tasks
import ./applier { Outcome }
import ./state { Refusal }
import ./store { Store }
import ./wording

// The kernel doesn't report a file that another machine writes over NFS, and a sleep doesn't notice
// that the clock was set. So the daemon looks this often anyway.
const longest_wait = 10s

// A burst of files is left this long to land, so that it makes one commit.
const settling_time = 200ms
const retry_time = 5s

// Runs until the copy is promoted or the task is canceled. It outlasts trouble with the disk, since
// that may pass, but fails if the state is damaged or gone.
pub fn run(standby: Store) {
  // Once it has read the state, it never fails with a file error.
  claim if fails io.Error { Store.load never returned _ }

  _ = standby.load()  // A folder that isn't a standby is refused before it's watched.

  var watch: TreeWatch? = none, logged = List<Text>()
  while not tasks.is_canceled() {
    // The watch begins before the look, so nothing arrives unseen between the two.
    warnings = renew(edit watch, standby)
    outcome = applier.catch_up(standby, none) catch e {
      match e {
        Refusal(refusal) => return Log.line("{refusal}")
        io.Error(trouble) => {
          if tasks.is_canceled() { return }
          log_news(edit logged, warnings + ["will try again: {trouble}"])
          _ = tasks.sleep(retry_time)
          continue
        }
        error.Error(fatal) => fail fatal
      }
    }

    alarms = outcome.holds.filter(hold => hold.obstacle is :damaged(_) | :over_limit)
    log_news(
      edit logged,
      warnings
        + ["applied {outcome.applied}"]
        + alarms.map(hold => wording.hold(hold, outcome.delay)),
    )
    wait_for_news(edit watch, time_to_next_due(outcome))
  }
}

// Starts a watch if there's none, and returns a warning if it can't. The watch covers the state
// file as well as the inbox, which is how a resume or a promotion is noticed.
fn renew(edit watch: TreeWatch?, standby: Store) -> List<Text> {
  if watch is none {
    watch = file_watch.watch_tree(standby.top, ["/records"]) catch trouble {
      return ["can't watch for files, so will look every {longest_wait}: {trouble}"]
    }
  }

  []
}

// Logs the lines that weren't in the last report.
fn log_news(edit logged: List<Text>, take report: List<Text>) {
  for line in report {
    if not logged.has(line) { Log.line(system.unquoted_line(line)) }
  }

  logged = report
}

fn time_to_next_due(outcome: Outcome) -> Duration {
  now = Clock.now()
  var soonest = longest_wait
  for hold in outcome.holds {
    if hold.obstacle is :too_young(made) { soonest = min(soonest, made + outcome.delay - now) }
  }

  soonest
}

// A watch that fails is dropped, for the next round to renew.
fn wait_for_news(edit watch: TreeWatch?, longest: Duration) {
  if edit watch is some(open) {
    _ = tasks.limit_waits(longest, () => open.next()) catch _ { watch = none }
  } else {
    _ = tasks.sleep(longest)
  }

  _ = tasks.sleep(settling_time)
}
