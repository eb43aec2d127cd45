// standby COMMAND DIR
//
// Keeps a copy of an insurer's records a set time behind the main one. README.md has the commands.
import cli
import io
import ./store { Store }

// Keeps a copy of policies, claims and payments a set time behind the main one.
type Command =
  | init(dir: cli.File, Init)  // make an empty standby
  | status(dir: cli.File)      // show the positions

data Init {
  delay: Delay = 1h,  // how old a change has to be
}

type Delay = Duration
  where it >= 0s and it == Duration.from_ms(it.ms()),
    "must be a whole number of milliseconds, and not negative"

Command is cli.Cli
Init is cli.Cli

fn status(standby: Store) {
  current = standby.load()
  Console.print("standby, {current.delay} behind")
  Console.print("applied {current.applied}")
}

fn perform(command: Command) {
  match command {
    :init(dir, options) => Store(dir.path()).create(options.delay)
    :status(dir) => status(Store(dir.path()))
  }
}

fn main() -> u8 {
  command = cli.read<Command>("standby") catch e { return cli.report(e) }
  perform(command) catch e { return io.report(1, "standby: {e}") }
  0
}
