# standby

Keeps a copy of an insurer's policies, claims and payments an hour behind the main one, so that a mistaken deletion can be stopped before it arrives. Numbered change files land in any order. The applier commits up to the furthest point at which the three streams agree and every change is old enough.

A change's hour runs from when it was made, however late it lands. So one that lands over an hour late is due at once.

It runs on Linux. A disk that ignores case isn't supported, and nothing checks for one: there the keys `a` and `A` would share a record. Build it with `stet release -o out/standby`, and put out/ on your PATH.

## Try it
```sh
standby init copy

cat > copy/inbox/claims-1.json <<'END'
{"stream": "claims", "number": 1, "time": "2026-05-04T09:01:00Z",
 "needs": {"policies": 1}, "put": {"C-1": {"policy": "P-1", "cents": 42000}}}
END
standby apply copy    # Nothing moves, since policies-1 is missing.

cat > copy/inbox/policies-1.json <<'END'
{"stream": "policies", "number": 1, "time": "2026-05-04T09:00:00Z",
 "needs": {}, "put": {"P-1": {"holder": "Ada"}}}
END
cat > copy/inbox/policies-2.json <<'END'
{"stream": "policies", "number": 2, "time": "2026-05-04T09:30:00Z",
 "needs": {"claims": 1}, "delete": ["P-1"]}
END

standby stop copy --before policies-2    # That deletion was a mistake.
standby apply copy
standby promote copy
cat copy/records/policies/P-1.json
```
The last two commands print this, with your own time:
```text
main, promoted at 2027-01-07T13:40:00.000Z
applied policies-1 claims-1 payments-0
stop before policies-2
policies-2: made 2026-05-04T09:30:00.000Z, puts 0, deletes 1, held by a stop order
{"holder":"Ada"}
```

## Commands
| Command | What it does |
|-|-|
| `init DIR [--delay 1h]` | Makes an empty standby. |
| `run DIR` | Keeps applying changes as they land and come due, until a signal or a promotion. |
| `apply DIR [--delay 0s]` | Applies what it may now, and says what holds each stream. `--delay` is for this run only. |
| `status DIR` | Shows the positions, the deletion limit, the stop orders, and why each unapplied change waits. |
| `export DIR` | Prints the positions and every record as lines of JSON, all from one commit. |
| `stop DIR` | Holds every stream where it is. |
| `stop DIR --before claims-7` | Holds that change, those after it in its stream, and all that need them. |
| `stop DIR --at 2027-03-01T09:30:00Z` | The same, for every change made at or after that time. |
| `stop DIR --deleting policies/P-1` | Finds the first unapplied change that deletes that record, and stops before it, or before an earlier gap. |
| `resume DIR` | Lifts every stop order. |
| `limit DIR --deletes 100` | Holds a stream at any change that takes it over 100 deletions in an hour. |
| `limit DIR --off` | Removes that limit, and forgets its tallies and approvals. |
| `approve DIR claims-7` | Lets that stream's unapplied changes up to claims-7 past the limit. |
| `promote DIR` | Makes the copy the main one for good, and lists the unapplied changes and the gaps. Run again, it prints the same list. |
| `prune DIR` | Removes the inbox's files that have been applied. No other command changes the inbox. |

`stop` takes one of `--before`, `--at` and `--deleting` any number of times, and each is a stop order. They're saved all together or not at all: if the standby has passed one, the message names it and none is saved.

`--deleting` looks in that stream's unapplied changes for a `delete` with exactly that key, and saves an ordinary order, such as `stop before policies-4`. It makes no difference whether the change is due, held or approved, or whether the record exists. If there's no such change for one of the records, it saves nothing and exits with 1, naming the first such record: `no waiting change deletes policies/P-1`.

A *gap* is a change of that stream, unapplied when the command began, whose file is damaged, or goes before it's read, or is missing though a later one is there. It may turn out to delete the record too.
- If there's a gap before the deletion, the order goes before the first gap. Standard error names that gap and the deleting change.
- If no deletion is found, the message also names the first gap.
- In either case, if the standby has passed that gap meanwhile, it saves nothing, says "too late" and exits with 1. The record may be gone.

**Replacing a file that the search has already read can still delete the record,** if that change comes before the order.

To correct a mistaken change, stop it, replace its file, and then resume.

**Give `stop` before `promote`,** since a busy `run` may go on committing until the promotion is saved.

`promote` is refused if a stream's folder in records/ is missing or isn't a folder, and names it. **It doesn't notice single records that have been lost.** `status` and a repeated `promote` don't look at those folders.

No room is kept for a stop order. If `stop` fails on a full disk, end `run` before you make room, or it may apply the mistake before you can try again.

Any command may run beside `run`. The exit code is 1 for a refusal or a failure, 2 for a wrong command line, such as one that gives `--delay` twice or `--help` beside another option, and 3 if `apply` is held up by a damaged file. Otherwise it's 4 if `apply` or `status` says that a change is over the deletion limit.

## Holding a mass deletion
A standby has no deletion limit until you set one.
```sh
standby limit copy --deletes 100
standby status copy              # Exits with 4 while a change is over the limit, even before it's due.
standby approve copy claims-7    # If the deletions were meant.
standby stop copy --before claims-5    # If they weren't: stop at the first of them.
```
**A burst's first N deletions still arrive unless they're stopped.** The limit only holds the change that goes over it, those after it in its stream, and all that need them. So have a monitor run `status`, and give a stop order before the first ones come due.

Each entry in a `delete` is one deletion, whether or not the record exists. A change *counts* if it has deletions, isn't approved, and wasn't applied while there was no limit. Its *tally* is its own deletions, plus those of the earlier counting changes in its stream that were made less than an hour before it. For tallies, one that's dated before an earlier counting change takes the latest such time. If its tally exceeds N, it's `over the deletion limit`, a reason that only yields to a promotion or a stop order. `status` and `promote` tally the sound files that are there, even beyond a gap, and `run` logs a held change once and keeps going.

Tallies survive restarts, `prune` and a new N. Waiting doesn't lift the limit, and nor do `resume` and `apply --delay`.

`approve` prints how many deletions those changes have, as in `approved through claims-7, deletes 250`. It applies nothing, and lifts neither the delay nor a stop order. An approval covers a change only while its file has the `delete` list that was last approved, and the lists then show `deletes 250 (approved)`. It's refused, and saves nothing, if there's no limit, if that change has been applied, or if a file on the way to it is missing or damaged.

After an upgrade, restart `run` before you set a limit. An earlier release refuses a state that has one, and exits.

## Files
- **DIR/inbox/STREAM-NUMBER.json** is one change. Numbers start at 1, with no zeros in front. `time` is when the main copy made it, and `needs` has the positions that it needs, where a stream that's left out is 0. `put` and `delete` are optional. Copy a file in under a name that begins with a dot, and then rename it. It may have up to 256 MiB (268,435,456 bytes), and a larger one is damaged.
- **DIR/records/STREAM/KEY.json** is one record. A key is 1 to 250 ASCII letters, digits, dots, dashes or underscores, with no dot first.
- **DIR/state.json** has the positions, the stop orders, the promotion, and the deletion limit with its tallies and approvals. A commit is saved there first, with its writes, and only then made in the record files.

So the record files can lag during a commit, or after a crash. `run`, `apply`, `export` and `promote` each begin by finishing such a commit. To read records that agree with each other, use `export`. Commits and other exports wait until its output has been read, but `stop`, `limit`, `approve` and `promote` don't.

The folders inside a standby can't be links to elsewhere.

## How sure it is
The proofs are about one run of the program. They take the file system's answers and the clock as they come, and say nothing about crashes, other runs, or whether a command ever ends.

**That `stop`, `limit` and `approve` save their work before they succeed is only tested.** The proofs below say how each one changes the state, but not that the change reaches the disk.

**Proved, of what's applied:**
- A commit never crosses a gap, and includes all that each of its changes needs.
- It includes no change that a stop order forbids, and none that's younger than the standby's delay, or than the one given to `apply --delay`.
- It's made from changes that were read from the inbox, and goes as far as they allow.
- It's only made if the state hasn't changed since before those files were read. A stop order that came and went counts as a change.
- Unless it fails, `apply` goes as far as it can, and so does each round of `run`. Any further commit would take a change that it found to be missing, damaged, not yet due, stopped or over the deletion limit, or would leave out something that a change needs.
- A change file is only read with a limit of 256 MiB. One that's over it counts as damaged, and doesn't make the read fail.
- Once `run` has read the state, it never exits with a file error. That it keeps going until a signal, a promotion or a damaged or missing state is only tested.

Turning a file's name and JSON into a change is only tested. So are when `run` wakes up, and the time and memory that a backlog takes.

**Proved, of the deletion limit:**
- A commit includes no change that's over the limit in the state that it saves to, by the rule above and the tallies and approvals in that state.
- Where a commit ends makes no difference to which later changes are over the limit, though the state only keeps each stream's last hour.
- One change with more than N deletions is only applied if the digest of its `delete` list is the one that's approved.
- `approve` only approves digests of files that it read, in that stream and up to that change. Each takes the place of that change's earlier approval, and no other approval or tally changes.
- `limit` sets N as given, or removes the limit. No other command changes N, and a new N keeps the tallies and approvals.

An approval keeps a SHA-256 digest in place of the list, so this assumes that no two lists share one. Working out that digest is only tested. So are `approve`'s refusal of a missing or damaged file, that it leaves none of its range out, the number that it prints, and the exit code 4.

**Proved, of `stop --deleting`:**
- For each record, it finds the first change of that stream to delete the key, among the files that it can read. It looks at those that were unapplied and in the inbox when the search began.
- Once it has been through those files, the search only gives up if there's a record that none of them deletes.
- It gives one order for each record, in the records' order. That's before the change that it found, or before one that wasn't listed or couldn't be read.
- If it succeeds, each change of the record's stream that was unapplied when it began is either held by an order, or was read whole and doesn't delete the record.
- The search only reads, and the command changes no file but the state.

That a gap doesn't make the search fail is only tested. So are reading a record's name, the warning about a gap, and what a refusal says, including "too late" when no deletion is found.

**Proved, of the record files:**
- A commit holds the writes of just the changes that it passes, in each stream's order. They're saved in the state before they're made.
- A commit or a recovery gives each of those records its last write, and no other. It then syncs the files and their folders, and only after that does the state forget the writes.

That each record has a file of its own, and that the lock keeps other runs out meanwhile, is only tested.

**Proved, of the state:**
- Only `init` makes a state, and it replaces no file. Every other save carries on from the state that it read: the delay is the same, no position goes back, and a promotion stays, with the positions frozen. Only `resume` lifts a stop order.
- Once a command has its stop orders, they're refused just when the standby has passed one of them or been promoted, and then none is added. Otherwise all of them are added, and the state is saved at most once. With no option, they hold every stream where it is.
- `promote` only succeeds once a promotion has been saved, in a state that has no commit left to finish. Its list is worded for that very state.
- It only promotes once it has found each stream's folder of records, and never after its check has found one gone.
- It asks for the lock on records/ for at most a tenth of a second at a time, and only asks again if the state that it has just read has a commit to finish. That it gets its turn beside a busy `run` is only tested.
- The state's JSON reads back as the same state.
- `prune` removes only files whose names are of changes up to positions that it has synced, and tries every such file in the inbox's listing.

**Proved, of the list** behind `status` and `promote`:
- Each unapplied change's file in the inbox's listing is found, unless it has gone by the time that it's read.
- The list has an entry for each unapplied change that was found, and none for an applied one. Each entry gets a line.
- Its gaps are just the changes that are neither applied nor found, but that a found one needs or comes after.

Passing those results along to be saved and printed is only tested. So are the list's order, reasons and wording.

**Also only tested:** reading the command line, what `apply` says holds each stream, how stop orders are listed and which one a refusal names, `export`, and everything about restarts, locks and signals. That includes that no option is ignored, that records and positions agree after a crash, that a kill never leaves just some of a command's stop orders, and that a stop order, a limit, a tally, an approval or a promotion survives one.

The tests run the whole program on a simulated machine with kills, power losses, failing disks and racing commands. They also compare it with a slow model, on generated runs of every command but `export`, before and after a promotion. There a stream has up to six changes of up to three writes, and the records, the inbox and the whole of `status` are compared after each step. The scripts in test/ use real kills, locks, pipes, inotify and sparse files of up to 1 TB.

**Checked at run time:** a change file that's too large, cut short, misnamed or malformed counts as a gap, and a state file that's malformed or past its own stop order is refused. Neither has a checksum, so damage that leaves valid JSON isn't noticed.

On one small machine, a backlog of 300,000 changes was applied in about 40 s and 13 MB, and a stop order in the middle of it took 20 ms. A change of 256 MiB takes about 1.5 GB of memory to apply if its records have 1 KB each, and 1 to 2.5 GB if it has just one. Millions of tiny puts in one change take gigabytes just to read, and about 8 GB at that size. Changes that have to go together are held in memory together.

To name what holds a stream, `apply` and each round of `run` may have to read a whole held backlog, but they keep only a few hundred bytes of each change. For 3,000 changes of 1 MB, that took under 20 MB. A held file is read at most twice in a round, unless files are replaced meanwhile. So 100,000 payments beside a held change with 5 million deletions took about the sum of their separate times.

`stop --deleting` searched 300,000 changes in about 0.6 s and 30 MB, or 1.3 s beside a busy `run`. Finding 50,000 records in them took 2 s. It reads one change at a time, and one of nearly 256 MiB with 24 million deletions took 2.2 s and 2.5 GB.

With a deletion limit, the state grows by about 60 bytes for each approved change that's waiting, and 50 for each counting change in a stream's last hour. Every commit saves it again, so commits grow with it. A backlog of a million single deletions that took 8 s with no limit took 9 s under a high one, and 11 s and 430 MB when all of them were approved. A stop order then took 0.2 s.
