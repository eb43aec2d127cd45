# standby

`standby` keeps a copy of an insurer's policies, claims and payments an hour behind the main one, so that a mistaken deletion can be stopped before it arrives.

The main copy ships its changes as numbered files in three *streams*: policies, claims and payments. The files may land in any order, and each says what it needs from the other streams. The program applies them up to the furthest point at which the streams agree and every change is old enough. Each such step is a *commit*, and a stream's *position* is the number of its last applied change. If the main copy is spoiled, you can *promote* the standby to take its place.

**A change's hour runs from when it was made,** however late it lands. So one that lands over an hour late is due at once.

## Try it
The program runs on Linux. Build it with `stet release -o out/standby`, and put out/ on your PATH. Then run this in an empty folder. It makes a standby, ships it three changes, and stops one of them.
```sh
standby init copy

cat > copy/inbox/claims-1.json <<'END'
{"stream": "claims", "number": 1, "time": "2026-05-04T09:01:00Z",
 "needs": {"policies": 1}, "put": {"C-1": {"policy": "P-1", "cents": 42000}}}
END
standby apply copy    # Nothing moves, since policies-1 is missing.

cat > copy/inbox/policies-1.json <<'END'
{"stream": "policies", "number": 1, "time": "2026-05-04T09:00:00Z",
 "needs": {}, "put": {"P-1": {"holder": "Ada"}}}
END
cat > copy/inbox/policies-2.json <<'END'
{"stream": "policies", "number": 2, "time": "2026-05-04T09:30:00Z",
 "needs": {"claims": 1}, "delete": ["P-1"]}
END

standby stop copy --before policies-2    # That deletion was a mistake.
standby apply copy
standby promote copy
cat copy/records/policies/P-1.json
```
The last two commands print this, with your own time:
```text
main, promoted at 2027-01-07T13:40:00.000Z
applied policies-1 claims-1 payments-0
stop before policies-2
policies-2: made 2026-05-04T09:30:00.000Z, puts 0, deletes 1, held by a stop order
{"holder":"Ada"}
```

In real use, make the standby once with `standby init DIR`, and leave `standby run DIR` running. Have the main copy ship its files to DIR/inbox, as [Files](#files) describes, and `run` applies each one when it comes due.

## When there's a mistake
1. **Stop it.** `standby stop DIR` holds every stream where it is. If you know the change, the time or the record, you can hold less with `--before`, `--at` or `--deleting`. An order only counts once the command has exited with 0. If it says "too late", the standby has passed that point, and keeps going under its earlier orders.

   **No room is kept for a stop order.** If `stop` fails on a full disk, end `run` before you make room, or it may apply the mistake before you can try again.
2. **Check `standby status DIR`.** The positions should be before the mistake, and the mistaken change should be `held by a stop order`.
3. **Then do one of these two things.**
   - **Replace the file and resume,** to carry on as a standby. Put the corrected change in the inbox under the same name, and run `standby resume DIR`, which lifts every stop order. Only replace or remove a file while an order holds it, or a commit that has already read it may still apply the old contents.
   - **Catch up and promote,** to make this copy the main one. `standby apply DIR --delay 0s` applies all that your orders allow, without waiting out the hour. Then run `standby promote DIR`, which applies nothing more and **can't be undone.**

Orders add up, so after a `stop` with no option there's nothing to catch up to. To narrow that order, end `run`, give `resume`, and then give the narrower `stop` before you apply anything.

**Give `stop` before `promote`,** since a busy `run` may go on committing until the promotion is saved.

## Commands
| Command | What it does |
|-|-|
| `init DIR [--delay 1h]` | Makes an empty standby. |
| `run DIR` | Keeps applying changes as they land and come due, until a signal or a promotion. |
| `apply DIR [--delay 0s]` | Applies what it may now, and says what holds each stream. `--delay` is for this run only. |
| `status DIR` | Shows the positions, the deletion limit, the stop orders, and why each unapplied change waits. |
| `export DIR` | Prints the positions and every record as lines of JSON, all from one commit. |
| `stop DIR` | Holds every stream where it is. |
| `stop DIR --before claims-7` | Holds that change, those after it in its stream, and all that need them. |
| `stop DIR --at 2027-03-01T09:30:00Z` | The same, for every change made at or after that time. |
| `stop DIR --deleting policies/P-1` | Finds the first unapplied change that deletes that record, and stops before it, or before an earlier gap. |
| `resume DIR` | Lifts every stop order. |
| `limit DIR --deletes 100` | Holds a stream at any change that takes it over 100 deletions in an hour. |
| `limit DIR --off` | Removes that limit, and forgets its tallies and approvals. |
| `approve DIR claims-7` | Lets that stream's unapplied changes up to claims-7 past the limit. |
| `promote DIR` | Makes the copy the main one for good, and lists the unapplied changes and the gaps. Run again, it prints the same list. |
| `prune DIR` | Removes the inbox's files that have been applied. No other command changes the inbox. |

Any command may run beside `run`. The exit code is 1 for a refusal or a failure, 2 for a wrong command line, such as one that gives `--delay` twice or `--help` beside another option, and 3 if `apply` is held up by a damaged file. Otherwise it's 4 if `apply` or `status` says that a change is over the deletion limit.

`promote` is refused if a stream's folder in records/ is missing or isn't a folder, and names it. **It doesn't notice single records that have been lost.** `status` and a repeated `promote` don't look at those folders.

## Stop orders
`stop` takes one of `--before`, `--at` and `--deleting` any number of times, and each is a stop order. They're saved all together or not at all: if the standby has passed one, the message names it and none is saved.

`--deleting` looks in that stream's unapplied changes for a `delete` with exactly that key, and saves an ordinary order, such as `stop before policies-4`. It makes no difference whether the change is due, held or approved, or whether the record exists. If there's no such change for one of the records, it saves nothing and exits with 1, naming the first such record: `no waiting change deletes policies/P-1`.

A *gap* is a change of that stream, unapplied when the command began, whose file is damaged, or goes before it's read, or is missing though a later one is there. It may turn out to delete the record too.
- If there's a gap before the deletion, the order goes before the first gap. Standard error names that gap and the deleting change.
- If no deletion is found, the message also names the first gap.
- In either case, if the standby has passed that gap meanwhile, it saves nothing, says "too late" and exits with 1. The record may be gone.

**Replacing a file that the search has already read can still delete the record,** if that change comes before the order.

## Holding a mass deletion
A standby has no deletion limit until you set one, as with `standby limit DIR --deletes 100`. `status` then exits with 4 while a change is over the limit, even before it's due. If the deletions were meant, let them through with `standby approve DIR claims-7`. If they weren't, stop at the first of them, as with `standby stop DIR --before claims-5`.

**With a limit of N, a burst's first N deletions still arrive unless they're stopped.** The limit only holds the change that goes over it, those after it in its stream, and all that need them. So have a monitor run `status`, and give a stop order before the first ones come due.

Each entry in a `delete` is one deletion, whether or not the record exists. A change *counts* if it has deletions, isn't approved, and wasn't applied while there was no limit. Its *tally* is its own deletions, plus those of the earlier counting changes in its stream that were made less than an hour before it. For tallies, one that's dated before an earlier counting change takes the latest such time. If its tally exceeds N, it's `over the deletion limit`, a reason that only yields to a promotion or a stop order. `status` and `promote` tally the sound files that are there, even beyond a gap, and `run` logs a held change once and keeps going.

Tallies survive restarts, `prune` and a new N. Waiting doesn't lift the limit, and nor do `resume` and `apply --delay`.

`approve` prints how many deletions those changes have, as in `approved through claims-7, deletes 250`. It applies nothing, and lifts neither the delay nor a stop order. An approval covers a change only while its file has the `delete` list that was last approved, and the lists then show `deletes 250 (approved)`. It's refused, and saves nothing, if there's no limit, if that change has been applied, or if a file on the way to it is missing or damaged.

After an upgrade, restart `run` before you set a limit. An earlier release refuses a state that has one, and exits.

## Files
- **DIR/inbox/STREAM-NUMBER.json** is one change. Numbers start at 1, with no zeros in front. `time` is when the main copy made it, and `needs` has the positions that it needs, where a stream that's left out is 0. `put` and `delete` are optional. Copy a file in under a name that begins with a dot, and then rename it. It may have up to 256 MiB (268,435,456 bytes), and a larger one is damaged.
- **DIR/records/STREAM/KEY.json** is one record. A key is 1 to 250 ASCII letters, digits, dots, dashes or underscores, with no dot first.
- **DIR/state.json** has the positions, the stop orders, the promotion, and the deletion limit with its tallies and approvals. A commit is saved there first, with its writes, and only then made in the record files.

So the record files can lag during a commit, or after a crash. `run`, `apply`, `export` and `promote` each begin by finishing such a commit. To read records that agree with each other, use `export`. Commits and other exports wait until its output has been read, but `stop`, `limit`, `approve` and `promote` don't.

The folders inside a standby can't be links to elsewhere. A disk that ignores case isn't supported, and nothing checks for one: there the keys `a` and `A` would share a record.

A change file that's too large, cut short, malformed or under another change's name is *damaged*, and counts as a gap. A state file that's malformed or past its own stop order is refused. **Neither has a checksum,** so damage that leaves valid JSON isn't noticed.

## What's proved
The proofs are about one run of the program. They take the file system's answers and the clock as they come, and say nothing about crashes, other runs, or whether a command ever ends. Within those bounds, you can rely on these things.

- **The streams agree.** No change is applied across a gap, or without all that it needs. Only changes that were read from the inbox are applied.
- **Nothing arrives early.** No change is applied while it's younger than the standby's delay, or than the one given to `apply --delay`.
- **Nothing waits without a reason.** Unless it fails, `apply` goes as far as the files that it found allow, and so does each round of `run`. The positions never go back.
- **A stop order holds.** No change that an order in the state forbids is applied, and only `resume` lifts one. If the state changes while a commit's files are being read, even by an order that came and went, that commit isn't made.
- **`stop` adds all of its orders or none.** It adds none if the standby has passed one of them or been promoted. With no option, the orders hold every stream where it is.
- **`stop --deleting` protects the record.** If it succeeds, each change of that stream that was unapplied when it began is either held, or was read whole and doesn't delete the record. The order is before the first deletion among the files that it could read, or before a change that it couldn't read. The command changes no file but the state.
- **The deletion limit holds.** No change that's over the limit is applied, and where a commit ends makes no difference to which later ones are. Only `limit` changes N, and a new N keeps the tallies and approvals.
- **An approval covers only what was approved.** `approve` only approves `delete` lists that it read, in that stream and up to that change. One change with more than N deletions is only applied with the list that was last approved for it. Lists are compared by their SHA-256 digests, so this assumes that no two share one.
- **The records get a commit's writes.** A commit or a recovery gives each record that it touches its last write, and no other. The state keeps those writes until the record files have been synced.
- **A promotion is for good.** `promote` only succeeds once it has saved a promotion with no commit left to finish, and the positions never move again. It only promotes once it has found each stream's folder of records, and never after finding one gone.
- **The list behind `status` and `promote` leaves nothing out.** It has each unapplied change that was found in the inbox, and no applied one. It shows as missing just the other unapplied changes that a found one needs or comes after.
- **`prune` only removes the files of applied changes,** and it tries every one that it lists.
- **A huge file only counts as damaged.** No more than 256 MiB of it is read. Once `run` has read the state, it never exits with a file error.

## What's only tested
- **That `stop`, `limit` and `approve` save their work before they succeed is only tested.** The proofs say how each one changes the state, but not that the change reaches the disk.
- **So is everything about crashes, restarts and signals.** That includes that records and positions agree after a crash, that a kill never leaves just some of a command's stop orders, and that a stop order, a limit, a tally, an approval or a promotion survives one.
- **So is everything about commands that run at once.** That includes that the lock keeps other runs out of a commit, and that `promote` gets its turn beside a busy `run` or a stalled export.
- **Reading the input is only tested.** That covers the command line, including that no option is ignored, a record's name, a change file's name and JSON, and the digest of a `delete` list.
- **What's printed is only tested.** That covers the messages, the warning about a gap, the exit codes, `export`, what `apply` says holds each stream, how stop orders are listed and which one a refusal names, and the number that `approve` prints. It also covers the order, reasons and wording of the list of unapplied changes, and passing that list along to be saved and printed.
- **Some refusals are only tested.** The tests show that `approve` refuses a missing or damaged file, and leaves none of its range out. They show that a gap doesn't make `stop --deleting` fail, and that it says "too late" when it should if it finds no deletion.
- **How `run` carries on is only tested.** That covers when it wakes up, and that it keeps going until a signal, a promotion, or a damaged or missing state.
- **That each record has a file of its own is only tested,** and so are the time and memory that a backlog takes.

The tests run the whole program on a simulated machine with kills, power losses, failing disks and racing commands. They also compare it with a slow model, on generated runs of every command but `export`, where a stream has up to six changes of up to three writes. The scripts in test/ use real kills, locks, pipes, inotify and sparse files of up to 1 TB. To check all of it, run `stet prove --thorough` and then `stet test --thorough --scripts`.

## Costs
These were measured on one small machine.

| Job | Time | Memory |
|-|-|-|
| Applying a backlog of 300,000 changes | 40 s | 13 MB |
| Saving a stop order in the middle of that | 20 ms | |
| Searching those changes with `stop --deleting` | 0.6 s, or 2 s for 50,000 records | 30 MB for one record |
| Applying a million single deletions | 8 s, or 11 s if they're approved | 430 MB if they're approved |
| Saving a stop order beside a million approvals | 0.2 s | |
| Holding a backlog of 3,000 changes of 1 MB | | under 20 MB |

**One large change can take gigabytes of memory.** At 256 MiB, it takes 1 to 2.5 GB to apply or to search, and about 8 GB just to read if it has millions of tiny puts. Changes that have to go together are held in memory together.

To name what holds a stream, `apply` and each round of `run` may have to read a whole held backlog, and they keep a few hundred bytes of each change. A held file is read at most twice in a round, unless files are replaced meanwhile.

With a deletion limit, the state grows by about 60 bytes for each approved change that's waiting, and 50 for each counting change in a stream's last hour. Every commit saves it again, so commits grow with it.
