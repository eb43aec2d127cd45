# Notes

## Open questions
None.

## Rules that must always hold
1. No change is applied ahead of one that it needs, or across a gap in its stream.
2. No change is applied before it's old enough.
3. The standby goes as far as the other rules allow, and never goes back.
4. After recovery, the record files hold exactly the changes up to the stream positions.
5. A stop order that was accepted survives any restart, and no file gets past it, however late it comes.
6. A promotion survives any restart, and no change is applied after it.
7. Promotion lists every change that it leaves unapplied.
8. When `stop` exits with 0, nothing that any of its options forbids is applied until `resume`. One command's orders are saved all together or not at all, even if it's killed or races a commit.
9. No command ignores an option that it was given.
10. If a change's file is replaced or removed while a stop order holds it, the old contents are never applied.
11. A change file of over 256 MiB holds back only its own stream and the changes that need it, and is named.
12. A stalled export never keeps a promotion waiting.
13. When `promote` succeeds, the record files hold exactly the positions that it printed, and nothing is applied afterwards.
14. Once `limit` has succeeded, no later commit applies a change that's over it.
15. An approval never lets through deletions other than those that were approved.
16. What the limit holds doesn't depend on how the work was split into commits, or on any crash, restart or prune.
17. An order that `stop --deleting` saves is listed, kept and lifted just like one from `--before`.
18. The search for a deletion changes no record and no file in the inbox.
19. Once `stop --deleting` succeeds, no change that was unapplied when it began deletes that record until `resume`, unless a whole file before the order is replaced.
20. No promotion is saved after finding a stream's folder of records gone.
21. How much is read or committed at a time never changes where `apply` ends, or what it says holds each stream.

## Other rules
- A change's age goes by the standby's clock, so a standby whose clock is set forward applies changes early.
- Changes that need each other are one transaction, and go in the same commit or not at all.
- Only the operator's `resume` lifts a stop order. A promotion can't be undone.
- Promotion applies nothing, since the mistake may be among what's waiting. To catch up to a stop order without waiting out the hour, the operator runs `apply --delay 0s` first.
- `promote` is refused if the inbox is missing or gives a disk error, to keep rule 7. The operator has to make the folder or move the file first.
- A standby starts empty, with every stream at 0. Records that exist already have to be shipped as changes.
- If the standby has already passed any of a command's stop orders, none of them is saved, so the standby keeps going under its earlier orders. The message says "too late", and names the first one given that was passed.
- Stop orders are saved and printed in the order given. One that's given twice, or is saved already, is listed once.
- A stop order, a limit, an approval or a promotion only counts once its command has exited with 0. On a full disk none can be saved, and nor can a commit.
- Stop orders add up, so a later one never loosens an earlier one. No two of `--at`, `--before` and `--deleting` can be given together.
- `stop --deleting` is refused if the inbox is missing, or a file that it has to read gives a disk error. After a promotion it says so, whether or not a change deletes the record.
- It begins when it reads the state, and may not see a file that lands or is replaced after that. A change that it didn't see counts as a gap if the standby has passed it, even at the end of a stream.
- If a gap of one record has been passed and another record has no deletion, the message is "too late".
- Each change has to be old enough itself. One that's dated far ahead holds its stream until then.
- A file that hasn't been applied may be replaced or removed. But a commit that has already read it may use what it read, even after waiting for the lock. Withdrawing a change for certain takes a stop order: stop the change, replace or remove its file, and then resume. A file for a change that has been applied is ignored and can be pruned, whatever its contents or size.
- While `apply` or `run` works through a backlog, it may not notice that a waiting file has been replaced or mended until the other streams have caught up. It always does before it says what holds a stream.
- A change file is damaged if it's larger than 256 MiB, has an unknown field, has no `needs`, both puts and deletes one key, may not be read, or isn't a regular file.
- Deleting a record that isn't there succeeds. A record's value is kept as it came, without the spaces between its parts.
- A file with a name that isn't a change's is never read, but `status` and `promote` list it unless it begins with a dot.
- In that list, a change that names its own number in `needs` isn't said to need itself.
- After a promotion, `apply`, `stop`, `resume`, `limit` and `approve` are refused, and `run` exits with 0. An `apply` or a `run` that's waiting for the lock ends that way within 5 s. `status` also shows the files that came later.
- `status` takes no lock, so changes that are applied and pruned while it reads may be listed as missing.
- `run` tries again every 5 s after trouble with the disk, or while the inbox is missing, and exits with 1 if the state is damaged or gone, or can't be read at the start. It always uses the delay that the state has now. It looks at least every 10 s, for files that inotify doesn't report. If inotify fails, it says so once, carries on at that pace, and keeps trying to watch again.
- SIGTERM, SIGINT and SIGHUP give a commit that's under way a minute to finish.
- Commits and exports wait for an export, or for anyone who has an flock on records/. A stop order, a limit or an approval doesn't.
- `promote` tries that lock for a tenth of a second, and only keeps trying while a commit is under way or was left unfinished. It gets its turn beside a `run` with a long backlog.
- Any command that has waited 5 s for that lock says "waiting for the lock" on standard error, once for that wait, and goes on waiting.
- If a reader lets go while `promote` is reading the inbox, a waiting commit may still go first. The positions and the list that `promote` prints are then those after that commit. A file that lands while it's reading may not be listed.
- `prune` goes on past an entry that it can't remove, such as a folder with files in it. Then it names the first such entry, and exits with 1.
- `init` refuses a folder that has a state or any records.
- A tally goes by when changes were made, and not by when they land or are applied. So a backlog whose deletions are dated an hour apart may be applied all at once.
- A commit that was saved before `limit` is still finished, and its deletions don't count if there was no limit then. The positions that `limit` prints include it.
- A change that a stop order holds, or that isn't due, still counts toward later tallies. A damaged file doesn't.
- `apply` and `run` only name a change that's over the limit once a stream is waiting for that very change. `status` also shows one that's further back, so it's the one for a monitor.
- After a promotion `status` exits with 0, since nothing is held by the limit any more. The list that `promote` prints keeps the reasons from just before it.
- Two `delete` lists are the same if they have the same keys in the same order. An approval still covers a file whose puts, needs or time have changed, and covers one again if its list is put back.
- Approving through an earlier change leaves the approvals of later ones as they were. Changing N keeps them all.
- If `run` applies some of the range while `approve` is reading it, those changes aren't approved by it or included in the number that it prints.
