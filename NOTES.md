# Notes

## Open questions
None.

## Rules that must always hold
1. No change is applied ahead of one that it needs, or across a gap in its stream.
2. No change is applied before it's old enough.
3. The standby goes as far as the other rules allow, and never goes back.
4. Where `apply` ends and what holds each stream, the deletion limit included, don't depend on how much is read or committed at a time. Nor does what the limit holds depend on any crash, restart or prune.
5. After recovery, the record files hold exactly the changes up to the stream positions.
6. Once `stop` exits with 0, nothing that any of its options forbids is applied until `resume`, whatever restarts or late files come. One command's orders are saved all together or not at all, even if it's killed or races a commit.
7. If a change's file is replaced or removed while a stop order holds it, the old contents are never applied.
8. Once `stop --deleting` succeeds, no change that was unapplied when it began deletes that record until `resume`, unless a whole file before the order is replaced. Its search changes no record and no file in the inbox.
9. Once `limit` has succeeded, no later commit applies a change that's over it, and an approval lets through no deletions but those that were approved.
10. When `promote` succeeds, the record files hold exactly the positions that it printed. The promotion survives any restart, and no change is applied after it.
11. Promotion lists every change that it leaves unapplied.
12. No promotion is saved after finding a stream's folder of records gone.
13. A stalled export never keeps a promotion waiting.
14. A change file of over 256 MiB holds back only its own stream and the changes that need it, and is named.
15. No command ignores an option that it was given.

## Other rules

### Making a standby
- A standby starts empty, with every stream at 0, so records that exist already have to be shipped as changes. `init` refuses a folder that has a state or any records.

### Change files
- A change file is also damaged if it has an unknown field, has no `needs`, both puts and deletes one key, may not be read, or isn't a regular file.
- A file with a name that isn't a change's is never read, but `status` and `promote` list it unless it begins with a dot.
- A file for a change that has been applied is ignored and can be pruned, whatever its contents or size.
- `prune` goes on past an entry that it can't remove, such as a folder with files in it. Then it names the first such entry, and exits with 1.

### Applying
- Each change has to be old enough itself, by the standby's clock. So one that's dated far ahead holds its stream until then, and a clock that's set forward applies changes early.
- Changes that need each other are one transaction, and go in the same commit or not at all.
- Deleting a record that isn't there succeeds. A record's value is kept as it came, without the spaces between its parts.
- While `apply` or `run` works through a backlog, it may not notice that a waiting file has been replaced or mended until the other streams have caught up. It always does before it says what holds a stream.

### `run`, signals and disk trouble
- `run` always uses the delay that the state has now.
- It looks at least every 10 s, for files that inotify doesn't report. If inotify fails, it says so once, carries on at that pace, and keeps trying to watch again.
- It tries again every 5 s after trouble with the disk, or while the inbox is missing. It exits with 1 if the state is damaged or gone, or can't be read at the start.
- SIGTERM, SIGINT and SIGHUP give a commit that's under way a minute to finish.
- Like a stop order, a limit, an approval or a promotion only counts once its command has exited with 0. On a full disk none can be saved, and nor can a commit.

### `status`
- `status` takes no lock, so changes that are applied and pruned while it reads may be listed as missing.
- In its list and in `promote`'s, a change that names its own number in `needs` isn't said to need itself.

### Stop orders
- Orders are saved and printed in the order given. One that's given twice, or is saved already, is listed once.
- If the standby has passed several of a command's orders, the message names the first one given.
- `stop --deleting` is refused if the inbox is missing, or a file that it has to read gives a disk error. After a promotion it says so, whether or not a change deletes the record.
- It begins when it reads the state, and may not see a file that lands or is replaced after that. A change that it didn't see counts as a gap if the standby has passed it, even at the end of a stream.
- If a gap of one record has been passed and another record has no deletion, the message is "too late".

### The deletion limit and approvals
- A tally goes by when changes were made, and not by when they land or are applied. So a backlog whose deletions are dated an hour apart may be applied all at once.
- A change that a stop order holds, or that isn't due, still counts toward later tallies. A damaged file doesn't.
- A commit that was saved before `limit` is still finished, and its deletions don't count if there was no limit then. The positions that `limit` prints include it.
- `apply` and `run` only name a change that's over the limit once a stream is waiting for that very change. `status` also shows one that's further back.
- Two `delete` lists are the same if they have the same keys in the same order. An approval still covers a file whose puts, needs or time have changed, and covers one again if its list is put back.
- Approving through an earlier change leaves the approvals of later ones as they were.
- If `run` applies some of the range while `approve` is reading it, those changes aren't approved by it or included in the number that it prints.

### Promotion
- `promote` is refused if the inbox is missing or gives a disk error, to keep rule 11. The operator has to make the folder or move the file first.
- If a reader lets go of the lock while `promote` is reading the inbox, a waiting commit may still go first. The positions and the list that `promote` prints are then those after that commit. A file that lands while it's reading may not be listed.
- After a promotion, `apply`, `stop`, `resume`, `limit` and `approve` are refused, and `run` exits with 0. An `apply` or a `run` that's waiting for the lock ends that way within 5 s.
- `status` then also shows the files that came later, and exits with 0, since nothing is held by the limit any more. The list that `promote` prints keeps the reasons from just before the promotion.

### The lock on records/
- Anyone who has an flock on records/ keeps commits and exports waiting, just as an export does.
- `promote` tries that lock for a tenth of a second, and only keeps trying while a commit is under way or was left unfinished. A repeated one tries it too, so it fails if records/ itself is gone.
- Any command that has waited 5 s for that lock says "waiting for the lock" on standard error, once for that wait, and goes on waiting.
