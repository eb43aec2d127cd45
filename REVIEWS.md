# Reviews

## 2027-01-07, of 6c3e4f2
Two bugs, both seen in the built program.

### 1. `stop --deleting` exits with 0 although the standby passed the deletion, if `prune` runs too
policies-1 puts P-1, and has been applied. The inbox has:

| Change | Dated | Contents |
|-|-|-|
| policies-2 | 2020 | a put of 100 MB, just to make the search take a moment |
| policies-3 | 2020 | `"delete": ["P-1"]` |
| policies-4 | 2999 | `"delete": ["P-1"]` |

Start `stop DIR --deleting policies/P-1`, and pause it with SIGSTOP once it has policies-2.json open. Run `apply DIR` and `prune DIR`, and let it go on.

- **Right answer:** exit 1, with nothing saved. The ticket says that it's refused "if the standby passes the change before the order is saved", and policies-3 was waiting when the search began. Without the `prune`, that's what happens: `the order to stop before policies-3 is too late`.
- **What it did:** it printed `stop before policies-4` and exited with 0, and P-1.json was gone. So the operator takes the record for saved. With no policies-4 it exits with 1, but says `no waiting change deletes policies/P-1`, which doesn't tell them that the record has just been lost.

NOTES.md describes this, but the ticket makes no exception for it, and README.md says that any command may run beside `run`.

### 2. One large change that's held makes the other streams' backlog take minutes
payments-1 to payments-100000 are all due, and each has one small put and needs nothing. policies-1 is a mass deletion of P-0, P-1 and so on, which is held. Run `apply DIR`.

| policies-1 | Held by | Time for `apply` |
|-|-|-|
| none | | 2.7 s |
| 1 million keys, 12 MB | `limit --deletes 100` | 12 s |
| 5 million keys, 64 MB | `stop --deleting policies/P-7` | 33 s |
| 5 million keys, 64 MB | `limit --deletes 100` | 53 s |
| 19 million keys, 255 MB | `limit --deletes 100` | 209 s |

- **Right answer:** about 4 s for the last row. The backlog alone takes 2.7 s, and an `apply` with just that held file takes 1.5 s. Holding a mass deletion is what the program is for, and the file is within the limit of 256 MiB.
- **What it did:** it reached the right positions, in 209 s. An operator who catches up before a promotion has to wait for that.

### For the owner to decide
README.md or NOTES.md names each of these gaps. Those that the owner has settled already are left out.
- **`stop --deleting` can succeed without a warning, and the record still be deleted.** policies-2 is missing or cut short, and policies-4 deletes P-1. The command prints `stop before policies-4` and exits with 0. Then a whole policies-2 lands, which deletes P-1 too, and it's applied. The same happens if policies-2 is replaced during the search. Should it hold the stream at the gap, or at least name it? This is NOTES.md's open question.
- **If the only deletion is in a missing or damaged file, the answer is just `no waiting change deletes policies/P-1`.** Nothing says that a file couldn't be read, so the operator may stop looking. Should the message name that file?
- **A deletion that's shipped over an hour late leaves no time to stop it.** One dated 61 minutes ago was applied as soon as it had landed. Should the hour also run from a file's arrival?
- **A change within the size limit can need 8 GB.** With 26 million tiny puts in 260 MB, `promote` took 15 s and 7.9 GB just to list it. A smaller machine couldn't promote until that file was moved. Is that acceptable?

### Also tried, with no bug found
- 500 random runs of 70 steps, against a new model written from README.md. They had late and replaced files, changes that need each other, times at the edge of the hour, and `apply`, `stop`, `resume`, `limit`, `approve`, `prune`, `status` and `promote`.
- 150 rounds of killing `run`, `apply` and `prune` while they raced, 72 of them in mid-commit. The records always agreed with the positions after recovery.
- Odd JSON (repeated names, deep nesting, huge numbers, bad UTF-8), keys of 250 bytes, leap seconds, the years 0 and 9999, the largest change number, and wrong command lines.
- Links, folders, pipes, sockets and names that aren't UTF-8 in the inbox.
- `run` through a link, while its inbox or its whole folder was replaced, a file was cut short, or a folder of records was removed.
- 50,000 stop orders over 250,000 changes. That's slow but bearable: `status` and `promote` took 11 s and `apply` 20 s, where `status` and `apply` take 3 s with no orders.

Power cuts, a full disk and other users weren't tried.
