# Reviews

## 2027-01-07, of 6c3e4f2
Two bugs, both seen in the built program.

### 1. `stop --deleting` exits with 0 although the standby passed the deletion, if `prune` runs too
policies-1 puts P-1, and has been applied. The inbox has:

| Change | Dated | Contents |
|-|-|-|
| policies-2 | 2020 | a put of 100 MB, just to make the search take a moment |
| policies-3 | 2020 | `"delete": ["P-1"]` |
| policies-4 | 2999 | `"delete": ["P-1"]` |

Start `stop DIR --deleting policies/P-1`, and pause it with SIGSTOP once it has policies-2.json open. Run `apply DIR` and `prune DIR`, and let it go on.

- **Right answer:** exit 1, with nothing saved. The ticket says that it's refused "if the standby passes the change before the order is saved", and policies-3 was waiting when the search began. Without the `prune`, that's what happens: `the order to stop before policies-3 is too late`.
- **What it did:** it printed `stop before policies-4` and exited with 0, and P-1.json was gone. So the operator takes the record for saved. With no policies-4 it exits with 1, but says `no waiting change deletes policies/P-1`, which doesn't tell them that the record has just been lost.

NOTES.md describes this, but the ticket makes no exception for it, and README.md says that any command may run beside `run`.

### 2. One large change that's held makes the other streams' backlog take minutes
payments-1 to payments-100000 are all due, and each has one small put and needs nothing. policies-1 is a mass deletion of P-0, P-1 and so on, which is held. Run `apply DIR`.

| policies-1 | Held by | Time for `apply` |
|-|-|-|
| none | | 2.7 s |
| 1 million keys, 12 MB | `limit --deletes 100` | 12 s |
| 5 million keys, 64 MB | `stop --deleting policies/P-7` | 33 s |
| 5 million keys, 64 MB | `limit --deletes 100` | 53 s |
| 19 million keys, 255 MB | `limit --deletes 100` | 209 s |

- **Right answer:** about 4 s for the last row. The backlog alone takes 2.7 s, and an `apply` with just that held file takes 1.5 s. Holding a mass deletion is what the program is for, and the file is within the limit of 256 MiB.
- **What it did:** it reached the right positions, in 209 s. An operator who catches up before a promotion has to wait for that.

### For the owner to decide
README.md or NOTES.md names each of these gaps. Those that the owner has settled already are left out.
- **`stop --deleting` can succeed without a warning, and the record still be deleted.** policies-2 is missing or cut short, and policies-4 deletes P-1. The command prints `stop before policies-4` and exits with 0. Then a whole policies-2 lands, which deletes P-1 too, and it's applied. The same happens if policies-2 is replaced during the search. Should it hold the stream at the gap, or at least name it? This is NOTES.md's open question.
- **If the only deletion is in a missing or damaged file, the answer is just `no waiting change deletes policies/P-1`.** Nothing says that a file couldn't be read, so the operator may stop looking. Should the message name that file?
- **A deletion that's shipped over an hour late leaves no time to stop it.** One dated 61 minutes ago was applied as soon as it had landed. Should the hour also run from a file's arrival?
- **A change within the size limit can need 8 GB.** With 26 million tiny puts in 260 MB, `promote` took 15 s and 7.9 GB just to list it. A smaller machine couldn't promote until that file was moved. Is that acceptable?

### Also tried, with no bug found
- 500 random runs of 70 steps, against a new model written from README.md. They had late and replaced files, changes that need each other, times at the edge of the hour, and `apply`, `stop`, `resume`, `limit`, `approve`, `prune`, `status` and `promote`.
- 150 rounds of killing `run`, `apply` and `prune` while they raced, 72 of them in mid-commit. The records always agreed with the positions after recovery.
- Odd JSON (repeated names, deep nesting, huge numbers, bad UTF-8), keys of 250 bytes, leap seconds, the years 0 and 9999, the largest change number, and wrong command lines.
- Links, folders, pipes, sockets and names that aren't UTF-8 in the inbox.
- `run` through a link, while its inbox or its whole folder was replaced, a file was cut short, or a folder of records was removed.
- 50,000 stop orders over 250,000 changes. That's slow but bearable: `status` and `promote` took 11 s and `apply` 20 s, where `status` and `apply` take 3 s with no orders.

Power cuts, a full disk and other users weren't tried.

## 2027-01-08, of 98884de
Two more bugs, both seen in the built program. The code hasn't changed since the review above, so its two still stand.

### 1. A held standby can load a whole backlog into memory, and `run` dies of it
Every change here is due:

| Change | Needs | Contents |
|-|-|-|
| claims-1 | nothing | a mistaken deletion, held by `stop --before claims-1` |
| policies-1 to policies-3000 | claims-1 | 1,000 puts of 1 KB each, so 3 GB in all |
| payments-1 | policies-3000 | one small put |

Run `apply DIR` or `run DIR`.

- **Right answer:** all three streams wait for claims-1, in little memory, and `run` keeps going. No two of these changes have to go together, which is the only case in which README.md says that they're held in memory together. Without payments-1, `apply` gives its answer at once, in 17 MB. Once claims-1 is let through, the whole backlog is applied in 39 MB.
- **What it did:** `apply` took 5.6 s and 3.2 GB to apply nothing. Given 2 GiB (`prlimit --data=2147483648`), both `apply` and `run` printed `stopped: Memory` and exited with 102, and a restarted `run` did so again. So the standby goes down while it's holding a mistake, and nothing is running when the operator resumes.

It's the same if claims-1 is just late, with no stop order. With enough memory, the waiting `run` peaked at 3.2 GB and used 16 s of processor time in 40 s. A million small changes in place of the 3,000 took 21 s and 227 MB.

### 2. An approved mass deletion takes minutes to apply, where seconds would do
policies-1 to policies-N are all due, and each deletes one key and needs nothing. Run `limit DIR --deletes 100`, `approve DIR policies-N` and `apply DIR`.

| N | `apply` with no limit | `apply` once approved |
|-|-|-|
| 100,000 | 1.3 s | 5.8 s |
| 300,000 | 4.1 s | 44 s |
| 1,000,000 | 12 s | 504 s |

- **Right answer:** well under a minute for the last row, where `approve` reads all the files in 6 s. A mass deletion that comes as many small changes is what the limit and approvals are for.
- **What it did:** it reached the right positions, in over 8 minutes. README.md gives the cost at 300,000, but not that it grows with the square of N.

### For the owner to decide
- **`promote` succeeds when a stream's whole folder of records is gone.** Apply two changes, remove records/policies, and promote. It printed `applied policies-2 claims-0 payments-0` and exited with 0, and a promotion can't be undone. `status` said nothing either, though `export` fails there. Checksums were ruled out, but should `promote` refuse this, as it does a missing inbox? See NOTES.md's rule 13.
- **A busy `run` can go on committing long after `promote` was given.** With 60 due changes of 100 MB each, `promote` took about 6 s and let at most one more through in 9 tries of 14. In the other five, 12 to 38 more were applied, and it took up to 20 s. There was no export, which is the only such case that NOTES.md names. The positions that it printed included them, but a mistake among them would have arrived. Should `promote` hold the streams first, or README.md say to give `stop` before it?
- **inbox/, records/ and a stream's folder can't be links to another disk.** That's refused, but the message tells the operator to edit package.stet, and README.md doesn't mention it. If records/policies is moved behind a link later, `apply` saves a commit that it can't finish, and `promote` is refused. Should such links work, or be described?

### Also tried, with no bug found
- 6,237 runs that each failed a system call with a disk error or a full disk, or killed the program at it. They went through the file calls of `apply`, `promote`, `export`, `stop`, `limit`, `approve`, `prune` and `status`, some during recovery. No run succeeded with a wrong answer or state, no failed sync was ignored, and the records always agreed with the positions afterward.
- The order of real writes, syncs and renames in `init`, `apply`, `stop`, `prune` and `promote`, read for what a power cut could undo.
- Recovery from a kill in a commit of 256 MB, and in one of 5 million deletions. It takes no more memory than the commit did.
- `stop` beside a `run` with a million approvals, which took under a second.
- 40 rounds of 18 commands at once beside `run`, and then four promotions at once. No order or approval was lost.
- A state file cut short at each byte, `export` into its own standby, a standby inside another, and odd folder names and keys.
- Links, folders and pipes in place of records, a leased change file, `nohup`, and output or a log on a full disk.
- Values with 3 million fields or 100 MB of escapes, wrongly typed fields, and 60 odd command lines.

Disk errors were injected with strace. Real power cuts, a disk that's really full, and other users weren't tried.
