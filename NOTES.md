# Notes

## Open questions
SPEC.md is a short brief. These are the choices that its owner should confirm.

- **Whose clock says how old a change is?** Its age runs from the time that the main copy wrote in its file, by the standby's clock. So a file that arrives over an hour late is due at once, and a standby whose clock is set forward applies changes early.
- **May changes need each other?** Yes. They're taken for one transaction, and go in the same commit or not at all.
- **Can a stop order be lifted?** Yes, but only by the operator's `resume`, so that a false alarm doesn't cost the standby. A promotion can't be undone.
- **Does promotion catch up first?** No. It applies nothing, since the mistake may be among what's waiting. To catch up to a stop order without waiting out the hour, the operator runs `apply --delay 0s` first.
- **Where does a standby start?** Empty, with every stream at 0. Records that exist already have to be shipped as changes.

## Rules that must always hold
1. No change is applied ahead of one that it needs, or across a gap in its stream.
2. No change is applied before it's old enough.
3. The standby goes as far as the other rules allow, and never goes back.
4. After recovery, the record files hold exactly the changes up to the stream positions.
5. A stop order that was accepted survives any restart, and no file gets past it, however late it comes.
6. A promotion survives any restart, and no change is applied after it.
7. Promotion lists every change that it leaves unapplied.
