# Notes

## Open questions about the spec
None.

## Rules that must always hold
1. I exit with the result of the build that covered my request, and never with that of a build that began before I asked, or of another command.
2. Two builds never run at once, even if a launcher dies and its build keeps going, and whatever is cleaned out of my project.
3. However many of us ask during a build, we share one follow-up.
4. My request is never jammed by a dead waiter, a lingering helper, or a build that calls onebuild from inside itself.
5. My last save reaches the site, even if my launcher is killed or my project is cleaned while it waits.
6. When nobody saw how a build ended, all that it left is gone before the next build begins. Its own process is waited for and never killed, and nothing that it didn't start is ever killed.
7. I see all that my build printed before it ended, once and in order, and so does its log.
8. Whatever fails or is killed, each build of my command that begins after I named a file is told of that file or else is full, until one of them has succeeded.
9. My project's first build is full, whatever was there before.
10. My request never starts a build before its delay is over.
11. With nothing else going on, saves that have the same command and delay, and all arrive within that delay of the first, cost one build.
12. Nothing that I run in a copy of my project kills or holds up the original's processes.
13. Nobody who can write a shared folder is locked out by another's umask.

## Other rules that a user would notice

### Requests
- A request arrives once its names are stored. A launcher that stalls before then may need a later build than those that started with it.
- Once a launcher has printed anything, killing it loses neither its request nor its names. If its runner, or the one that's starting its build, is killed too before that build begins, the names are kept but the save may wait for the next request.
- A caller that's suspended gets its own build's result and output, however many builds follow. That run stays in `status`, and its log in the folder, until the first build after the caller has gone.
- With more than twelve requests waiting, each looks less often, by about a millisecond for each request. So in a large crowd, a caller may see its build begin, or a shared result, a few seconds late.

### Builds
- A build has no terminal. It gets the variables of one of its callers, except ONEBUILD_CHANGED and those that begin with STET_. A script needs a #! line.
- A build is over when its command's own process ends. A command has to wait for any work that counts as part of it, even when it traps a signal and exits.
- A build that kills its own runner every time is rebuilt for as long as a caller waits.
- A killed build takes with it even a server that it meant to leave. As after a lost build, a process that the runner may not kill is given up on after 5 seconds.
- A lost build's helper is killed even if it has asked for a build of the same folder, but that request is still built and answered, as rules 1 and 5 need. A build that the lost one asked for in another folder is killed with it, and anyone who shared that gets another.
- A process that the running build has orphaned still counts as inside it, since the build may be waiting for its output. So a watcher that a build starts is refused until that build has ended.

### Output
- If a build's runner and its relay are both killed, or the relay is killed after the build has ended, whatever prints next gets SIGPIPE.
- If the log has no room, or the relay is killed, the build goes on and its result stands. Its callers are told `onebuild: some of the build's output may be missing`.
- A caller whose build is lost is shown that build's log as it stands when the next begins, and then the next one's.

### Changed names
- A name that's given again during a build stays owed, even if that build has it and succeeds. A failure starts no build by itself.
- A list is never empty. If names can't be stored, the caller gets a full build or 125, and never a short list.
- A request that's refused, with 2 or from inside the build, leaves nothing owed. One that gets 125 because its build couldn't be started still does.
- onebuild leaves a list alone until its build has ended, and removes it before the next. Nothing that the build does to it changes what's owed.
- A command's success leaves the record once 16 other builds have begun, and its next build is then full. So is each command's first build in a folder that an older onebuild used last.
- A file of names that's been removed counts as damaged. But the removal of a request's own file is noticed only if its launcher or its runner is still waiting when the next build begins. If both have died, its names are lost.

### Delays
- `status` says that a follow-up is waiting only once its delay is over.
- A delay still counts from the request's arrival if its launcher or its runner is killed, or if a build that covered it is lost.
- If `--delay` is given twice, only the last is checked.
- A caller says nothing of its delay if a build already covers it when it first looks. One that arrives during a build mentions its delay, and then that build.

### The folder of locks
- The default folder is the same whatever the caller's variables, and by whichever path the working folder was reached. A working folder that contains /tmp has its default under /var/tmp.
- If /tmp/onebuild-UID is another user's, is open to others or isn't a folder, `run` and `status` fail with 125. onebuild never removes a default folder, but whatever clears /tmp does.
- Once nobody is waiting, the next build leaves the folder within a fixed size, logs aside. Until then the record may outgrow 16 runs, by at most one for each request that was still waiting when the last build began.
- If the folder is removed, callers whose build has begun still get its result, though perhaps not its output, and those that are queued exit with 125.
- When a damaged record is replaced, the numbering starts again, and callers who hadn't yet read their result get another build. Besides a power cut, a runner that's killed or runs out of room as it writes can damage it, but only if the record has outgrown 4 KB, as with dozens of different commands at once.
- Runs that an older onebuild recorded don't say whose they are, so in a copied folder they count as the copy's own, as rule 2 needs after an upgrade.
- A file beside the locks has all that its maker's umask allows, and its owner can always read and write it. No access is ever taken away from the locks.
