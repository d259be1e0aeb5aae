# Notes

## Open questions about the spec
None.

## Rules that must always hold
1. I'm never handed the result of a build that began before I asked, or of another command.
2. Two builds never run at once, even if a launcher dies and its build keeps going.
3. However many of us ask during a build, we share one follow-up.
4. I exit with the result of the build that covered my request.
5. A dead waiter or a lingering helper never holds up my request.
6. My last save reaches the site, even if my launcher is killed while it waits.
7. Two builds never overlap, and my queued save is built, whatever is cleaned out of my project.
8. When nobody saw how a build ended, all that it left is gone before the next build begins. Its own process is waited for and never killed, and nothing that it didn't start is ever killed.
9. A build can't jam the queue by calling onebuild from inside itself.
10. I see all that my build printed before it ended, once and in order, and so does its log.
11. The build that covers my request is told of every file that I named, or else is full.
12. Whatever fails or is killed, no file of mine is forgotten until a build that began after I named it has succeeded.
13. With nothing else going on, saves that have the same command and delay, and all arrive within that delay of the first, cost one build.
14. My request never starts a build before its delay is over.
15. My project's first build is full, whatever was there before.
16. Nothing that I run in a copy of my project kills or holds up the original's processes.
17. Nobody who can write a shared folder is locked out by another's umask.

## Other rules that a user would notice
- Which build covers a request is decided only through the two locks. Owed names are in further files beside them, which decide only what a build is told. Each recent build also has a log there, and no decision depends on a log.
- Each command, with its working folder, has its own owed names. A name that's given again during a build stays owed, even if that build has it and succeeds. A failure starts no build by itself.
- A list is never empty. If names can't be stored, the caller gets a full build or 125, and never a short list.
- A request that's refused, with 2 or from inside the build, leaves nothing owed. One that gets 125 because its build couldn't be started still does.
- Once a launcher has printed anything, no kill loses its names, even if its runner is killed too.
- onebuild leaves a list alone until its build has ended, and removes it before the next. Nothing that the build does to it changes what's owed.
- A command's success leaves the record once 16 other builds have begun, and its next build is then full. So is each command's first build in a folder that an older onebuild used last.
- A renamed project keeps its successes and its owed names.
- A file of names that's been removed counts as damaged. But the removal of a request's own file is noticed only if its launcher or its runner is still waiting when the next build begins. If both have died, its names are lost.
- A request arrives once its names are stored. A launcher that stalls before then may need a later build than those that started with it.
- A request in its delay holds up nobody, and has no place in the queue yet. So `status` says that a follow-up is waiting only once the delay is over.
- A delay still counts from the request's arrival if its launcher or its runner is killed, or if a build that covered it is lost.
- If `--delay` is given twice, only the last is checked.
- A caller says nothing of its delay if a build already covers it when it first looks. One that arrives during a build mentions its delay, and then that build.
- Once nobody is waiting, the next build leaves the folder within a fixed size, logs aside.
- The record may outgrow 16 runs while callers wait, by at most one for each request that was still waiting when the last build began.
- A build is over when its command's own process ends. A command has to wait for any work that counts as part of it, even when it traps a signal and exits.
- Requests are the same if their command and working folder are, whatever their variables. So a shared build has those of one of its callers. Other requests take turns and never share a result.
- The default folder is the same whatever the caller's variables, and by whichever path the working folder was reached, even after a rename. A working folder that's removed and made again is another one, within the limit that README.md gives. One that contains /tmp has its default under /var/tmp.
- If /tmp/onebuild-UID is another user's, is open to others or isn't a folder, `run` and `status` fail with 125. onebuild never removes a default folder, but whatever clears /tmp does.
- A copied folder of locks starts with no history, and numbers its builds from 1. Runs that an older onebuild recorded don't say whose they are, so they count as the copy's own, as rule 2 needs after an upgrade.
- A file beside the locks has all that its maker's umask allows, and can also be read and written by its owner and by those who can write the folder. No access is ever taken away from the locks.
- If the folder of locks itself is removed, callers whose build has begun still get its result, though perhaps not its output, and those that are queued exit with 125. A newcomer's build may overlap the old one.
- With more than twelve requests waiting, each looks less often, by about a millisecond for each request. So in a large crowd, a caller may see its build begin, or a shared result, a few seconds late.
- Ctrl-C ends only that caller's wait. To stop a build, kill the process that `status` names.
- There's no time limit, so a build that hangs holds up later requests. One that kills its own runner every time is rebuilt for as long as a caller waits.
- A request is safe from a kill of its launcher once that has printed anything. If its runner, or the one that's starting its build, is killed too before that build begins, the save may wait for the next request.
- A build has no terminal and no input. It gets its caller's variables, except ONEBUILD_CHANGED and those that begin with STET_. A script needs a #! line.
- A killed build takes with it everything that it started, even a server that it meant to leave. There and after a lost build, a process that the runner may not kill, as under sudo, is given up on after 5 seconds.
- If a lost build's helper asks for a build of the same folder, the helper is killed but that request's launcher and runner are spared, as rules 4 and 6 need. A build that the lost one asked for in another folder is killed with it, and anyone who shared that gets another.
- A process that the running build has orphaned still counts as inside it, since the build may be waiting for its output. So a watcher that a build starts is refused until that build has ended. An orphan with no tag (see README.md) isn't known to be inside.
- A build's output is a pipe. If its runner and its relay are both killed, or the relay is killed after the build has ended, whatever prints next gets SIGPIPE.
- If the log has no room, or the relay is killed, the build goes on and its result stands. Its callers are told `onebuild: some of the build's output may be missing`.
- A caller whose build is lost is shown that build's log as it stands when the next begins, and then the next one's.
- A damaged record is replaced at the next build, and the numbering starts again. Callers who hadn't yet read their result get another build, and a build that had outlived its runner is no longer waited for, nor is what it left killed. Besides a power cut, a runner that's killed or runs out of room as it writes can do this, but only if the record has outgrown 4 KB, as with dozens of different commands at once.
- A caller that's suspended gets its own build's result and output, however many builds follow. That run stays in `status`, and its log in the folder, until the first build after the caller has gone.
- All callers have to be on one machine, and in the same container if there is one.
