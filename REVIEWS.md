# Reviews

The four bugs below, and the gap in sharing a `--dir`, were fixed on 2027-01-07. The owner has settled the other gaps as limits.

## 2027-01-06, of commit 2471621

### Bug: with `--dir`, a new project inherits a removed one's success, and its first build isn't full

With README.md's build.sh in the current folder, on ext4:

    make_site() {
      mkdir $1 $1/pages $1/site; cp build.sh $1
      for p in a b c; do echo $p > $1/pages/$p.md; done
    }
    make_site blog; (cd blog; onebuild --dir ../locks run ./build.sh)
    rm -rf blog
    make_site shop; (cd shop; onebuild --dir ../locks run --changed pages/a.md ./build.sh; ls site)

**The right answer** is a full build, and so a.html, b.html and c.html. Nothing has ever been built in shop. README.md says that a build is full if the record has no success of its command. NOTES.md says that each command, with its working folder, has its own owed names, and that "a working folder that's removed and made again is another one".

**The program** gave the build a list of one name, and exited with 0. site had only a.html, with no warning, and `status` said `succeeded: ./build.sh (1 changed)`. That happened in 6 tries of 6.

It happens at the same path too, as after removing a checkout and cloning it again. If the new folder has no site/, README.md's script then fails with `cannot create site/a.html`, and so does each later save of a page. It takes a file system that gives the new folder the old one's inode number, as ext4 did every time. Without `--dir`, the new folder rightly got a full build.

### Gaps for the owner to decide

None of these is counted as a bug.
- **Overlays.** NOTES.md says that on an overlay, as in a container, a new working folder may inherit a removed one's "list of runs". Since `--changed`, that would be the bug above, even without `--dir`. I had no overlay to try.
- **Sharing a `--dir` between users.** README.md asks only for a folder that all can write. Under umask 022, the first caller made both locks with mode 644 in such a folder, so I expect any other user to get 125. Under umask 002 they were 664. I couldn't try a second user.
- **A helper's log has no limit.** After 17 more builds its file was gone from the folder, but the relay was still adding to it, at 21 MB. So a talkative dev server can fill /tmp with a file that nobody can see.
- **A damaged record lets builds overlap.** I killed a build's launcher and runner, and cut build.lock short. The next build ran during the first and succeeded, with no warning. NOTES.md states this.

I also saw three limits that the owner has settled, each as stated. A build that traps a signal and exits leaves its worker to write over the next build. A request's names are lost if its file is removed after its launcher and runner have died. A caller in a subfolder has other locks.

### Tried, with nothing found
- **Delays:** odd numbers, and killing the launcher or the runner during one (a 1,000 ms delay built at 1,005 ms either way). Bursts of 12, 600 and 1,000 callers each cost one build that had every name, and 2,000 at once all succeeded.
- **Races:** a minute of 1,630 requests for two commands, with mixed delays, failing builds, and random kills and suspensions of launchers and kills of runners. Its 689 builds had no overlap, stale or wrong result, forgotten name or jam.
- **Text and sizes:** names, arguments, variables and folders with dashes, spaces and bytes that aren't UTF-8. 1,000, 1,001 and 50,000 names, 100,000 arguments, and 1 GB of output.
- **The caller's setting:** closed, full and non-blocking streams, ignored and blocked signals, low `ulimit`s, relative entries in PATH, and a removed working folder.
- **Others:** six signals to a build's runner, a killed build's last output, a call back into the first folder by way of a second, and links in place of the files beside the locks.

### What's called proved

In a scratch copy, I made these four slips together, and `stet prove` still passed. README.md now calls each of those jobs only tested.
- A command that isn't found exits with 0.
- A wrong command line exits with 0.
- A build never gets its tag.
- After a success, the runner empties that command's names just after it has gathered them.

## 2027-01-06, a second review, of commit 3ac47c7

The code is the same as above, so that bug is still open.

### Bug 1: a run in a copy of a project kills the original's helper, and can kill its running build

This takes a `--dir` inside the project, and a copy that's made during a build:

    mkdir blog
    (cd blog; onebuild --dir .locks run sh -c '(sleep 3; touch lived) & sleep 1') &
    sleep 0.5; cp -r blog shop; wait
    (cd shop; onebuild --dir .locks run true)
    sleep 3; ls blog

**The right answer** is `lived`. blog's build was seen to succeed, and README.md says that its helper "is left alone". shop is another project with other locks, and no build was lost in either.

**The program** killed the helper without a word, in every one of more than a dozen tries. `status` said `succeeded` for build 1 in blog, and `lost its result` in shop. The helper lived if the copy was made after the build, or without `--dir`.

- If the helper is a watcher that has since asked for another build of blog, the run in shop kills that too. Its build, `echo half > site; sleep 2; echo whole > site`, left `half`, and nothing rebuilt it (3 tries of 3).
- A build that makes the copy itself can't build there. `onebuild --dir .locks run sh -c 'cp -a . ../stage; cd ../stage; onebuild --dir .locks run echo inner'` says `called from inside build 1` and exits with 125, though a build may call `run` for another folder.

### Bug 2: a burst of 1,500 different commands all but stops the queue, and swamps the machine

The owner has put the file in the command before, as the `--changed` ticket says. A watcher would do this after a change to every page of a large site:

    echo 'sleep 0.01; echo "$1" >> done' > render
    for i in $(seq 1500); do onebuild run sh render page-$i.md & done; wait

**The right answer** is that they take turns and end in tens of seconds, since the builds add up to about 20. No limit on callers is stated.

**The program,** as released and on 4 cores, ended only 33 builds between the 33rd second and the 240th. Each row is one try.

| Commands | With `flock lock` in its place | With `onebuild run` |
|-|-|-|
| 1,000 | 13 s | 31 s |
| 1,500 | 20 s | 92 built when I stopped it at 4 minutes |
| 2,000 | 27 s | 52 built when I stopped it at 4 minutes |

The load average passed 3,000. Ending the callers doesn't end it: in another try of 2,000, with tmp/main and each caller under `timeout 240`, 364 were built after 19 minutes. Over 1,500 runners were still there, with memory to spare, and a few small shell commands took over a minute. Have a way to kill the runners ready before you try this.

### Bug 3: one `ulimit` lets a lost build's nested helper write over the next build

    echo 'ulimit -d 4000000; (sleep 2; echo old > site) &' > inner.sh
    onebuild run sh -c 'onebuild --dir other run sh inner.sh; echo $PPID $$ > ids; sleep 5' &
    sleep 0.6; kill -9 $! $(cat ids)
    onebuild run sh -c 'echo new > site'; sleep 2; cat site

**The right answer** is `new`, by rule 8, and that's what it gives without the `ulimit`. The owner asked that README.md give any kind of process that can't be found. It lists an orphan with both limits set, and one that's nested two folders deep. This has one limit, and is one folder deep.

**The program** left the helper alive, and site ended as `old` (4 tries of 4). It's the same if inner.sh sets no limit, and the first caller has set `ulimit -f` alone.

### Gaps for the owner to decide

I saw each of these, and count none as a bug.
- **A build can still jam the queue by calling onebuild,** though README.md says that "one limit remains". Build 1 left a helper that takes jobs, as a build daemon does. Build 2 waited for a job that called `run`, and every caller hung until my timeout. If the caller has set both `ulimit -f` and `ulimit -d`, a call from the build's own orphan does the same. NOTES.md says that such an orphan isn't known to be inside.
- **Different commands don't take turns in the order asked.** Behind a running build, I asked for one command and 150 ms later for another. The second went first in 13 tries of 20, so a deploy can run before the build that was asked for first.
- **Removing the whole project during a build, and making it again, lets builds overlap.** The old build wrote by an absolute path, over the new one's success. NOTES.md calls that another working folder.
- **next.lock never looks used.** Builds change none of its times, so a cleaner of /tmp that goes by age may take it from a busy project. When I removed it, the queued caller failed, and its save wasn't built.
- **A build gets no descriptors beyond its three streams,** which neither README.md nor NOTES.md says. `onebuild run cat <(echo hi)` fails, and `+onebuild run $(MAKE)` under `make -j4` warns and runs one job at a time.

### Tried, with nothing found
- **Files of names:** the ledger cut short, removed or put back to an older copy, a notice cut short, and the record emptied or put back. No name was lost.
- **Odd processes:** a build or a worker whose main thread has exited, process names with brackets, newlines or bytes that aren't UTF-8, and builds killed by signals 11, 34 and 64.
- **What a build inherits:** variables, exported functions, limits, umask, signals and priority, compared with a direct run.
- **Changes while queued:** renaming the project, and removing the onebuild program.
- **Output:** escape codes to a terminal, partial lines as they come, and piping onebuild into itself.
- **The command line:** `--`, `--dir` and `--help` among the command's arguments, and a `--dir` that's a link, has a `*` or is on tmpfs.
