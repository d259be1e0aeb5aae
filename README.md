# onebuild

Folds a burst of rebuild requests into one run and at most one follow-up, using two file locks and no daemon. It's for Linux.

Put `onebuild run` in front of your build command. The first request builds at once, unless it has a `--delay`, and everyone who arrives meanwhile shares a single follow-up. Each caller sees the output of the build that covers it, and exits with that build's result.

## Build it and try it

    stet release
    cp out/main out/onebuild
    PATH=$PWD/out:$PATH

Ask for twelve builds, get two, and then list them:

    cd "$(mktemp -d)"
    for save in $(seq 12); do onebuild run sh -c 'sleep 1; echo built' & sleep 0.02; done; wait
    onebuild status

A caller that had to wait sees this. The build's own output, both streams of it, goes to standard output, and the rest to standard error.

    onebuild: waiting for build 1 to end
    onebuild: build 2 covers this request
    built
    onebuild: build 2 succeeded

onebuild writes nothing in your project. Each user has a private folder of locks and logs for each working folder, under /tmp/onebuild-UID, and `status` says which on standard error. An old .onebuild is left alone.

Users who share a project have to name a folder that they can all write (see below), with `--dir DIR` before the command. So do callers in different working folders whose builds mustn't overlap. All callers have to use the same folder. Give it one of its own, since it overwrites or removes build.lock, next.lock, owed.names, build-N.log, build-N.changed, request-… and drafts of the locks there. Keep it out of what your editor watches and what anything cleans: if it's removed during a build, the next one can overlap that build.

A renamed folder of locks is still the same one. A copy is another, with no history, and a run there never kills, waits for or counts as inside the original's builds. That goes for a copy made of hard links too, as by `cp -al`, unless it's made before the folder's first build has begun.

Requests share a build if they have the same command and working folder, whatever their variables. So put a variable that matters in the command, as in `onebuild run env MODE=prod make`.

A build can't ask for another build of its own folder, since each would wait for the other. That `run` prints `onebuild: called from inside build N`, exits with 125 and queues nothing. A build may call `status`, or `run` for another folder, and its helpers may call `run` once it has ended.

| Exit code | Meaning |
|-|-|
| the build's own | The build exited |
| 128 + N | Signal N killed the build |
| 126, 127 | The command can't be run, or wasn't found |
| 125 | onebuild itself failed, as on a full disk, or was called from inside the build |
| 2 | onebuild's command line is wrong |

## Limits

- Different commands take turns in no set order.
- A build inherits only three streams: an empty input, and its two outputs. So `<(…)` and make's jobserver don't reach it.
- A helper's log grows for as long as it prints, even once its file has been removed from the folder.
- A build hangs the queue if it waits for a call that isn't known to be inside it, such as one from an earlier build's daemon or from an orphan with no tag. So do builds of two folders that call each other, if each was begun by a caller of its own. Kill the build to go on.
- Cleaning /tmp by age may remove a lock, even of a busy project. Use `--dir` if yours is cleaned that way.

## Share a folder between users

Make the folder before anyone uses it, for a group that you're all in, or else for everyone:

    mkdir /srv/locks && chgrp web /srv/locks && chmod 2770 /srv/locks
    mkdir -m 777 /srv/locks

Then everyone runs `onebuild --dir /srv/locks run …`. Whatever their umasks, onebuild's files there can be read and written by the group if that can write the folder, and by others if they can. Nobody else gains access, and a build keeps its caller's umask. Share only with people you trust, since they can read your builds' output and change the record, and a build that you share runs as either of you.

These folders won't do: a sticky one such as /tmp, a group's without setgid or whose owner isn't in the group, one with an older onebuild's files, and one that's shared by an ACL, since onebuild goes by the mode alone. If you share a folder that you've already used, run `status` on it once, which opens up your locks. To stop sharing one, make a new one.

## Tell a build which files changed

    onebuild run --changed pages/about.md ./build.sh

`--changed` comes before the program, and may be repeated. Names are no part of the command, so requests share builds as usual. A name is taken as written and never looked up. It can't be empty or have a newline.

A name is *owed* to its command until a build that covers its request succeeds, so the names of a build that fails, is killed or is lost go to the next one too. The build finds the absolute path of a file in ONEBUILD_CHANGED. That lists each owed name once, on a line of its own, sorted by bytes. In `status`, such a build's line ends with ` (N changed)`.

If the variable is unset, the build is *full*, and has to build everything. That happens when:
- a request that named no files is still owed a build;
- more than 1,000 different names are owed; or
- onebuild can't know what's owed, since the record has no success of this command since the machine started, or what it kept is damaged.

A renamed project keeps its success and its names. A copied one, or one that's removed and made again, is new, so its first build is full. onebuild tells a new folder from a removed one by its time of creation. It can't on an overlay, as in a container, on a file system that keeps no such time (`stat -c %W .` prints 0), or if you may not read the folder. There a new project may inherit a removed one's success, so **run its first build with no `--changed`**, until that has succeeded. Do the same if you empty a project's folder and fill it again, since that's still the same folder.

This build.sh renders just the pages that changed, and removes those that were deleted:

    #!/bin/sh
    set -e

    # Put your own renderer in place of cat.
    update() {
      html=site/$(basename "$1" .md).html
      if [ -e "$1" ]; then cat "$1" > "$html"; else rm -f "$html"; fi
    }

    # Anything but a page, such as a template, may affect them all.
    if [ -z "$ONEBUILD_CHANGED" ] || grep -qv '^pages/[^/]*\.md$' "$ONEBUILD_CHANGED"; then
      rm -rf site
      mkdir site
      for page in pages/*.md; do update "$page"; done
    else
      while IFS= read -r page; do update "$page"; done < "$ONEBUILD_CHANGED"
    fi

## Wait for the rest of a burst

    onebuild run --delay 300 --changed pages/about.md ./build.sh

With `--delay MS`, a request starts no build until MS milliseconds after it arrived, so the saves that arrive meanwhile cost one build and not two. Choose a delay a little longer than your editor takes from the first save of a burst to the last, and no longer, since a lone save waits that long too.

`--delay` comes before the program. MS is a whole number from 0 to 60000, and 0 is the same as none. The caller sees `onebuild: waiting 300 ms for more requests` on standard error. Later requests don't make the wait longer, and time behind a running build counts towards it. The delay is no part of the command: if another request starts a build of that command sooner, the caller gets that build's output and result, and doesn't sit out the rest.

## The stress demonstration

    stress onebuild --rounds 15 --burst 12

It fires bursts at a pretend site whose builds often fail and leave helpers. Nearly every save names its files. It kills launchers at random, and in every third round their runners too. It judges by what the builds and callers saw, and exits with 1 at an overlap, a stale or wrong result, an extra build, a lost save, a missed file or a jam.

## How it works

A *launcher* files its names, notes when it arrived, hands its request to a background *runner*, and watches the record until a build that began later has ended. It holds no lock that anyone waits for. A runner exits once its request has a build, so none is left when the builds are over.

- **next.lock** picks the one runner that builds next. The others stand by until they see its build in the record. Each waiting request also has a *mark* there, a shared lock on a byte that stands for its command and arrival.
- **build.lock** is held for the length of a build, and contains the record: the last 16 runs, and any older one whose result is owed to a marked request. Each run names the folder that it began in, and another folder's record counts as empty.

A runner sits out its request's delay before it tries for next.lock, and watches the record meanwhile. So a request that's due sooner goes ahead, and builds for both.

The two locks alone decide which build covers a request, and no decision depends on a log. The runner that holds next.lock waits for build.lock, notes the time, gathers the names, and starts the build's process, which stops at a gate. The runner records that process and the time, lets go of next.lock, opens the gate, and at the end records the result.

Waiters look at the locks every few milliseconds, and less often in a crowd, so that all their looks together cost about the same however many they are. They judge its size by how many *seats* are taken, which are 64 more bytes of build.lock that waiting runners lock and nobody waits for. On four cores, 1,000 different commands of 10 ms take about 20 seconds, and 2,000 about 45.

Each request leaves a *notice* of its names, in a file of its own. Before a build, the runner moves all the notices into the *ledger*, owed.names, and copies its own command's names from there to the build's list. The ledger has only commands with a success in the record, and any other gets a full build. A notice is written as a draft before its request arrives, and then renamed. The runner removes drafts before it looks for notices, so a launcher that was too slow finds its draft gone and arrives anew.

Both of the build's streams are one pipe, and a *relay* process copies that to the log, which callers read at their own pace. The result is recorded only once the relay has caught up. The relay holds no lock and no caller's stream, and stays for as long as the build or a helper has the pipe open. `ps` shows it as `output relay`.

| If | Then |
|-|-|
| a launcher is killed or suspended | Its runner carries on, so its save is still built and others get their result |
| a waiting runner is killed | The kernel frees its lock, and its launcher starts another |
| the runner of a build is killed | The build goes on, and the next runner waits for the recorded process. It then kills all that the build left, helpers included, and waits until that's gone. The result is lost, so the build's callers share another |
| a relay is killed | The runner starts another |
| a build leaves a helper | The helper has neither lock, nor any caller's pipe, and is left alone. What it prints goes to that build's log |
| a build is killed | Its runner kills all that it started and waits until that's gone, and its callers get 128 + N |

What a lost build left is found by its *tag*, which every process inherits: soft limits on file size and data size that are over 2^61 bytes, and so never reached. `ulimit -f` and `ulimit -d` show them. A *nested* build, which another build or its helper asked for, carries that build's tag too, and has a third such limit, on address space (`ulimit -v`). A limit that you set is left as it is, and any one can be set, by the caller or anywhere in the build, with nothing lost. Changing sessions, clearing variables or closing streams doesn't shed a tag, and a process without one is still found if its parent is. These can't be found:
- An orphan that has had both the file and the data limit set, even to `unlimited`, as `su` and `sudo` can do. One that the caller had set counts too, and if the caller has set both, the build may have no tag, so that nothing of it is found.
- An orphan of a nested build, if any two of its three limits are set. It may be hidden from either build's folder, or from both.
- An orphan of a build that's nested two or more folders deep in the lost one.
- A request that a lost build's helper makes in that build's own folder, and the build that it starts. Those are spared on purpose, even by a folder that the lost build was nested in.
- What a service such as systemd, Docker, an earlier build's daemon or a running tmux started at the build's request. That goes for a build of another folder that the lost one shared, but somebody else's request started.
- A process that /proc hides from the next caller's user. One that this user can see but may not kill is given up on after 5 seconds.
- Anything at all, if the record has been damaged or removed since the build began.

## What's proved and what's tested

No rule is proved from end to end. The proofs are about the steps that one process takes, whatever the others and the system do. That those steps add up to the rules when processes race and die is only tested, and so is that anyone's wait ever ends.

Each heading below is a rule, with its number in NOTES.md, and under it is the part that's proved. "How it works" explains words such as *runner* and *ledger*.

**I get the result of my own build, and never a stale one** (rule 1)
- A launcher's result comes from a recorded build that began after its request arrived, and has the same hash of its command and folder. It's the first such build in the record that has a result.
- A runner records the ending that the system reported for its build, and `run` exits with the code for the ending that it found. Once its command line is accepted, `run` exits with 0 only if the build's process did.
- A launcher and a runner each mark their request before they look for its build. A runner drops a run from the record only if it's older than the last 16, and it found no mark of a request that's waiting for that result. If it finds no marks, it keeps just those 16.
- A process asks whether build.lock is held before it reads the record, so that a build that has just ended doesn't look lost. It never calls the record damaged after just one bad read.

**Two builds never run at once** (rule 2)
- A runner opens the gate only after it has taken build.lock, seen any unfinished build in the record end, then checked that the lock files are in place, and recorded the new build. The gate runs the command only after it has heard from its runner.
- An error is never taken to mean that a lock was won, that the record is saved, or that a build's process is gone.

**What a lost build left is gone before the next begins** (rule 6)
- A runner searches for what a lost build left before it opens the gate. It searches only once that build's own process has ended, and never for a build from before a reboot.
- The search signals only the processes that it picked, each by its ID and start time.
- Tagging a build sets or lifts no limit below 2^61 bytes, and no two builds in the first 87 years of one boot have the same tag. A nested build's third limit and either of its tags give the other tag.

**Those who ask during a build share one follow-up** (rule 3)
- A runner builds at most once, only after taking next.lock, and only if the record that it read under build.lock has no result for its request.

**Nobody jams the queue, and my last save is built** (rules 4 and 5)
- A launcher never writes the record. Its only lock is its mark, which is in no runner's way.
- A launcher says that it's waiting only after it has started a runner or seen its build.
- Unless it fails, a runner stays until it has run a build or seen one that can answer its request.
- A launcher checks whether it's inside the running build, and starts no runner if it finds that it is.

**I see all that my build printed** (rule 7)
- A runner records a result only after it has waited for the build, and then for the relay.

**My build is told of my files, and none is forgotten** (rule 8)
- A launcher files its notice after it has checked that it isn't inside the running build, and before it says that it's waiting or which build covers it. It tries to write the draft, then notes its arrival, and goes on only once the draft has been renamed.
- A runner gathers the notices only once the last build is over, and after it has noted its own build's start. It clears the drafts first, and takes in each notice that it then lists. It removes none until it has tried to save the ledger and has recorded its build.
- Taking in a notice puts all of its names in the ledger, or else makes that command's next build full. Adding names adds no others, drops none unless it makes the build full, and leaves other commands alone.
- When a build's result is applied to the ledger, a name is dropped only if its own command succeeded, or if that command's next build is made full. A success clears nothing from a ledger that's dated later in the same boot.
- Trimming the ledger drops just the commands that have no success from this boot in the record, and so get a full build.
- The list that's made from the ledger has just the command's names, each once and sorted. There are from 1 to 1,000 of them.

**My request starts no build during its delay, and a burst costs one build** (rules 10 and 11)
- A runner neither tries for next.lock nor builds until the clock shows that its request's delay is over. Until then its only locks are its mark and a seat, which are in no runner's way.
- A build that begins once the delay is over covers every request for its command that arrived during the delay.

**A run in a copy leaves the original alone** (rule 12)
- A runner names its folder in the run that it records. The record that a process goes by has no run that names another folder.

**Nobody is locked out by another's umask** (rule 13)
- onebuild changes its umask only to make a file, and then puts the caller's back.

**Only tested:**
- That a wrong command line exits with 2, and a command that can't be run with 126 or 127.
- That a delay gets from the command line to the runner unchanged, that the build begins promptly once it's over, that another's build cuts it short, and that a burst then costs just one build.
- That the names get from the command line to the build's file unchanged. That includes finding the right drafts and notices, and that a runner applies the right result to the ledger, trims it and changes it in no other way.
- That a file of names that's damaged or removed makes a full build, that a build isn't full without cause, and that the folder stays small.
- That different commands and folders get different hashes. A hash has 61 bits, so a collision by chance is very unlikely. That includes a new folder with a removed one's inode (rule 9).
- That a request and its command reach the runner and the gate unchanged, and that each lock and mark is taken on the right file and kept for long enough.
- That a build gets its tag, that a killed or lost build's workers are gone before the next build begins, and that nothing else is killed.
- That a launcher can tell whether it's inside a build.
- That the default folder is the same for all of a user's callers in one working folder, and is private (rules 2 and 5). The tests run as one user, and overlays are only simulated.
- That a copied folder of locks is told from its original and a renamed one isn't, and that a copy of hard links gets locks of its own.
- That each file in a shared folder gets the right mode. No second user was tried.
- That a crowd leaves the machine to the builds, and that its time grows in step with its size.
- That all of a build's output reaches its log and its callers.
- The check that a lock file is in place, the record's format, the messages and `status`.
- All that rests on Linux, such as the locks, the clock, what a child inherits and telling whether a process is alive.

**Checked at run time:** the record's checksum, and that only its last run is unfinished. A record that fails counts as damaged and is replaced, so a build that has outlived its runner is then forgotten, and the next can overlap it. A notice or a ledger with a wrong checksum counts as damaged too, as does a ledger that has missed a build. The owner and the mode of /tmp/onebuild-UID are checked on every call that uses it. The limits in package.stet keep onebuild from writing anywhere but its default folders and the one that `--dir` names.

The tests run the launchers and runners on a simulated machine with kills, disk faults and power cuts, and compare each build's list, and when delayed builds begin, with plain models. The scripts in test/ use real processes, and include the stress demonstration and a queue of 100 different commands with half of their callers suspended. slow/crowd_time.sh times 2,000 different commands, and is run by hand.
