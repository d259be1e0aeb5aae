# onebuild

Saving twelve files at once can make an editor ask for twelve rebuilds, which trample each other's output. onebuild folds such a burst into one build and at most one follow-up. It's a Linux command that you put in front of your build command, and it needs no daemon.

The first request builds at once, and everyone who asks meanwhile shares the follow-up. Each caller sees the output of a build that began after it asked, and exits with that build's result. Before you rely on it, read its [limits](#limits) and [what's proved](#whats-proved-and-whats-tested).

## Build it and try it

Run these in this project's folder:

    stet release
    cp out/main out/onebuild
    PATH=$PWD/out:$PATH

Then ask for twelve builds in an empty folder, and list the builds that ran:

    cd "$(mktemp -d)"
    for save in $(seq 12); do onebuild run sh -c 'sleep 1; echo built' & sleep 0.02; done; wait
    onebuild status

Each of the eleven callers that had to wait prints these lines:

    onebuild: waiting for build 1 to end
    onebuild: build 2 covers this request
    built
    onebuild: build 2 succeeded

`status` shows that there were only two builds, and when they began:

    build 1  2027-01-07T09:30:00.543794Z  succeeded: sh -c sleep 1; echo built
    build 2  2027-01-07T09:30:01.556797Z  succeeded: sh -c sleep 1; echo built

## Everyday use

Wherever your editor or file watcher runs `make`, have it run `onebuild run make`. Both of the build's streams go to standard output, and onebuild's own messages go to standard error.

Requests share a build if they have the same command and working folder, whatever their variables. So put a variable that matters in the command, as in `onebuild run env MODE=prod make`.

Ctrl-C ends only your own wait. To stop a build, kill the process that `onebuild status` names.

| Exit code | Meaning |
|-|-|
| the build's own | The build exited. |
| 128 + N | Signal N killed the build. |
| 126, 127 | The command can't be run, or wasn't found. |
| 125 | onebuild itself failed, as on a full disk, or was called from inside the build. |
| 2 | onebuild's command line is wrong. |

### Tell a build which files changed

    onebuild run --changed pages/about.md ./build.sh

`--changed` comes before the program, and may be repeated. A name is taken as written and never looked up. It's no part of the command, so requests share builds as usual.

A name is *owed* to its command until a build that covers its request succeeds, so the names of a build that doesn't succeed go to the next one too. The variable ONEBUILD_CHANGED gives the build the absolute path of a file that lists each owed name once, on a line of its own, sorted by bytes. In `status`, such a build's line ends with ` (N changed)`.

If the variable is unset, the build is *full*, and has to build everything. That happens when:
- a request that named no files is still owed a build;
- more than 1,000 different names are owed; or
- onebuild can't know what's owed, because its record of recent builds has no success of this command since the machine started, or what it kept is damaged.

A renamed project keeps its success and its names. A copied one, or one that's removed and made again, is new, so its first build is full.

This build.sh renders just the pages that changed, and removes those that were deleted:

    #!/bin/sh
    set -e

    # Put your own renderer in place of cat.
    update() {
      html=site/$(basename "$1" .md).html
      if [ -e "$1" ]; then cat "$1" > "$html"; else rm -f "$html"; fi
    }

    # Anything but a page, such as a template, may affect them all.
    if [ -z "$ONEBUILD_CHANGED" ] || grep -qv '^pages/[^/]*\.md$' "$ONEBUILD_CHANGED"; then
      rm -rf site
      mkdir site
      for page in pages/*.md; do update "$page"; done
    else
      while IFS= read -r page; do update "$page"; done < "$ONEBUILD_CHANGED"
    fi

### Wait for the rest of a burst

    onebuild run --delay 300 --changed pages/about.md ./build.sh

With `--delay MS` before the program, a request starts no build until MS milliseconds after it arrived, so the saves that arrive meanwhile cost one build and not two. MS is a whole number from 0 to 60000, and 0 is the same as none. Choose a little longer than your editor's bursts take, since a lone save waits that long too.

The caller sees `onebuild: waiting 300 ms for more requests`. Later requests don't make the wait longer, and time behind a running build counts towards it. If another request starts a build of the same command sooner, whatever its own delay, the caller shares that build and waits no more.

## Where the locks and logs are

onebuild writes nothing in your project. Each user has a private folder of locks and logs for each working folder, under /tmp/onebuild-UID, and `status` says which on standard error. An older version's .onebuild folder is left alone.

If builds in different working folders mustn't overlap, have all their callers name one folder, as in `onebuild --dir DIR run make`. Give it a folder of its own, since it overwrites or removes build.lock, next.lock, owed.names, build-N.log, build-N.changed, request-… and drafts of the locks there.

A renamed folder of locks is still the same one. A copy is another, even if it's made of hard links or restored from a backup. It has no history, and a run there never kills, waits for or counts as inside the original's builds.

### Share a folder between users

Make the folder before anyone uses it. The first of these is for a group that you're all in, and the second is for everyone:

    mkdir /srv/locks && chgrp web /srv/locks && chmod 2770 /srv/locks
    mkdir -m 777 /srv/locks

Then everyone runs `onebuild --dir /srv/locks run …`. Whatever their umasks, all who can write the folder can read and write onebuild's files there. Nobody else gains access, and a build keeps its caller's umask. If you share a folder that you've already used, run `status` on it once, which opens up your locks. To stop sharing one, make a new one.

## Limits

### Builds
- All callers have to be on one machine, and in the same container if there is one.
- Different commands take turns in no set order.
- There's no time limit, so a build that hangs holds up later requests.
- A build inherits only three streams: an empty input, and its two outputs. So `<(…)` and make's jobserver don't reach it.
- A build can't ask for another build of its own folder. That `run` prints `onebuild: called from inside build N`, exits with 125 and queues nothing. A build may call `status`, or `run` for another folder, and its background helpers may call `run` once it has ended.
- A build hangs the queue if it waits for a call that isn't known to be inside it, such as one from an earlier build's daemon or from an orphan with no tag (see below). So do builds of two folders that call each other, if each was begun by a caller of its own. Kill the build to go on.
- A helper's log grows for as long as it prints, even once its file has been removed from the folder.

### Changed files
- A name can't be empty or have a newline.
- onebuild tells a new project from a removed one by its folder's time of creation. It can't on an overlay, as in a container, on a file system that keeps no such time (`stat -c %W .` prints 0), or if you may not read the folder. There a new project may inherit a removed one's success, so **run its first build with no `--changed`**, until that has succeeded.
- Do the same if you empty a project's folder and fill it again, since that's still the same folder.

### The folder of locks
- If the folder is removed during a build, the next build can overlap that one. So keep it out of what anything cleans, and out of what your editor watches. A project that's removed and made again gets another default folder, so its builds can overlap the old one's too.
- Cleaning /tmp by age may remove a lock, even of a busy project. Use `--dir` if yours is cleaned that way.
- A damaged record is replaced, so a build that had outlived its runner is then forgotten, and the next can overlap it.
- A copy of hard links, as by `cp -al`, isn't recognized if it's made before the folder's first build has begun. Where times of creation can't be had (see above), a folder that's restored from a backup may pass for the removed one.
- Share a folder only with people you trust. They can read your builds' output and change the record, and a build that you share runs as either of you.
- These folders can't be shared: a sticky one such as /tmp, a group's without setgid or whose owner isn't in the group, one with an older onebuild's files, and one that's shared by an ACL, since onebuild goes by the mode alone.

### What a lost build leaves
A build is *lost* if its *runner*, the background process that watches it, is killed. Before the next build, onebuild kills what the lost one left, which it finds by a *tag* that every process inherits. The tag is in the soft limits on file size and data size (`ulimit -f` and `ulimit -d`), which are over 2^61 bytes and so are never reached. A *nested* build, which another build or its helper asked for, carries that build's tag too, and has a third such limit, on address space (`ulimit -v`).

A limit that you set is left as it is, and any one can be set, by the caller or anywhere in the build, with nothing lost. Changing sessions, clearing variables or closing streams doesn't shed a tag, and a process without one is still found if its parent is. These can't be found:
- An orphan that has had both the file and the data limit set, even to `unlimited`, as `su` and `sudo` can do. One that the caller had set counts too, and if the caller has set both, the build may have no tag, so that nothing of it is found.
- An orphan of a nested build, if any two of its three limits are set. It may be hidden from either build's folder, or from both.
- An orphan of a build that's nested two or more folders deep in the lost one.
- A request that a lost build's helper makes in that build's own folder, and the build that it starts. Those are spared on purpose, even by a folder that the lost build was nested in.
- What a service such as systemd, Docker, an earlier build's daemon or a running tmux started at the build's request. That goes for a build of another folder that the lost one shared, but somebody else's request started.
- A process that /proc hides from the next caller's user. One that this user can see but may not kill is given up on after 5 seconds.
- Anything at all, if the record has been damaged or removed since the build began.

## What's proved and what's tested

No rule is proved from end to end. The proofs cover the steps that each of onebuild's processes takes, whatever the others and the system do. That those steps add up to the rules when processes race and die is only tested, and so is that anyone's wait ever ends. The numbers are those of the rules in NOTES.md.

- **You never get a stale result** (rule 1). It's proved that your result is that of a recorded build that began after you asked, and that has the same hash of its command and folder. Once its command line is accepted, `run` exits with 0 only if that build did. That different commands get different hashes is only tested, as are the exit codes 2, 126 and 127.
- **Two builds never run at once** (rule 2). It's proved that a build starts only after a lock has been won and the last recorded build has ended, and that no error is taken for either. It's only tested that each lock is on the right file and is kept for long enough, and that a user's callers in one working folder get the same private folder.
- **A burst shares one follow-up** (rule 3). It's proved that no build is started for a request whose result is in the record. The number of builds that a burst costs is only tested.
- **Nobody jams the queue, and your last save is built** (rules 4 and 5). It's proved that the process you start holds no lock that anyone waits for, that it has handed your request on before it says that it's waiting, and that a call that's found to be inside the build is never queued. Finding that out is only tested.
- **What a lost build left is gone before the next** (rule 6). It's proved that the search comes after that build's end and before the next one's start, and signals only the processes that it picked. That it picks all of that build's and no others is only tested, as is stopping a killed build's workers.
- **You see all that your build printed** (rule 7). It's proved that a result is recorded only after waiting for the build and for the copying of its output. That all of it arrives is only tested.
- **No changed file is forgotten** (rules 8 and 9). It's proved that adding names or applying a build's result drops a name only if its own command succeeded or the next build is made full, and that a list has just the names that are owed. It's only tested that names get from the command line to the build unchanged, that the right result is applied, and that a build is full after damage or in a new project but never without cause.
- **A delay is kept** (rules 10 and 11). It's proved that a request starts no build during its delay, and that a build of its command that begins afterward covers all who asked for that during it. It's only tested that the delay is the one you gave, that the build then begins promptly, and that another's build cuts it short.
- **A copy leaves the original alone** (rule 12). It's proved that a record that names another folder is never gone by. Telling a copy from its original is only tested.
- **Nobody is locked out by a umask** (rule 13). It's proved only that your umask is put back after a file is made. The files' modes are only tested.

The passing of a request between processes, the messages, `status`, the files' formats, the folder's size, a crowd's speed and all that rests on Linux, such as the locks and the clock, are only tested. The tests run as one user, and overlays are only simulated. A hash has 61 bits, so a collision by chance is very unlikely.

Some things are checked each time they're used: the checksums of the record and the files of names, that only the record's last run is unfinished, that the owed names have missed no build, and the owner and mode of /tmp/onebuild-UID. The limits in package.stet keep onebuild from writing anywhere but its default folders and the one that `--dir` names.

## How it works

The process that you start is a *launcher*. It files its names in a *notice*, hands its request to a runner, and watches the record until a build that began later has ended. A runner exits once its request has a build, so none is left when the builds are over. Two locked files decide which build covers a request:

- **next.lock** picks the one runner of each command that builds next, once its delay is over. The others stand by until they see its build in the record. Each waiting request also has a *mark* there, which keeps its result in the record.
- **build.lock** is held for the length of a build, and contains the record: the last 16 runs, and any older one whose result is owed to a marked request.

The runner that holds both moves the notices into the *ledger* of owed names, and starts the build's process, which stops at a *gate*. It records that process, lets go of next.lock, opens the gate, and at the end records the result. A *relay* process, which `ps` shows as `output relay`, copies the build's output to a log that callers read at their own pace. It stays for as long as the build or a helper can print.

| If | Then |
|-|-|
| a launcher is killed or suspended | Its runner carries on, so its save is still built and others get their result. |
| a waiting runner is killed | The kernel frees its lock, and its launcher starts another. |
| the runner of a build is killed | The build goes on. The next runner waits for it, and kills all that it left, helpers included. Its callers share another build. |
| a relay is killed | The runner starts another. |
| a build leaves a helper | The helper has no lock and no caller's pipe, and is left alone. What it prints goes to that build's log. |
| a build is killed | Its runner kills all that it started and waits until that's gone, and its callers get 128 + N. |

Waiters look at the locks every few milliseconds, and less often in a crowd. On four cores, 1,000 different commands of 10 ms take about 20 seconds, and 2,000 about 45.

### Finding your way in the code

Each file in src/ begins by saying what it's for. Start with launcher.stet and runner.stet, whose claims give the order of the steps above. record.stet and ledger.stet have the rules for results and names, and layout.stet lists the folder's files. `stet prove --list-claims` prints all that's proved, step by step.

`stet test --scripts` runs the tests. Those in src/scenes/ run launchers and runners on a simulated machine with kills, disk faults and power cuts, and compare lists and delays with plain models. The scripts in test/ use real processes. slow/crowd_time.sh times 2,000 different commands, and is run by hand.

### The stress demonstration

    stress onebuild --rounds 15 --burst 12

`stet release` builds this too. It fires bursts at a pretend site whose builds often fail and leave helpers. It kills launchers at random, and in every third round their runners too. It judges by what the builds and callers saw, and exits with 1 at an overlap, a stale or wrong result, an extra build, a lost save, a missed file or a jam.
