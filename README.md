# onebuild

Folds a burst of rebuild requests into one run and at most one follow-up, using two file locks and no daemon. It's for Linux.

Put `onebuild run` in front of your build command. The first request builds at once, and everyone who arrives meanwhile shares a single follow-up. Each caller sees the output of the build that covers it, and exits with that build's result.

## Build it and try it

    stet release
    cp out/main out/onebuild
    PATH=$PWD/out:$PATH

Ask for twelve builds, get two, and then list them:

    cd "$(mktemp -d)"
    for save in $(seq 12); do onebuild run sh -c 'sleep 1; echo built' & sleep 0.02; done; wait
    onebuild status

A caller that had to wait sees this. The build's own output, both streams of it, goes to standard output, and the rest to standard error.

    onebuild: waiting for build 1 to end
    onebuild: build 2 covers this request
    built
    onebuild: build 2 succeeded

onebuild writes nothing in your project. Each user has a private folder of locks and logs for each working folder, under /tmp/onebuild-UID, and `status` says which on standard error. An old .onebuild is left alone.

Users who share a project have to name a folder that they can all write, with `--dir DIR` before the command. So do callers in different working folders whose builds mustn't overlap. All callers have to use the same folder. Give it one of its own, since it overwrites build.lock, next.lock and build-N.log there. Keep it out of what your editor watches and what anything cleans: if it's removed during a build, the next one can overlap that build.

Requests share a build if they have the same command and working folder, whatever their variables. So put a variable that matters in the command, as in `onebuild run env MODE=prod make`.

A build can't ask for another build of its own folder, since each would wait for the other. That `run` prints `onebuild: called from inside build N`, exits with 125 and queues nothing. A build may call `status`, or `run` for another folder, and its helpers may call `run` once it has ended.

| Exit code | Meaning |
|-|-|
| the build's own | The build exited |
| 128 + N | Signal N killed the build |
| 126, 127 | The command can't be run, or wasn't found |
| 125 | onebuild itself failed, as on a full disk, or was called from inside the build |
| 2 | onebuild's command line is wrong |

## The stress demonstration

    stress onebuild --rounds 15 --burst 12

It fires bursts at a pretend site whose builds often fail and leave helpers. It kills launchers at random, and in every third round their runners too. It judges by what the builds and callers saw, and exits with 1 at an overlap, a stale or wrong result, an extra build, a lost save or a jam.

## How it works

A *launcher* notes when it arrived, hands its request to a background *runner*, and watches the record until a build that began later has ended. It holds no lock that anyone waits for. A runner exits once its request has a build, so none is left when the builds are over.

- **next.lock** picks the one runner that builds next. The others stand by until they see its build in the record. Each waiting request also has a *mark* there, a shared lock on a byte that stands for its command and arrival.
- **build.lock** is held for the length of a build, and contains the record: the last 16 runs, and any older one whose result is owed to a marked request.

The runner that holds next.lock waits for build.lock, and starts the build's process, which stops at a gate. The runner records that process and the time, lets go of next.lock, opens the gate, and at the end records the result.

Both of the build's streams are one pipe, and a *relay* process copies that to the log, which callers read at their own pace. The result is recorded only once the relay has caught up. The relay holds no lock and no caller's stream, and stays for as long as the build or a helper has the pipe open. `ps` shows it as `output relay`.

| If | Then |
|-|-|
| a launcher is killed or suspended | Its runner carries on, so its save is still built and others get their result |
| a waiting runner is killed | The kernel frees its lock, and its launcher starts another |
| the runner of a build is killed | The build goes on, and the next runner waits for the recorded process. It then kills all that the build left, helpers included, and waits until that's gone. The result is lost, so the build's callers share another |
| a relay is killed | The runner starts another |
| a build leaves a helper | The helper has neither lock, nor any caller's pipe, and is left alone. What it prints goes to that build's log |
| a build is killed | Its runner kills all that it started and waits until that's gone, and its callers get 128 + N |

What a lost build left is found by its *tag*, which every process inherits: soft limits on file size and data size that are over 2^61 bytes, and so never reached. `ulimit -f` and `ulimit -d` show them. Changing sessions, clearing variables or closing streams doesn't shed a tag, and a process without one is still found if its parent is. These can't be found:
- An orphan that has had both limits set anew, as `ulimit -f N; ulimit -d N`, `su` and `sudo` can do. If the caller has already set both, the build has no tag, and nothing of it is found.
- An orphan of a build that's nested two or more folders deep in the lost one.
- What a service such as systemd, Docker or a running tmux started at the build's request.
- A process that /proc hides from the next caller's user.

## What's proved and what's tested

The proofs are about the steps that one process takes, whatever the others and the system do.

**Results** (rules 1 and 4 in NOTES.md)
- A launcher's result is that of a recorded build, with the same hash of its command and folder, whose recorded start is after the launcher's arrival. Of those in the record, it's the first that has a result.
- A runner records the ending that the system reported for its own build, and `run` exits with the code for the ending that its launcher found. Only a build that exited with 0 maps to 0, and onebuild's own failures never do.
- A launcher and a runner each mark their request before they look for its build. A runner drops a run only if it isn't among the last 16, and it found no mark for any request of this boot that's owed its result. If it finds no marks, it drops all but those 16.
- A look asks about the build lock before it reads the record, and one bad read is never taken for damage.

**No overlap** (rule 2)
- A runner opens the gate only after it has taken build.lock, seen any unfinished build in the record end, then checked that the lock files are in place, and recorded the new build. The gate runs the command only after it has heard from its runner.
- An error is never taken for having a lock, for a saved record, or for a build's process being gone.

**What a lost build left** (rule 8)
- A runner opens the gate only after it has searched for the leftovers of an unfinished build from this boot. It searches only once that build's own process has ended, and never for a build from an earlier boot.
- The search signals only the processes that it picked, each by its ID and start time. Picking them rightly is only tested.
- The gate runs the command only after the step that tags it. That step sets or lifts no limit below 2^61 bytes, and two builds of one boot never have the same tag.

**One follow-up** (rule 3)
- A runner builds at most once, only after taking next.lock, and only if the record that it read under build.lock has no result for its request.

**No jam and no lost save** (rules 5, 6 and 9)
- A launcher never writes the record. Its only lock is its mark, which is shared and lies beyond the bytes that runners take in next.lock.
- A launcher says that it's waiting only after it has started a runner or seen its build.
- Unless it fails, a runner doesn't leave before it has run a build or seen one that can answer its request.
- A launcher starts no runner if the record has an unfinished build from this boot, unless it found that it isn't below that build or that the build has ended. Finding its ancestors is only tested.

**Output** (rule 10)
- A runner records a result only after it has waited for the build, and then for the relay. That the relay has then copied everything is only tested.

**Only tested:**
- That these steps add up to the rules when processes race and die, and that anyone's wait ever ends.
- That different commands and folders get different hashes. A hash has 61 bits, so a collision is possible, though very unlikely.
- That a request and its command reach the runner and the gate unchanged, and that each lock and mark is taken on the right file and kept for long enough.
- That a killed or lost build's workers are gone before the next build begins, and that nothing else is killed.
- That the default folder is the same for all of a user's callers in one working folder, and is private (rule 7). The tests run as one user, and overlays are only simulated.
- The check that a lock file is in place, the record's format, the output and `status`.
- All that rests on Linux, such as the locks, the clock, what a child inherits and telling whether a process is alive.

**Checked at run time:** the record's checksum, and that only its last run is unfinished. A record that fails counts as damaged. The owner and the mode of /tmp/onebuild-UID are checked on every call that uses it. The limits in package.stet keep onebuild from writing anywhere but its default folders and the one that `--dir` names.

The tests run the launchers and runners on a simulated machine with kills, disk faults and power cuts. The scripts in test/ use real processes, and include the stress demonstration and a queue of 100 different commands with half of their callers suspended.
