# Reviews

## 2027-01-06, of commit 2471621

### Bug: with `--dir`, a new project inherits a removed one's success, and its first build isn't full

With README.md's build.sh in the current folder, on ext4:

    make_site() {
      mkdir $1 $1/pages $1/site; cp build.sh $1
      for p in a b c; do echo $p > $1/pages/$p.md; done
    }
    make_site blog; (cd blog; onebuild --dir ../locks run ./build.sh)
    rm -rf blog
    make_site shop; (cd shop; onebuild --dir ../locks run --changed pages/a.md ./build.sh; ls site)

**The right answer** is a full build, and so a.html, b.html and c.html. Nothing has ever been built in shop. README.md says that a build is full if the record has no success of its command. NOTES.md says that each command, with its working folder, has its own owed names, and that "a working folder that's removed and made again is another one".

**The program** gave the build a list of one name, and exited with 0. site had only a.html, with no warning, and `status` said `succeeded: ./build.sh (1 changed)`. That happened in 6 tries of 6.

It happens at the same path too, as after removing a checkout and cloning it again. If the new folder has no site/, README.md's script then fails with `cannot create site/a.html`, and so does each later save of a page. It takes a file system that gives the new folder the old one's inode number, as ext4 did every time. Without `--dir`, the new folder rightly got a full build.

### Gaps for the owner to decide

None of these is counted as a bug.
- **Overlays.** NOTES.md says that on an overlay, as in a container, a new working folder may inherit a removed one's "list of runs". Since `--changed`, that would be the bug above, even without `--dir`. I had no overlay to try.
- **Sharing a `--dir` between users.** README.md asks only for a folder that all can write. Under umask 022, the first caller made both locks with mode 644 in such a folder, so I expect any other user to get 125. Under umask 002 they were 664. I couldn't try a second user.
- **A helper's log has no limit.** After 17 more builds its file was gone from the folder, but the relay was still adding to it, at 21 MB. So a talkative dev server can fill /tmp with a file that nobody can see.
- **A damaged record lets builds overlap.** I killed a build's launcher and runner, and cut build.lock short. The next build ran during the first and succeeded, with no warning. NOTES.md states this.

I also saw three limits that the owner has settled, each as stated. A build that traps a signal and exits leaves its worker to write over the next build. A request's names are lost if its file is removed after its launcher and runner have died. A caller in a subfolder has other locks.

### Tried, with nothing found
- **Delays:** odd numbers, and killing the launcher or the runner during one (a 1,000 ms delay built at 1,005 ms either way). Bursts of 12, 600 and 1,000 callers each cost one build that had every name, and 2,000 at once all succeeded.
- **Races:** a minute of 1,630 requests for two commands, with mixed delays, failing builds, and random kills and suspensions of launchers and kills of runners. Its 689 builds had no overlap, stale or wrong result, forgotten name or jam.
- **Text and sizes:** names, arguments, variables and folders with dashes, spaces and bytes that aren't UTF-8. 1,000, 1,001 and 50,000 names, 100,000 arguments, and 1 GB of output.
- **The caller's setting:** closed, full and non-blocking streams, ignored and blocked signals, low `ulimit`s, relative entries in PATH, and a removed working folder.
- **Others:** six signals to a build's runner, a killed build's last output, a call back into the first folder by way of a second, and links in place of the files beside the locks.

### What's called proved

In a scratch copy, I made these four slips together, and `stet prove` still passed. README.md now calls each of those jobs only tested.
- A command that isn't found exits with 0.
- A wrong command line exits with 0.
- A build never gets its tag.
- After a success, the runner empties that command's names just after it has gathered them.
