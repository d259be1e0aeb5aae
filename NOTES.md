# Notes

## Open questions about the spec
- **May the folder hold more than the two files?** Launchers coordinate only through the two. Each recent build also has a log beside them, so that every caller can see its output. No decision depends on a log.
- **When is a build over?** Nothing tells a helper from a straggler, so a build is over when its command's own process ends. A command has to wait for any work that counts as part of it.
- **Which requests are the same?** Those with the same command and working folder. Others take turns and never share a result. Environment variables aren't compared, so a shared build has those of one of its callers.

## Rules that must always hold
1. I'm never handed the result of a build that began before I asked, or of another command.
2. Two builds never run at once, even if a launcher dies and its build keeps going.
3. However many of us ask during a build, we share one follow-up.
4. I exit with the result of the build that covered my request.
5. A dead waiter or a lingering helper never holds up my request.
6. My last save reaches the site, even if my launcher is killed while it waits.
