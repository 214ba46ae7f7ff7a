# Notes

## Open questions about the spec
- **Are administrators outside an embargo?** Taken as yes. They can't see an embargoed track, and
  can't add anyone to a project.
- **Is the deployment itself secret, or only its detections?** Taken as both. So when an embargoed
  deployment overlaps another project's, the detections that both cover are held, and that project
  is neither shown them nor told why. If both are embargoed, nobody is told until one embargo ends.
- **Who may see a track that isn't embargoed?** Taken as anyone who is signed in.
- **What about a log that partly repeats another,** as a second download without a reset does? Two
  sets of comparisons would give one ping two times, so it's refused. The owner either removes the
  earlier log, or sends only what came after it.
- **What about a ping from before the first comparison or after the last?** The drift is only known
  in between, so the log is refused.

## Rules that must always hold
1. Nobody outside my project sees my embargoed track before the day I chose, not even in a total.
2. A detection goes to the one deployment that covers its corrected time. If none does or several
   do, it's held, and goes to nobody's track.
3. A detection's time is corrected for steady drift between the log's two clock comparisons.
4. Uploading the same log twice adds nothing.
5. A log that was accepted is kept whole, whatever crashes, until its owner removes it.
6. No stranger can change my receiver's logs, my project's members or my project's deployments.
