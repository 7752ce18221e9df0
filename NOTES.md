# Notes

## Open questions about the spec
None.

## Rules that must always hold
1. Two copies are never active at once, even if a wrapper is killed. A leader's worker, even an unhealthy
   one, is dead before its successor's promotion command starts.
2. Term numbers only rise, and none is given out twice, even after a power cut. Nobody is promoted
   with a term that the log shows was already given out.
3. A standby that's further behind than the allowed gap is never promoted unless I force it.
4. When there's no leader and a copy is fit to lead, the most caught-up one takes over, even if it's
   suspect, and whatever other names the copies' folders have.
5. Unless I ask, a healthy leader is only unseated by a favorite that has stayed up, kept responding and
   passed every check through its probation, and that isn't suspect and hasn't used its try.
6. A copy that keeps crashing has to stay up longer each time before it may lead.
7. Every promotion is in the log, with why each other copy was passed over.
8. The mark only falls when I use `--force`, and never below a position that's still reported.
9. Unless I force it, a copy with a check is only promoted if its present worker's latest finished
   check passed.
10. A leader is only stopped for its checks while it's unhealthy and another copy is fit to lead.
    If it's been kept in that spell because no other copy was fit, a check that started while one was
    fit has to have failed too.
11. Forgetting a copy never stops or restarts another copy's worker. A `forget` that's refused removes
    nothing and logs nothing.
12. A failover never waits for anyone to read a wrapper's own messages.
13. A stop kills none of a worker's processes before `--stop-timeout` is over, unless the wrapper is killed
    too. That holds from the moment that a wrapper is signaled, whatever then ends the first of them.

## Other rules that a user would notice
Neither SPEC.md nor README.md gives these.

### Copies and crashes
- A name is up to 255 letters, digits, dashes or underscores. A copy that has ever run stays in the
  status report and the log's reasons until it's forgotten.
- A crash is an exit other than 0 or a death by a signal, outside a stop. So is a promotion command that
  fails or times out, or a wrapper that's killed or fails. A power cut counts as one for each copy.
- A crashed worker is started again after a second, and replays while it backs off. A copy's crashes are
  forgotten once it has stayed up for the probation plus twice the maximum backoff.
- A wrapper that finds both a signal and its worker's end, as when it's resumed after a freeze, takes it
  as a stop. A stop that has already begun keeps its cause, so one for failed checks is still a crash.
- A stop lasts until the worker is dead, however long after the kill that is. No worker is started
  again while a survivor of its last run has the copy's locks. A signal while a leader's survivor
  keeps the seat has that wrapper exit with 1.
- A wrapper also exits with 1 if it can't start its worker, can't record that worker's start or end, or
  finds that a lock file was removed.
- If a copy's name comes to lead to another copy's folder, or a snapshot of it, that copy has vanished, as if
  its folder had been deleted. That's only seen if the other's wrapper is from a build whose cards have a name.

### Elections and favorites
- Ties in position, suspicion and rank go to the name that sorts first. A copy that's backing off isn't
  promoted even if it's the only one.
- A wrapper that was itself held up for 3.5 seconds, as by a hung disk, gives the others a second to
  be heard from before it takes the seat.
- Probation starts again when the favorite's worker restarts, with each new term, and when its wrapper
  responds after being silent for over five seconds, whatever the cause and whether or not anyone saw.
- A favorite has to be fit to lead, and to have reached where the mark was at most one settling time ago.
  An ordinary election follows, which it loses if it hasn't finished catching up.
- No favorite unseats a leader that the operator named with `promote`, or one that's waiting for its one
  more check. Nor does it while a suspect copy that's up is ahead of it, even one that's failing its check.
- A favorite's try is used as the leader begins to stop for it, whoever wins next. A leader that can't
  record that stays. A promotion only gives the try back if its worker is still running when the wrapper
  sees the command succeed. Tries aren't kept in state.json, so a restore doesn't affect them.
- A promotion command that can't be started makes its copy suspect. A promotion that fails earlier, on
  the log, the state or `leader.lock`, doesn't, and nor does one that's cut short by the worker's end.

### The operator's requests
- `step-down` and `promote` return once the request is saved. Each is refused unless there's a fit
  successor at that moment, and replaces any earlier request. If the successor isn't fit by the
  election, that's an ordinary one, and the old leader may win it if nobody else can.
- After `step-down`, even a suspect successor comes before the old leader, which may take the seat back
  as a favorite after its probation.
- An unhealthy leader that finds a request steps down at once, which isn't a crash.
- A request to promote a copy lapses if that copy's worker ends first. Even `--force` needs the copy
  to be running and to have reported, and that goes for forcing the leader too.

### Positions and the mark
- A report that's blank or isn't a position leaves the last good one standing.
- If the leader's position file or card can't be read, every command and election fails until it can,
  since the mark depends on it. A standby whose files can't be read is just passed over.
- The wrapper that has the seat saves the mark four times a second, so a power cut can lose that much
  of its rise. It can lose more while that wrapper is frozen or dead, or is stopping for a lost lock.
- A forced promotion that succeeds lowers the mark to the furthest position that's still reported, so
  first rewind or stop the copies that have the abandoned work. A position is still reported if its copy
  is running, even frozen or stopping, and its files can be read.
- A lowered mark is only logged when the leader is forced, and not after a forced promotion. That line comes
  before the save. So the mark doesn't fall if the log can't be written, and if the save then fails, the
  command exits with 1 and leaves its line in the log.

### Health checks
- A check has finished when its wrapper sees it end, and a failure is in the grace if it ends before the
  grace does. One that's found to have exited with 0 only after its time was up, as when the wrapper was
  frozen, doesn't count.
- The pause between checks also follows one that didn't count. A promotion neither cuts that short nor
  clears a worker's failures.
- A check doesn't get the copy's locks. One that won't die of its kill is left after a quarter of a
  second, or after a second if that's for a stop.
- A leader's one more check comes after the usual pause. It gets only one in a spell of being unhealthy,
  even if it's kept again.
- A leader looks at the other copies four times a second. A check started while another copy was fit if
  the looks just before and after its start both found one.
- If a line about a leader's health can't be logged, it's tried again while it's still true and that
  leader stays. A spell that's over before the leader can look at the other copies isn't logged.

### Forgetting
- For `forget`, a copy is running while its wrapper or anything with its locks lives, even frozen or
  between workers. If its folder was deleted by hand, that can only be seen of the last leader. A wrapper
  that has waited out a survivor of its last run has no lock for up to a quarter of a second. If it's
  forgotten just then, it carries on as a new copy.
- A name whose worker never started isn't in the group, so `forget` refuses it and leaves its folder.
- A request that a copy step down is forgotten with it.
- `forget` waits for a new term's election to be logged. After ten seconds it gives up, and exits with 1.
- `forget` logs first, so nothing is forgotten if the log can't be written. If it fails or is killed after
  that, its line stays, and it can be run again while the copy still has a row. It may leave the copy's
  files in `copies/.forgotten-*`, which nothing reads, to be deleted by hand.

### The state and the log
- A running worker isn't stopped for a full or failing disk, but nobody is promoted until the term
  and the log can be saved. A term is used up even if its promotion fails, and one that fails before it's
  logged leaves a gap in the log's terms.
- If state.json is damaged or lost there are no elections, and `init` won't start afresh in a folder that
  has `log` or `copies`.
- The log's last term is that of its last whole line that starts with a time and a term. A torn line
  doesn't count, and nor does a higher term further up.
- While state.json is behind the log, a leader stays, even an unhealthy one, whatever request or favorite
  that state shows. Its wrapper says once what's wrong.
- After a restore from the present term, a copy that's between workers is back in the state as the next
  starts, and an election waits for any that's up and isn't back yet. If that state has a copy in the seat
  that has since left it, the log says that it `vanished`.
- A log that the program isn't allowed to read fails every promotion, but no command except `forget`. Any
  other failure to read it also fails `status`, `step-down` and `promote`, and holds up the leader's saves.
