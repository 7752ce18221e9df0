# Notes

## Open questions about the spec
None.

## Rules that must always hold
1. Two copies are never active at once, even if a wrapper is killed.
2. Term numbers only rise, and none is given out twice, even after a power cut. Nobody is promoted
   with a term that the log shows was already given out.
3. A standby that's further behind than the allowed gap is never promoted unless I force it.
4. When there's no leader and a copy is fit to lead, the most caught-up one takes over, whatever other
   names the copies' folders have.
5. A returning favorite doesn't unseat a healthy leader until it has stayed up through its probation,
   and has kept responding and passed every check in that time. Nor does one that has used its try.
6. A copy that keeps crashing has to stay up longer each time before it may lead.
7. Every promotion is in the log, with why each other copy was passed over.
8. A suspect copy never takes the seat from a healthy leader unless I ask. Once a leader has stepped
   down, rule 4 decides, even for a suspect copy.
9. The mark only falls when I use `--force`, and never below a position that's still reported.
10. Unless I force it, a copy with a check is only promoted if its present worker's latest finished
    check passed.
11. A leader is only stopped for its checks while it's unhealthy and another copy is fit to lead.
    If it's been kept in that spell because no other copy was fit, a check that started while one was
    fit has to have failed too.
12. An unhealthy leader's worker is dead before its successor's promotion command starts.
13. Forgetting a copy never stops or restarts another copy's worker.
14. A `forget` that's refused removes nothing and logs nothing.
15. A failover never waits for anyone to read a wrapper's own messages.
16. A stop kills none of a worker's processes before `--stop-timeout` is over, unless the wrapper is killed
    too. That holds from the moment that a wrapper is signaled, whatever then ends the first of them.

## Other rules that a user would notice
- The gap is measured from the mark even if the copy that reported it has died. If every survivor is
  too far behind, nobody leads until one catches up or the operator forces a promotion.
- A favorite is any copy with a better rank than the leader's. One that was asked to step down may take
  the seat back after its probation.
- Without `--check`, only a copy's wrapper has to show that it's alive. Its frozen worker keeps the
  seat, and can win it if its promotion command succeeds.
- A check has finished when its wrapper sees it end. One that's found to have exited with 0 only after
  its time was up, as when the wrapper was frozen, doesn't count, since it may or may not have been late.
- A check doesn't get the copy's locks. One that won't die of its kill is left after a quarter of a
  second, or after a second if that's for a stop.
- A failure is in the grace if it ends before the grace does.
- A promotion doesn't clear a worker's failures, or cut short the pause between its checks. That pause
  follows a check that didn't count, too.
- An unhealthy leader that finds a request from the operator steps down on request, which isn't a crash.
- A leader looks at the other copies four times a second. A check started while another copy was fit if
  the looks just before and after its start both found one. No favorite unseats a leader that's waiting
  for that check, but the operator can.
- If a line about a leader's health can't be logged, it's tried again while it's still true and that
  leader stays. A spell that's over before the leader can look at the other copies isn't logged.
- Ties in position, suspicion and rank go to the name that sorts first.
- A name is up to 255 letters, digits, dashes or underscores. A copy that has ever run stays in the
  status report and the log's reasons until it's forgotten.
- For `forget`, a copy is running while its wrapper or anything with its locks lives, even frozen or
  between workers. If its folder was deleted by hand, that can only be seen of the last leader. A wrapper
  that has waited out a survivor of its last run has no lock for up to a quarter of a second. If it's
  forgotten just then, it carries on as a new copy.
- A name whose worker never started isn't in the group, so `forget` refuses it and leaves its folder.
- Forgetting a copy doesn't lower the mark, which takes in its last report if it vanished. A request
  that it step down is forgotten with it.
- `forget` waits for a new term's election to be logged. After ten seconds it gives up, and exits with 1.
- `forget` logs first, so nothing is forgotten if the log can't be written. If it fails or is killed after
  that, its line stays, and it can be run again while the copy still has a row. It may leave the copy's
  files in `copies/.forgotten-*`, which nothing reads, to be deleted by hand.
- A crash is an exit other than 0 or a death by a signal, outside a stop. So is a promotion command that
  fails or times out, a stop for failed checks, or a wrapper that's killed or fails. A power cut counts
  as one for each copy.
- A crashed worker is started again after a second, and replays while it backs off. A copy that's
  backing off isn't promoted even if it's the only one.
- A copy's crashes are forgotten once it has stayed up for the probation plus twice the maximum backoff.
- Probation starts again when the favorite's worker restarts, with each new term, and when its wrapper
  responds after being silent for over five seconds, whatever the cause and whether or not anyone saw.
  Backoff goes on through a silence. The favorite also has to be fit to lead, and to have reached where
  the mark was at most one settling time ago. An ordinary election follows, which it loses if it hasn't
  finished catching up.
- A promotion command that can't be started makes its copy suspect. A promotion that fails earlier, on
  the log, the state or `leader.lock`, doesn't, and nor does one that's cut short by the worker's end.
- A favorite's try is used as the leader begins to stop for it, whoever wins next. A leader that can't
  record that stays. A promotion only gives the try back if its worker is still running when the wrapper
  sees the command succeed. Restoring state.json neither uses a try nor gives one back.
- No favorite unseats the leader while a suspect copy that's up is ahead of that favorite, since the
  suspect one would win. That holds even if it's failing its check, which may pass by the election.
- `step-down` counts as asking: a suspect successor comes before the leader that stepped down.
- No favorite unseats a leader that the operator named with `promote`.
- `step-down` and `promote` return once the request is saved. Each is refused unless there's a fit
  successor at that moment, and replaces any earlier request. If the successor isn't fit by the
  election, that's an ordinary one, and the old leader may win it if nobody else can.
- A request to promote a copy lapses if that copy's worker ends first. Even `--force` needs the copy
  to be running and to have reported.
- A forced promotion that succeeds lowers the mark to the furthest position that's still reported, so
  first rewind or stop the copies that have the abandoned work.
- A position is still reported if its copy is running, even frozen or stopping, and its files can be
  read. Forcing the leader is refused if its own position is unknown.
- Forcing the leader logs a lowered mark before it's saved. So it doesn't fall if the log can't be written,
  and if the save then fails, the command exits with 1 and leaves its line in the log. A forced promotion
  lowers the mark with no such line.
- If the leader's position file or card can't be read, every command and election fails until it can,
  since the mark depends on it. A standby whose files can't be read is just passed over.
- A report that's blank or isn't a position leaves the last good one standing.
- The wrapper that has the seat saves the mark four times a second, so a power cut can lose that much
  of its rise. It can lose more while that wrapper is frozen or dead, or is stopping for a lost lock.
- A term is used up even if its promotion fails, and one that fails before it's logged leaves a gap
  in the log's terms.
- A wrapper that's silent for five seconds is passed over. A frozen leader keeps its seat, since its
  worker may still be active, and a process that's frozen while it has the folder locked holds up
  everyone's changes. Resume it or kill it.
- A wrapper that was itself held up for 3.5 seconds, as by a hung disk, gives the others a second to
  be heard from before it takes the seat.
- Killing a wrapper kills its worker and all that it started. Any of those that survive keep the
  locks, and so keep the seat, unless they've closed those descriptors.
- A wrapper that finds both a signal and its worker's end, as when it's resumed after a freeze, can't tell
  which came first, and takes it as a stop. A signal doesn't change the cause of a stop that has already
  begun, so one for failed checks is still a crash.
- A stop lasts until the worker is dead, however long after the kill that is. No worker is started
  again while a survivor of its last run has the copy's locks. A leader's survivor also keeps the seat,
  and a signal meanwhile has that wrapper exit with 1.
- A running worker isn't stopped for a full or failing disk, but nobody is promoted until the term
  and the log can be saved. A wrapper exits with 1 if it can't start its worker, can't record that
  worker's start or end, or finds that a lock file was removed.
- Terms are kept in state.json. If that's damaged or lost there are no elections, and `init` won't
  start afresh in a folder that has `log` or `copies`.
- The log's last term is that of its last whole line that starts with a time and a term. A torn line
  doesn't count, since no promotion command ran for it, and nor does a higher term further up.
- Each wrapper puts its own copy back in a state.json that's restored from the present term, so a frozen
  one only does once it's resumed, and one that's between workers as the next starts. An election waits
  for any copy that's up and isn't back yet. If that state has a copy in the seat that has since left it,
  the log says that it `vanished`. That's only a crash if it's no longer running.
- If a copy's name comes to lead to another copy's folder, or a snapshot of it, that copy has vanished, as if
  its folder had been deleted. That's only seen if the other's wrapper is from a build whose cards have a name.
- While state.json is behind the log, `init` and `run` still work, and `forget` doesn't. A leader stays,
  even an unhealthy one, whatever request or favorite that state shows, and its wrapper says once what's
  wrong. An unhealthy standby is still started again.
- A log that the program isn't allowed to read fails every promotion, but no command except `forget`. Any
  other failure to read it also fails `status`, `step-down` and `promote`, and holds up the leader's saves.
- All of a group's copies run as one user, on a local disk.
