# Notes

## Open questions about the spec
- **Behind what?** The spec doesn't say what the allowed gap is measured from. Among the survivors
  alone, the best one is never behind, so it's measured from the *mark*: the furthest position that
  any copy has reported, even one that has since died. If every survivor is too far behind, nobody
  leads until one catches up or the operator forces a promotion.
- **Is the promotion command the service?** It's taken to be a short command that tells a running
  worker to become active, as `pg_ctl promote` does. The spec has no command for the way back, so a
  leader steps down by having its worker stopped and started again as a standby.
- **Who is a favorite?** Any copy with a better rank than the leader's. It has to have caught up
  too, since unseating a healthy leader isn't worth losing work for.

## Rules that must always hold
1. Two copies are never active at once, even if a wrapper is killed.
2. Term numbers only rise, and none is given out twice, even after a power cut.
3. A standby that's further behind than the allowed gap is never promoted unless I force it.
4. When there's no leader and a copy is fit to lead, the most caught-up one takes over.
5. A returning favorite doesn't unseat a healthy leader until it has stayed up through its probation.
6. A copy that keeps crashing has to stay up longer each time before it may lead.
7. Every promotion is in the log, with why each other copy was passed over.
