# Notes

## Open questions
SPEC.md leaves these open. Each says what the service does until the owner decides otherwise.

- **What is the uniformity check?** The coordinator makes it outside the service, and records only
  that the lot passed or failed. A round can't close until both of its lots have a verdict.
- **What if a lot is found to be uneven after its round has closed?** Closing is final, so the round
  stands. Otherwise a coordinator could drop a lot after seeing whom it hurts.
- **What is scored?** Only the number of normal seedlings, which is what a germination certificate
  gives. The other two counts are published beside it.
- **How many pairs does a round have?** One: a portion of lot A and a portion of lot B.
- **Does a missing report count?** Yes, as a poor round, unless the coordinator excuses it.
  Otherwise a laboratory could dodge probation by keeping quiet.
- **What are "repeated poor rounds"?** Two in any three graded rounds. Probation ends after two
  graded rounds in a row that aren't poor.
- **Is a report sealed from the coordinator too?** Yes, until closing.

## Rules that must always hold
1. Nobody but my laboratory can see or change my counts before the round closes.
2. The counts in every tray add up to the seeds sown.
3. A lot that failed the uniformity check never counts against me.
4. Other laboratories see me only under a code, and it's a new one every round.
5. A few wild results can't drag the consensus away from what most of us found.
6. One poor round never puts me on probation, and repeated poor rounds always do.
7. A report that was accepted isn't lost, and a closed round never changes.
