# Notes

## Open questions
SPEC.md leaves these open. Each says what the service does until the owner decides otherwise.

- **What is the uniformity check?** The coordinator makes it outside the service, and records only
  that the lot passed or failed. A round can't close until both of its lots have a verdict.
- **What if a lot is found to be uneven after its round has closed?** Closing is final, so the round
  stands, and so does a probation that came of it. That's so even if the pass was recorded by mistake.
  The alternative is to strike the lot and work out the standings again, but then a coordinator could
  drop a lot after seeing whom it hurts.
- **Where does bias end and scatter begin?** README.md has the rule. It leans toward `erratic` when
  just one sample misses, and toward a bias when both do: scores of -3.13 and -1.51 are `erratic`,
  while -2.19 and -13.01 are `reads_low`. Two scores of -1.9 are `on_target`, in however many rounds.
  The alternative is to judge the published `bias` and `scatter` each against a limit of its own.
  Grades and patterns are worked out from the saved scores as they're shown, so a change to either rule
  has to leave closed rounds on the old one.
- **What if someone else gets into a laboratory's account?** Once they've reported, the laboratory
  can't be invited again until that round closes, and their counts are scored even if it's excused.
  A laboratory that loses its password after reporting waits too, and needs an excuse for the rest.
  The alternative is a new invitation that discards the sealed reports, which lets a coordinator
  remove any laboratory's.
- **How is a coordinator replaced?** Starting with a new `COORDINATOR_NAME` adds a second one, and the
  first keeps their access. Nobody can be removed or suspended, which would take a new route.
- **What is scored?** Only the number of normal seedlings, which is what a germination certificate
  gives. The other two counts are published beside it.
- **How many pairs does a round have?** One: a portion of lot A and a portion of lot B.
- **Does a missing report count?** Yes, as a poor round, unless the coordinator excuses it.
  Otherwise a laboratory could dodge probation by keeping quiet.
- **What are "repeated poor rounds"?** Two in any three graded rounds. Probation ends after two
  graded rounds in a row that aren't poor.
- **Is a report sealed from the coordinator too?** Yes, until closing.

## Rules that must always hold
1. Nobody but my laboratory can see or change my counts before the round closes.
2. The counts in every tray add up to the seeds sown.
3. A lot that failed the uniformity check never counts against me.
4. Other laboratories see me only under a code, and it's a new one every round.
5. A few wild results can't drag the consensus away from what most of us found.
6. One poor round never puts me on probation, and repeated poor rounds always do.
7. A report that was accepted isn't lost, and a closed round never changes.

## Other rules
- A round has 5 to 1,000 laboratories, and a sample has up to 40 trays of up to 1,000 seeds. Its
  laboratories, lots, deadline and sowing are fixed when it opens.
- A lot is issued in one round only, even if that round is abandoned. Names that differ only in case
  or outer spaces are the same lot.
- A lot that passed can be failed until closing. A failure can't be taken back.
- Until closing, a laboratory isn't told the lots' names or verdicts, or which sample is from which.
- A laboratory can replace a report until the deadline, or until closing if that comes first.
- A round doesn't close by itself. The coordinator can close it early once nobody owes a report, and
  none is owed on a failed lot or by an excused laboratory. So failing both lots abandons a round.
- An excuse covers only what wasn't reported. Whatever was reported is still scored.
- A lot with fewer than five reports gives no scores, but a missing report on it still counts.
- A round in which neither sample counts is `ungraded`, and leaves a standing as it was. If just one
  counts, it gives the grade, and there's no pattern.
- Rounds count toward a standing in the order that they close. Probation is only a status: the
  laboratory still takes part, and its counts still go into the consensus.
- A failed lot's counts are published with the rest, unscored.
- Figures are cut to two decimal places, toward zero, and the limits apply to the figures shown.
- A laboratory's name is its login. It has up to 64 bytes of UTF-8, with no slash or outer spaces.
- An invitation works once, for a week. Registering the same name again replaces an unused one.
- Whoever holds an invitation can act as that laboratory, so the coordinator is trusted to hand it
  over. Inviting a laboratory again is refused while it has a report in an open round.
