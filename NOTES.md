# Notes

## Open questions
None.

## Rules that must always hold
1. Nobody but my laboratory can see or change my counts before the round closes.
2. The counts in every tray add up to the seeds sown.
3. A lot that failed the uniformity check never counts against me, whenever the failure was recorded.
4. Other laboratories see me only under a code, and it's a new one every round.
5. A few wild results can't drag the consensus away from what most of us found.
6. One poor round never puts me on probation, and repeated poor rounds always do.
7. A report that was accepted isn't lost. Nothing in a closed round changes except by a late
   failure, whose time and reason everyone in the round can see.
8. No late failure leaves me with a worse status, or more rounds to clear, than I had just before it,
   or than I'd have had with none.
9. One round, however wild, never takes my trend's bias outside the range of its other scores.
10. Neither a trend nor a corrective action ever changes a grade or a standing.
11. Only I and the coordinator see my trend and my actions.
12. My deadline never moves earlier, and is never set more than 366 days ahead.
13. A correction to a round is made whole, or it's refused with a reason and changes nothing.
14. Registering a laboratory never changes, or gives access to, one that's already registered.

## Other rules

### Laboratories
- A laboratory's name is its login. It has up to 64 bytes of UTF-8, with no slash or outer spaces, and
  it's taken once it's registered, whether or not the laboratory ever joins. Names that differ only in
  case, or in how an accent is typed, are the same.
- An invitation works once, for a week, and only inviting the laboratory again by its id replaces it.
  That's refused while it has a report in an open round, so that nobody can reach a sealed report. If
  it loses its password after reporting, it waits for closing, and needs an excuse for the rest.

### Rounds
- A round has at most 1,000 laboratories, and a sample has up to 40 trays of up to 1,000 seeds.
- A lot is issued in one round only, even if that round is abandoned. Names that differ only in case
  or outer spaces are the same lot.
- A deadline's 366 days are of 24 hours each, from the time of the request, and are compared in whole
  milliseconds. Extending a deadline that has passed opens reporting again.
- A correction can always give a field the value that it has. That includes a deadline that's past, or
  one that an older version set too far ahead, which after 9999 is shown with a year such as `+010000`.
- Any report fixes its round's sowing, even one on a failed lot or from an excused laboratory. Another
  sowing is then refused, even if it has as many seeds in all.
- A correction is refused for who sent it (401 or 403), then for its form (400), and then with 404,
  `closed`, `bad_deadline` and `has_reports`, in that order.

### Reports and closing
- Until closing, a laboratory isn't told which of its samples is from which lot.
- A laboratory can replace a report until the deadline, or until closing if that comes first.
- A round can't close until both of its lots have a verdict. No report is owed on a failed lot or by
  an excused laboratory, so failing both lots abandons a round.
- An excuse covers only what wasn't reported. Whatever was reported is still scored.

### Scores and standings
- Only the number of normal seedlings is scored. The other two counts are published beside it, and so
  are a failed lot's.
- Figures are cut to two decimal places, toward zero. The limits apply to the figures shown, and a
  trend's `scatter` is measured from its `bias` as that's shown.
- A missing report counts even on a lot that has too few reports to score.
- If just one sample counts, it gives the round's grade, and there's no pattern. If neither counted at
  closing, the round is `ungraded`, and the standing skips it.
- A laboratory on probation takes part like any other, and its counts go into the consensus.
- Standings that an older version saved are brought under today's rule as the service starts, before
  it takes any request. If they can't be saved, it doesn't start, and the next start goes on with them.

### Late failures
- Failing a lot again changes nothing, but on a closed round still needs a reason.
- A late failure is one change to the store. That has room for 300,000 standings but not 600,000, which
  would take hundreds of ungraded rounds in a row. One that's too large gets 413, and saves nothing.
- Unlike a standing, a trend can be moved either way by a late failure, which can also bring an older
  round back into it.

### Actions
- An action is never edited or removed. Its text and its comment are kept as they were sent, outer
  spaces and all.
- An action is refused for who sent it (403 or 404) before its text is looked at (400), and for its
  text before any 409.
- A fresh start goes by the order in which the action and each round were first saved, even if the
  machine's clock was set back in between.
