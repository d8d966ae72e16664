# Notes

## Open questions
None.

## Rules that must always hold
1. Nobody but my laboratory can see or change my counts before the round closes.
2. The counts in every tray add up to the seeds sown.
3. A lot that failed the uniformity check never counts against me, whenever the failure was recorded.
4. Other laboratories see me only under a code, and it's a new one every round.
5. A few wild results can't drag the consensus away from what most of us found.
6. One poor round never puts me on probation, and repeated poor rounds always do.
7. A report that was accepted isn't lost. Nothing in a closed round changes except by a late
   failure, whose time and reason everyone in the round can see.
8. No late failure leaves me with a worse status, or more rounds to clear, than I had just before it,
   or than I'd have had with none.
9. One round, however wild, never takes my trend's bias outside the range of its other scores.
10. Neither a trend nor a corrective action ever changes a grade or a standing.
11. Only I and the coordinator see my trend and my actions.
12. My deadline never moves earlier.
13. A correction to a round is made whole, or it's refused with a reason and changes nothing.
14. Registering a laboratory never changes, or gives access to, one that's already registered.
15. No deadline is ever set more than 366 days ahead.

## Other rules
- A round has 5 to 1,000 laboratories and one pair of lots, and a sample has up to 40 trays of up to
  1,000 seeds. Its laboratories and lots are fixed when it opens.
- The coordinator can correct a round's title, deadline and sowing until it closes. A new deadline has
  to be later than the present one, and in the future. If the present one has passed, that opens
  reporting again. Giving a field the value that it has is allowed in any open round.
- The 366 days are of 24 hours each, from the time of the request, and are compared in whole
  milliseconds. A round that an older version saved keeps its deadline, however far off. It can't be
  moved back, and one past the year 9999 is still shown with a year such as `+010000`.
- A round's first report fixes its sowing, even if it's on a failed lot or from an excused laboratory.
  A correction with a different sowing is then 409 `has_reports`, even if it has as many seeds in all.
- A correction is refused for who sent it (401 or 403), then for its form (400), and then with 404,
  `closed`, `bad_deadline` and `has_reports`, in that order.
- A lot is issued in one round only, even if that round is abandoned. Names that differ only in case
  or outer spaces are the same lot.
- The coordinator makes the uniformity check outside the service, and records only that the lot passed
  or failed. A round can't close until both of its lots have a verdict.
- A lot that passed can be failed at any time, and a failure can't be taken back. Failing it again
  changes nothing, but on a closed round still needs a reason.
- A late failure is one change to the store. That has room to correct 300,000 standings but not
  600,000, which would take hundreds of ungraded rounds in a row. One that's too large gets 413, and
  saves nothing.
- Standings that an older version saved are brought under today's rule as the service starts, before
  it takes any request. If they can't be saved, it doesn't start, and the next start goes on with them.
- Until closing, a laboratory isn't told the lots' names or verdicts, or which sample is from which.
- A laboratory can replace a report until the deadline, or until closing if that comes first.
- A round doesn't close by itself. The coordinator can close it early once nobody owes a report, and
  none is owed on a failed lot or by an excused laboratory. So failing both lots abandons a round.
- A missing report makes a poor round unless it's excused, or a laboratory could dodge probation by
  keeping quiet.
- An excuse covers only what wasn't reported. Whatever was reported is still scored.
- A lot with fewer than five reports gives no scores, but a missing report on it still counts.
- A round in which neither sample counts is `ungraded`. It leaves a standing as it was, unless a sample
  was satisfactory or questionable at closing. If just one counts, it gives the grade, and there's no
  pattern.
- Only the number of normal seedlings is scored. The other two counts are published beside it.
- A pattern comes from one round's two scores alone. It leans toward `erratic` when just one sample
  misses, and toward a bias when both do: -3.13 and -1.51 are `erratic`, while -2.19 and -13.01 are
  `reads_low`.
- Rounds count toward a standing in the order that they close. Probation is only a status: the
  laboratory still takes part, and its counts still go into the consensus.
- A late failure can move a trend either way, and can bring an older round back into it. Rule 8 is
  about standings alone.
- A trend's `scatter` is measured from its `bias` as that's shown, after cutting.
- A laboratory has at most one action waiting. An action is decided once, and nothing else changes or
  removes it.
- An action is refused for who sent it (403 or 404) before its text is looked at (400), and for its
  text before any 409. A text or a comment is kept as it was sent, outer spaces and all.
- Once an action is accepted, the trend leaves out every round that had opened when it was sent. That
  goes by the order in which the two were saved, even if the machine's clock was set back in between.
  A corrected round still opened when it first did.
- A failed lot's counts are published with the rest, unscored.
- Figures are cut to two decimal places, toward zero, and the limits apply to the figures shown.
- A laboratory's name is its login. It has up to 64 bytes of UTF-8, with no slash or outer spaces.
- A name that's registered is 409 `taken`, whether or not its laboratory has ever joined. Names that
  differ only in case, or in how an accent is typed, are the same.
- An invitation works once, for a week. Only inviting the laboratory again by its id replaces it.
- Whoever holds an invitation can act as that laboratory, so the coordinator is trusted to hand it
  over. Inviting a laboratory again is refused while it has a report in an open round, so a new
  invitation never discards a sealed report. If it loses its password after reporting, it waits for
  closing, and needs an excuse for the rest.
