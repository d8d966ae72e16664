# Reviews

## 2027-01-07, at 11c88b8

**No bug found.**

### What was tried, on the built server
- 270 random rounds, closed out of order, against a separate model of README.md's rules. They had
  samples of 1 to 40,000 seeds, corrections, excuses, missing reports, early and late failures, actions
  and restarts. Every score, grade, pattern, standing and trend agreed.
- The routes on laboratories and rounds as a stranger, as a laboratory outside the round and as another
  one in it. Also another caller's page cursor, sample code and `Idempotency-Key`.
- Odd names, titles, dates, numbers and JSON, and repeated requests.
- 150 of each race: a report against a new sowing, two new deadlines, a report against two closings,
  and two rounds on the same lots. Also a report whose body is still arriving at the deadline, or when
  its laboratory is invited again.
- Ten kills while five laboratories reported, which lost no accepted report. A second server on the
  same data is refused, and a linked data folder works. A journal that's cut in half is refused, and
  one that's cut in its last write after a kill loses that write, and says so in the log.
- 601 rounds of 1,000 laboratories, with no reports. A page of 200 trends took 0.3 s, and a restart 4 s.
- Deadlines with nanoseconds, an offset or a leap second, sent back as they're shown. Lot names that look
  alike, an old report replayed after a newer one, and a start with a laboratory's name as the coordinator's.

### For the owner to decide
Each of these follows the rules as they're written, and was seen to happen. Each could hurt a user.

1. **A wrong sowing can't be corrected after the first report** (the open question in NOTES.md). The
   round says 4 trays of 100, and one laboratory reports that. Correcting it to 4 of 50 is 409
   `has_reports`, and a laboratory that sowed 4 of 50 gets 400 `bad_counts`. Abandoning the round still
   uses up both lots.
2. **The sowing can change at the last moment, and nobody is told.** With no report in yet, it was
   changed a second before the deadline. A report for the old sowing was refused, and that laboratory
   was warned for missing the round. Should a new sowing have to leave time to sow again?
3. **A deadline that's mistyped far ahead is final.** After 2207 for 2027, the right date is 400
   `bad_deadline`. The round then closes only if each silent laboratory is excused, so silence costs it
   nothing. `9999-12-31T23:59:59-05:00` is accepted too, and shown with the year `+010000`, which isn't
   RFC 3339. Should there be an upper limit?
4. **When a failure is recorded can decide a probation.** A laboratory's four rounds are poor, good, good
   and poor, and both lots of the second fail. If they fail after closing, it ends up `warned`. If they
   fail before closing, with the same counts, it's on `probation`. It could fairly read rule 3 in NOTES.md
   as promising otherwise.
5. **A second late failure can put a laboratory on probation.** Its rounds are poor, poor on A alone, good
   and poor. With the second round's A failed, it's `warned`. Failing that round's B too, on which it
   did well, puts it on `probation`.
6. **One lost parcel in a round of five leaves everyone unscored.** With one laboratory excused, the
   other four counted 5, 90, 90 and 90. All were `ungraded`, and closing gave no warning.
7. **An even split passes everyone.** Three laboratories counted 20 of 100, and three counted 90. The
   median was 55 and the spread 51.89, so all six were `satisfactory`.
8. **A failure that's recorded by mistake is final,** even before anyone has reported. A pass is then 409
   `lot_failed`.
9. **A very large late failure is refused,** so the lot goes on counting. One that corrected 300,000
   standings took 3 s, and one for 600,000 got 413. That took hundreds of ungraded rounds in a row.
10. **A laboratory on probation can have a `steady` trend, and so can't send an action.** The others
    counted 50 of 100 throughout. It counted 50 in four rounds and then 90 in two, which put it on
    `probation`. Its trend had a bias and a scatter of 0, and its action got 409 `no_finding`.

You've already settled these three, which still hold:
- Someone who steals a laboratory's password can report and then change it. The laboratory can't be
  invited again until closing, and was warned for the thief's counts although it was excused.
- While a laboratory has no sealed report, the coordinator can invite it again, use the invitation, read
  its trays from closed rounds and report in its name.
- After a start with a new `COORDINATOR_NAME`, the old coordinator keeps their access.

## 2027-01-07, a second review, at 2c9dfbd

**No bug found.** This looked where the review above didn't.

### What was tried, on the built server
- Data from the first version (bbbd4fe), opened by today's, both directly and by way of 3d31a09. Rounds,
  results, samples and a history read the same, and trends, late failures, corrections and actions worked
  on them. Both older versions refuse to start on today's data, and leave it whole.
- Accounts: names that differ in case or in how an accent is typed, odd passwords, a repeated registration
  and joining, logging out, a coordinator's handover, and a first start with bad settings. Also 25 races of
  two joinings against a new invitation, which left no old password working.
- Writes that the disk refuses. They got 507 and changed nothing, and the server recovered by itself.
- Paging through 300 rounds, 300 steps of a history and 300 actions, also while they grew, and with
  cursors that were cut or altered. Odd texts in actions and comments, and odd ids and numbers in paths.
- Seven of the largest rounds, with all 1,000 laboratories reporting from 500 clients. All 14,000 reports
  were published under the right code and lot. Closing took under 0.3 s, even on one core with hundreds
  of reads waiting. Lot A's code sorted first half of the time.

### For the owner to decide
As above, each follows the rules as they're written, was seen to happen, and could hurt a user. Unless an
item says otherwise, a sample is 100 seeds, and four other laboratories counted 50.

11. **Registering a new laboratory can hand it an existing one's account.** "Central" has three closed
    rounds, and registering that name is 409 `taken`. It loses its password, and is invited again. Until it
    accepts, `POST /labs` with "Central" or "CENTRAL" gives 201, with the old id and no warning. A newcomer
    who was handed that invitation read Central's history, trays and actions, and reported in its open
    round. Central's own invitation then got 403, and another was 409 `has_sealed_report`. NOTES.md says that
    registering a name again replaces an unused invitation, and a test does so in this very state. Should
    it be 409 `taken` once the laboratory has ever joined?
12. **A laboratory that only scatters can get a trend that says it's biased.** It counted 30/70 and 70/30
    in turn for six rounds, and was `erratic`, with bias 0 and scatter 4. After one lot failed late, it was
    `reads_high`, with bias 4 and scatter 0, though five of its eleven scores were -4. With 45 and 55, it went
    from `steady` to `reads_high`. Of 200 simulated laboratories with no bias and three times the scatter of
    800 others, 25 were called biased after six rounds, 41 `steady` and 134 `erratic`.
13. **An excuse that's forgotten at closing can't be given afterward.** A laboratory that had never accepted
    its invitation was entered in a round. Closing after the deadline gave 204 and warned it, and an excuse
    was then 409 `closed`. Only failing both lots, for everyone, would undo that. A laboratory also isn't shown
    whether it's excused until the round has closed.
14. **The order of closing can decide a probation.** Four rounds were open together, and a laboratory counted
    90, 50, 50 and 90 in them. Closed in that order, it ended up `warned`. With the first round closed third, as
    an extended deadline could cause, it was on `probation`.
15. **In a round of five, two wild counts can save everyone from a poor grade.** With 70, 88, 90, 91 and 92, the
    median was 90, and 70 was `poor`. With the last two as 0, the median was 70 and the spread 29.65. Then 70
    was `satisfactory`, and the zeros only `questionable`.
16. **Questionable rounds clear a probation.** A laboratory on probation counted 64/64, which scores 2.80, four
    times. It was `clear` after the second, and stayed so.
17. **Behind a proxy, a stranger can keep a laboratory from logging in,** unless `STET_BEHIND_PROXY` is set, which
    the log mentions but README.md doesn't. While wrong passwords were sent for its name, 10 of its 11 logins got
    429, though its existing session still worked. With `STET_BEHIND_PROXY=https`, 12 of 12 got in. The proxy was
    played by `X-Forwarded-For` headers on the loopback address.
