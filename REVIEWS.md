# Reviews

## 2027-01-07, at 11c88b8

**No bug found.**

### What was tried, on the built server
- 270 random rounds, closed out of order, against a separate model of README.md's rules. They had
  samples of 1 to 40,000 seeds, corrections, excuses, missing reports, early and late failures, actions
  and restarts. Every score, grade, pattern, standing and trend agreed.
- The routes on laboratories and rounds as a stranger, as a laboratory outside the round and as another
  one in it. Also another caller's page cursor, sample code and `Idempotency-Key`.
- Odd names, titles, dates, numbers and JSON, and repeated requests.
- 150 of each race: a report against a new sowing, two new deadlines, a report against two closings,
  and two rounds on the same lots. Also a report whose body is still arriving at the deadline, or when
  its laboratory is invited again.
- Ten kills while five laboratories reported, which lost no accepted report. A second server on the
  same data is refused, and a linked data folder works. A journal that's cut in half is refused, and
  one that's cut in its last write after a kill loses that write, and says so in the log.
- 601 rounds of 1,000 laboratories, with no reports. A page of 200 trends took 0.3 s, and a restart 4 s.
- Deadlines with nanoseconds, an offset or a leap second, sent back as they're shown. Lot names that look
  alike, an old report replayed after a newer one, and a start with a laboratory's name as the coordinator's.

### For the owner to decide
Each of these follows the rules as they're written, and was seen to happen. Each could hurt a user.

1. **A wrong sowing can't be corrected after the first report** (the open question in NOTES.md). The
   round says 4 trays of 100, and one laboratory reports that. Correcting it to 4 of 50 is 409
   `has_reports`, and a laboratory that sowed 4 of 50 gets 400 `bad_counts`. Abandoning the round still
   uses up both lots.
2. **The sowing can change at the last moment, and nobody is told.** With no report in yet, it was
   changed a second before the deadline. A report for the old sowing was refused, and that laboratory
   was warned for missing the round. Should a new sowing have to leave time to sow again?
3. **A deadline that's mistyped far ahead is final.** After 2207 for 2027, the right date is 400
   `bad_deadline`. The round then closes only if each silent laboratory is excused, so silence costs it
   nothing. `9999-12-31T23:59:59-05:00` is accepted too, and shown with the year `+010000`, which isn't
   RFC 3339. Should there be an upper limit?
4. **When a failure is recorded can decide a probation.** A laboratory's four rounds are poor, good, good
   and poor, and both lots of the second fail. If they fail after closing, it ends up `warned`. If they
   fail before closing, with the same counts, it's on `probation`. It could fairly read rule 3 in NOTES.md
   as promising otherwise.
5. **A second late failure can put a laboratory on probation.** Its rounds are poor, poor on A alone, good
   and poor. With the second round's A failed, it's `warned`. Failing that round's B too, on which it
   did well, puts it on `probation`.
6. **One lost parcel in a round of five leaves everyone unscored.** With one laboratory excused, the
   other four counted 5, 90, 90 and 90. All were `ungraded`, and closing gave no warning.
7. **An even split passes everyone.** Three laboratories counted 20 of 100, and three counted 90. The
   median was 55 and the spread 51.89, so all six were `satisfactory`.
8. **A failure that's recorded by mistake is final,** even before anyone has reported. A pass is then 409
   `lot_failed`.
9. **A very large late failure is refused,** so the lot goes on counting. One that corrected 300,000
   standings took 3 s, and one for 600,000 got 413. That took hundreds of ungraded rounds in a row.
10. **A laboratory on probation can have a `steady` trend, and so can't send an action.** The others
    counted 50 of 100 throughout. It counted 50 in four rounds and then 90 in two, which put it on
    `probation`. Its trend had a bias and a scatter of 0, and its action got 409 `no_finding`.

You've already settled these three, which still hold:
- Someone who steals a laboratory's password can report and then change it. The laboratory can't be
  invited again until closing, and was warned for the thief's counts although it was excused.
- While a laboratory has no sealed report, the coordinator can invite it again, use the invitation, read
  its trays from closed rounds and report in its name.
- After a start with a new `COORDINATOR_NAME`, the old coordinator keeps their access.
