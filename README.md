# Seed Laboratory Ring Test

Seed laboratories show that they're competent by testing portions of the same seed lots and comparing
what they find. This HTTP service runs those comparisons, and stores the results.

A coordinator opens a round on two seed lots, and sends each laboratory a coded sample of each. The
laboratories sow their samples, and report in private how many seeds sprouted normally, abnormally or
not at all. When the round closes, the service scores each laboratory against a consensus, and says
whether it reads high, reads low or just scatters. Laboratories see each other only under codes.

The service also follows each laboratory from round to round. Poor rounds move its standing to a
warning and then to probation, and its trend shows a bias that's too small for one round to show. A
laboratory can answer either with a corrective action, which the coordinator accepts or declines.

SPEC.md is the owner's brief, NOTES.md has the finer rules, and AGENTS.md is for programmers.

## Starting the service

    stet build
    COORDINATOR_NAME=coordinator COORDINATOR_PASSWORD='a long secret' tmp/main

It listens on `HOST` and `PORT` (127.0.0.1:8080), and keeps its data in the folder `DATA` (data/). If
it's called by a host name, list that in `HOSTS`.

Behind a proxy, you have to set `STET_BEHIND_PROXY` to `https` or `http`, whichever callers use to
reach the proxy. Otherwise they all count as one client, and a stranger's wrong passwords can keep a
laboratory from logging in.

The coordinator's account is made at the first start. Changing `COORDINATOR_PASSWORD` later has no
effect on it, so use `PUT /password`. No route removes a coordinator, so a successor takes over the
account and changes its password, which ends its other sessions. Starting with a new
`COORDINATOR_NAME` only adds a second coordinator, and the first keeps their access.

## Running a round

1. Register each laboratory, and hand it the invitation with which it chooses a password.
2. Open the round with a title, a deadline, two lots and at least five laboratories. The sowing says
   how many trays each sample is sown in, and how many seeds go in each tray.
3. Pack the samples by the round's list of entries, which says which lot goes under each code.
4. Check each lot for uniformity, outside the service, and record whether it passed or failed.
5. Wait for the reports, and excuse any laboratory that can't report, as when its parcel is lost.
6. Close the round, once nobody owes a report or the deadline has passed. It doesn't close by itself.
   Everyone in the round can then read the results.

With the service newly started as above, this plays a whole round from another terminal. It needs
bash, curl and jq.

```sh
call() {  # token, method, path and body
  curl -s -X "$2" "127.0.0.1:8080$3" ${1:+-H "Authorization: Bearer $1"} ${4:+--json "$4"}
}
log_in() { call "" POST /login "{\"name\":\"$1\",\"password\":\"$2\"}" | jq -r .token; }
boss=$(log_in coordinator 'a long secret')

# The coordinator invites five laboratories, and each chooses a password.
for lab in north south east west central; do
  joining=$(call $boss POST /labs "{\"name\":\"$lab\"}" | jq '{invitation, password: "\(.name) secret"}')
  call "" POST /join "$joining"
done

# The coordinator opens a round for all five, which is due in two weeks.
round=/rounds/$(call $boss POST /rounds "$(call $boss GET /labs | jq '{
  title: "Spring", due: (now + 14 * 86400 | todate), sowing: {trays: 1, seeds_per_tray: 100},
  lots: {a: "Wheat 27-1", b: "Wheat 27-2"}, labs: [.items[].id]}')" | jq -r .id)

# Each reports on its two samples. Central finds too few normal seedlings in both.
for found in north:91 south:88 east:90 west:92 central:74; do
  lab=${found%:*} normal=${found#*:}
  token=$(log_in $lab "$lab secret")
  for code in $(call $token GET $round/samples | jq -r '.samples[].code'); do
    call $token PUT $round/samples/$code \
      "{\"trays\":[{\"normal\":$normal,\"abnormal\":3,\"ungerminated\":$((97 - normal))}]}" >/dev/null
  done
done

# The coordinator passes both lots and closes the round, and Central reads its own outcome.
for lot in a b; do call $boss PUT $round/lots/$lot/uniformity '{"passed":true}' >/dev/null; done
call $boss POST $round/close
call $token GET $round/results | jq '.your_code as $mine | .labs[] | select(.code == $mine)'
```

It prints Central's outcome, which has `"grade": "poor"` and `"pattern": "reads_low"`, with a `z` of
-5.01 on each sample.

### What a coordinator should know

- **Give any excuse before closing.** A missing report makes a poor round unless it's excused, and an
  excuse can't be given once the round has closed.
- **A failed lot can't be passed again,** even if it was failed by mistake. A lot that passed can
  still be failed, before or after closing, and then it counts against nobody.
- **Nobody is notified of a correction.** You can correct an open round's title, move its deadline
  later, and change its sowing until the first report is in. After changing the sowing, tell the
  laboratories, and leave them time to sow again.
- **Rounds count in the order that they close,** whichever opened first. So if several are open, the
  order in which you close them can decide a probation.
- **A round of five or six laboratories is fragile.** Scoring a lot takes five reports, so one lost
  parcel in five leaves no scores. Two wild counts, or an even split, can widen the spread enough to
  hide a poor result.

## Routes

Bodies are JSON, and a refusal is `{"error": code, "message": text}`. Send the token from `/login`
as a bearer token. To make a write safe to repeat, give it an `Idempotency-Key`. A paged list gives 50
items, or 1 to 200 with `?limit=`. For the next page, pass the last one's `next` as `?from=`.

| Route | Who | What |
|-|-|-|
| `POST /join` | Anyone | Accepts an invitation: `{invitation, password}` |
| `POST /login` | Anyone | Takes `{name, password}`, and gives `token` and `id` |
| `POST /logout`, `PUT /password` | Both | The second takes `{old_password, new_password}` |
| `POST /labs` | Coordinator | Registers `{name}`, and gives `id` and an `invitation` to hand over. A name that's already registered is 409 `taken` |
| `POST /labs/:id/invitation` | Coordinator | Invites it again, if it has lost its password or its invitation, or that has run out |
| `GET /labs` | Coordinator | Every laboratory, as in the next row, paged |
| `GET /labs/:id` | Both | Its `standing`, its `trend`, and `action_waiting` |
| `GET /labs/:id/history` | Both | Its outcome and standing in each closed round, paged |
| `POST /labs/:id/actions` | Laboratory | Answers its trend or standing with `{text}`. It's 409 `action_waiting` if one is waiting, or else `no_finding` if it's `clear` and its trend is `steady` or `too_few` |
| `GET /labs/:id/actions` | Both | Its actions, latest first and paged, each `waiting`, `accepted` or `declined` |
| `PUT /labs/:id/actions/:number/decision` | Coordinator | `{accepted, comment}`. A second decision is 409 `decided` |
| `POST /rounds` | Coordinator | Opens `{title, due, sowing, lots: {a, b}, labs}`. `sowing` defaults to 4 trays of 100. A deadline that's past or more than 366 days ahead is 400 `bad_deadline` |
| `GET /rounds`, `GET /rounds/:id` | Both | The rounds, paged, or one of them |
| `PATCH /rounds/:id` | Coordinator | Corrects one or more of an open round's `{title, due, sowing}`, and gives the round. `sowing` needs both numbers. A new deadline that's earlier, past or more than 366 days ahead is 400 `bad_deadline`, and a new sowing is 409 `has_reports` once anyone has reported |
| `GET /rounds/:id/entries` | Coordinator | Whose codes are whose, which lot goes in each packet, and who has reported |
| `PUT /rounds/:id/entries/:lab/excused` | Coordinator | `{is_excused}`, as when a parcel is lost |
| `PUT /rounds/:id/lots/:lot/uniformity` | Coordinator | `{passed}`, for lot `a` or `b`. After closing, only `{passed: false, reason}` |
| `GET /rounds/:id/samples` | Laboratory | Its codes and its own reports |
| `PUT /rounds/:id/samples/:code` | Laboratory | Reports `{trays: [{normal, abnormal, ungerminated}]}` |
| `POST /rounds/:id/close` | Coordinator | Unseals and scores the round |
| `GET /rounds/:id/results` | Both | Each lot's consensus, and every laboratory's outcome by code |
| `GET /healthz` | Anyone | Whether it's up |

A laboratory gets 404 for another laboratory, and for a round that it isn't in. An action's text and
a decision's comment each have 1 to 2,000 characters, and can't be blank.

## How it scores

- **Consensus.** A lot's `median` is that of the laboratories' counts of normal seedlings. Its
  `spread` is 1.4826 times their median deviation, but never less than the error that comes from
  sampling the seeds, √(n·p·(1 − p)) with p = (median + 2) / (n + 4) for n seeds sown. It takes five reports.
- **Score.** `z` is (count − median) / spread. Up to 2 either way is `satisfactory`, 3 or more is
  `poor`, and in between is `questionable`. A round's `grade` is that of the worse sample.
- **Pattern.** With both scores within 2, a laboratory is `on_target`. It `reads_high` or `reads_low`
  if both are on the same side, and the nearer is past 2 or at least half of the farther. Otherwise
  it's `erratic`. `bias` is the mean of the two scores, and `scatter` is half of the gap.
- **Standing.** A poor round takes a laboratory from `clear` to `warned`, and another to `probation`.
  A round that's satisfactory or questionable is a pass, and two passes in a row clear either.
- **Late failure.** A lot can be failed after closing, with a `reason` of 1 to 200 characters that
  isn't blank. The round then reads as if the lot had failed before closing, except that the lot shows
  `late_failure: {at, reason}`. Each laboratory's standings are worked out again from that round on. If
  the round is now `ungraded`, it still counts as a pass for those with at least one sample that
  was satisfactory or questionable at closing, and is skipped for the rest.
- **Trend.** It uses the last six `rounds` to close in which the laboratory has a `z`, after any late
  failures. With fewer than six `scores`, its `finding` is `too_few`, and it has no figures. Otherwise
  `bias` is their median, `scatter` is the median of their distances from that, and `points` is the
  median of (count − the lot's median) × 100 / seeds sown. It `reads_high` or `reads_low` if the size
  of `bias` is at least 1 and more than `scatter`, unless a quarter or more of the scores are 1 or more
  from zero on the other side. If not, it's `erratic` if `scatter` or the size of `bias` is at least 1.2,
  and else `steady`. So few scores can't always tell bias from scatter: a laboratory that only scatters
  may by chance land mostly on one side, and be called biased.
- **Fresh start.** Once an action is accepted, the trend uses only rounds that opened after it was
  sent. The latest accepted action is the one that counts.

## What's proved, and what's only tested

A proof covers every input, and a test covers only the ones that it tries. The proofs take the store,
sign-in and the random numbers on trust. To them, a laboratory is whoever is signed in to its account,
so the coordinator is trusted to hand over its invitation. `stet prove --list-claims` lists exactly
what's proved, and these are the main points.

- **Rounds.** Only a coordinator changes a round. It keeps its laboratories and its lots, and a failed
  lot stays failed. Its deadline never moves earlier, and is never set more than 366 days ahead.
- **Reports.** A report is saved only by its own laboratory, in time, and with every tray adding up to
  the seeds sown. It's never removed.
- **Closing.** Each laboratory gets one outcome, from its own reports, and each consensus takes in
  every report on its lot. After that, the round changes only by a late failure.
- **Scores.** If more than half of the counts lie in some range, so does the median, whatever the rest
  are. A round is poor exactly when a sample scores 3 or more either way, or is marked as missing.
- **Standings.** One poor round never means probation, and two in a row always do. Every saved standing
  follows from its laboratory's rounds, with nothing held against it on a failed lot, and a late failure
  never makes one worse. That last sentence isn't proved of data that an older version wrote.
- **Trends and actions.** One wild round can't take a trend's bias outside the range of its other
  scores. Sending or deciding an action changes no grade or standing.
- **Secrets.** The counts in a saved report make no difference to what anyone else can read, even the
  coordinator, until closing publishes their totals. Before then, a lot's name and verdict make no
  difference to what a laboratory can read. No laboratory can read another's trend or actions. These
  are proved of the functions that make the replies to GET requests, and say nothing about timing.

These things are only tested:

- Each route accepts a valid request, passes on its real caller and what was sent, and replies with the
  right JSON or the right refusal.
- The exact medians, spreads, patterns and trends are as "How it scores" says. The tests compare them
  with a plain model, in src/model.tests.
- No reply tells a laboratory who else took part, whose code is whose, or anything from another's
  history. Counts, sample codes and the texts of actions stay out of the log.
- Registering a name that's taken leaves its account alone, and no invitation leads to a report that's
  already sealed.
- Accepted changes survive crashes, disk faults and races, and standings that an older version saved
  are put right at the start.

To run the proofs and the tests, use `stet prove --thorough` and `stet test --thorough --scripts`. The
scripts in test/ and slow/ run the largest round, and very long histories, on the built server.
