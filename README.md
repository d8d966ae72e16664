# Seed Laboratory Ring Test

An HTTP service that compares laboratories' sealed results on matching seed samples. A coordinator
opens a round on two seed lots, and each laboratory gets a coded sample of each and reports its
counts in private. Closing the round scores everyone against a consensus, says who is biased and who
is erratic, and moves each laboratory's standing. Across rounds, each laboratory has a trend. It can
answer that, or a warning or probation, with a corrective action. NOTES.md has the rules.

## Running it

    stet build
    COORDINATOR_NAME=coordinator COORDINATOR_PASSWORD='a long secret' tmp/main

It listens on `HOST` and `PORT` (127.0.0.1:8080), and keeps its data in the folder `DATA` (data/).
The coordinator's account is made at the first start, and changing `COORDINATOR_PASSWORD` later has no
effect on it, so use `PUT /password`. If the service is called by a host name, list that in `HOSTS`.

No route removes a coordinator. A successor takes over the account and changes its password, which
ends its other sessions. Starting with a new `COORDINATOR_NAME` only adds a second coordinator, and the
first keeps their access.

This plays a whole round, with curl and jq:

```sh
call() {  # token, method, path and body
  curl -s -X "$2" "127.0.0.1:8080$3" ${1:+-H "Authorization: Bearer $1"} ${4:+--json "$4"}
}
log_in() { call "" POST /login "{\"name\":\"$1\",\"password\":\"$2\"}" | jq -r .token; }
boss=$(log_in coordinator 'a long secret')

# The coordinator invites five laboratories, and each chooses a password.
for lab in north south east west central; do
  call $boss POST /labs "{\"name\":\"$lab\"}" | jq '{invitation, password: "\(.name) secret"}' >join.json
  call "" POST /join @join.json
done
rm join.json

round=/rounds/$(call $boss POST /rounds "$(call $boss GET /labs | jq '{
  title: "Spring", due: (now + 14 * 86400 | todate), sowing: {trays: 1, seeds_per_tray: 100},
  lots: {a: "Wheat 27-1", b: "Wheat 27-2"}, labs: [.items[].id]}')" | jq -r .id)

# Each reports on its two samples. Central finds too few normal seedlings in both.
for found in north:91 south:88 east:90 west:92 central:74; do
  lab=${found%:*} normal=${found#*:}
  token=$(log_in $lab "$lab secret")
  for code in $(call $token GET $round/samples | jq -r '.samples[].code'); do
    call $token PUT $round/samples/$code \
      "{\"trays\":[{\"normal\":$normal,\"abnormal\":3,\"ungerminated\":$((97 - normal))}]}" >/dev/null
  done
done

for lot in a b; do call $boss PUT $round/lots/$lot/uniformity '{"passed":true}' >/dev/null; done
call $boss POST $round/close
call $token GET $round/results | jq '.your_code as $mine | .labs[] | select(.code == $mine)'
```

Central's outcome has `"grade": "poor"` and `"pattern": "reads_low"`, with a `z` of -5.01 on each
sample.

## Routes

Bodies are JSON, and a refusal is `{"error": code, "message": text}`. Send the token from `/login`
as a bearer token. A write can have an `Idempotency-Key`. A paged list takes `?limit=` and `?from=`,
which is the last page's `next`.

| Route | Who | What |
|-|-|-|
| `POST /join` | Anyone | Accepts an invitation: `{invitation, password}` |
| `POST /login` | Anyone | Takes `{name, password}`, and gives `token` and `id` |
| `POST /logout`, `PUT /password` | Both | The second takes `{old_password, new_password}` |
| `POST /labs` | Coordinator | Registers `{name}`, and gives `id` and an `invitation` to hand over. A name that's already registered is 409 `taken` |
| `POST /labs/:id/invitation` | Coordinator | Invites it again, if it has lost its password or its invitation, or that has run out |
| `GET /labs` | Coordinator | Every laboratory, as in the next row, paged |
| `GET /labs/:id` | Both | Its `standing`, its `trend`, and `action_waiting` |
| `GET /labs/:id/history` | Both | Its outcome and standing in each closed round, paged |
| `POST /labs/:id/actions` | Laboratory | Answers its trend or standing with `{text}`. It's 409 `action_waiting` if one is waiting, or else `no_finding` if it's `clear` and its trend is `steady` or `too_few` |
| `GET /labs/:id/actions` | Both | Its actions, latest first and paged, each `waiting`, `accepted` or `declined` |
| `PUT /labs/:id/actions/:number/decision` | Coordinator | `{accepted, comment}`. A second decision is 409 `decided` |
| `POST /rounds` | Coordinator | Opens `{title, due, sowing, lots: {a, b}, labs}`. `sowing` defaults to 4 trays of 100. A deadline that's past or more than 366 days ahead is 400 `bad_deadline` |
| `GET /rounds`, `GET /rounds/:id` | Both | The rounds, paged, or one of them |
| `PATCH /rounds/:id` | Coordinator | Corrects one or more of an open round's `{title, due, sowing}`, and gives the round. `sowing` needs both numbers. A new deadline that's earlier, past or more than 366 days ahead is 400 `bad_deadline`, and a new sowing is 409 `has_reports` once anyone has reported |
| `GET /rounds/:id/entries` | Coordinator | Whose codes are whose, which lot goes in each packet, and who has reported |
| `PUT /rounds/:id/entries/:lab/excused` | Coordinator | `{is_excused}`, as when a parcel is lost |
| `PUT /rounds/:id/lots/:lot/uniformity` | Coordinator | `{passed}`, for lot `a` or `b`. After closing, only `{passed: false, reason}` |
| `GET /rounds/:id/samples` | Laboratory | Its codes and its own reports |
| `PUT /rounds/:id/samples/:code` | Laboratory | Reports `{trays: [{normal, abnormal, ungerminated}]}` |
| `POST /rounds/:id/close` | Coordinator | Unseals and scores the round |
| `GET /rounds/:id/results` | Both | Each lot's consensus, and every laboratory's outcome by code |
| `GET /healthz` | Anyone | Whether it's up |

A laboratory gets 404 for another laboratory, and for a round that it isn't in. An action's text and
a decision's comment each have 1 to 2,000 characters, and can't be blank.

## How it scores

- **Consensus.** A lot's `median` is that of the laboratories' counts of normal seedlings. Its
  `spread` is 1.4826 times their median deviation, but never less than the error that comes from
  sampling the seeds, √(n·p·(1 − p)) with p = (median + 2) / (n + 4) for n seeds sown. It takes five reports.
- **Score.** `z` is (count − median) / spread. Up to 2 either way is `satisfactory`, 3 or more is
  `poor`, and in between is `questionable`. A round's `grade` is that of the worse sample.
- **Pattern.** With both scores within 2, a laboratory is `on_target`. It `reads_high` or `reads_low`
  if both are on the same side, and the nearer is past 2 or at least half of the farther. Otherwise
  it's `erratic`. `bias` is the mean of the two scores, and `scatter` is half of the gap.
- **Standing.** A poor round takes a laboratory from `clear` to `warned`, and another to `probation`.
  Two graded rounds in a row that aren't poor clear either.
- **Late failure.** A lot can be failed after closing, with a `reason` of 1 to 200 characters that
  isn't blank. The round then reads as if the lot had failed before closing, except that the lot shows
  `late_failure: {at, reason}`. Each laboratory's standings are worked out again from that round on. If
  the round is now `ungraded`, it still counts as one that isn't poor for those with at least one sample
  that was satisfactory or questionable at closing, and is skipped for the rest.
- **Trend.** It uses the last six `rounds` to close in which the laboratory has a `z`, after any late
  failures. With fewer than six `scores`, its `finding` is `too_few`, and it has no figures. Otherwise
  `bias` is their median, `scatter` is the median of their distances from that, and `points` is the
  median of (count − the lot's median) × 100 / seeds sown. It `reads_high` or `reads_low` if the size
  of `bias` is at least 1 and more than `scatter`, unless a quarter or more of the scores are 1 or more
  from zero on the other side. If not, it's `erratic` if `scatter` or the size of `bias` is at least 1.2,
  and else `steady`. So few scores can't always tell bias from scatter: a laboratory that only scatters
  may by chance land mostly on one side, and be called biased.
- **Fresh start.** Once an action is accepted, the trend uses only rounds that opened after it was
  sent. The latest accepted action is the one that counts.

## What's proved, and what isn't

The proofs take the store, sign-in and the random numbers on trust. They don't say that a valid
request is accepted, or how a reply is spelled in JSON. Both of those are only tested.

Here, a laboratory is whoever is signed in to its account. That could be a coordinator who has used its
invitation, so the coordinator is trusted to hand those over.

**Proved of what's saved, for every route,** and checked on every change too:
- Only a coordinator registers a laboratory, and never under an id that's already registered.
- Only a coordinator changes a round. A round keeps its laboratories, their codes and its lots' names.
  Its deadline never moves earlier, and it keeps its sowing once it has a report.
- No deadline is set more than 366 days after the change that sets it, to the millisecond.
- A report is saved only by its own laboratory, before the deadline and before closing, and is never
  removed. It has the right number of trays, and each adds up to the seeds sown.
- A lot that has failed its check stays failed. If it failed before closing, no sample of it is scored
  or marked as missing.
- A round closes only with both lots checked, and nobody is marked as missing before the deadline.
- A lot gets a consensus only at closing. It's worked out from every report on that lot, whether or
  not the laboratory was excused.
- Closing gives each laboratory in the round one outcome, under its own code, and adds no others. The
  outcome's counts and marks come from that laboratory's own reports.
- Closing adds one step to the history of each laboratory in the round, which moves its standing by
  its own grade. Nothing else adds a step, none is ever removed, and only its standing can change.
- Outcomes are saved only at closing, and after that the round's entries and saved outcomes never
  change. The round itself changes only by a lot's failing, with a reason and the time of that change.
  No other lot is marked as a late failure.
- An action is sent only by its own laboratory. It takes the next number, starts as waiting, and can't
  follow one that's still waiting. It changes only by a coordinator's one decision, and is never
  removed. Each has the time of its change.
- Sending or deciding an action changes no round, outcome or standing. A trend is never saved.

**Proved of every saved standing,** in a store that only this version of the service has written:
- It's what the laboratory's rounds give, in the order of its history, with every failure so far taken
  into account. A round counts as poor exactly when a sample is poor or missing on a lot that hasn't
  failed, whenever the failure was recorded. Any other round counts as a pass exactly when a sample was
  satisfactory or questionable at closing.
- It never has a worse status, or more rounds to clear, than the grades at closing would have given.
- No change, such as a late failure, gives it a worse status or more rounds to clear than it had just
  before. That's checked on every change too.

**Proved of every saved report,** in a store that only this service has written: it has the right number
of trays, and each adds up, under its round's sowing as that is now.

**Proved of the functions that save a request.** Two things are only tested: that each route passes on
what it was sent, and that a report or a verdict leaves other reports and other rounds' lots alone.
- A report is saved as it was given, under the lot that the coordinator's list has for its code.
- A correction saves each field that was given and changes nothing else, or it's refused and changes
  nothing. A deadline that it moves is in the future. Which refusal it gets is only tested.
- A uniformity verdict or a late failure is saved as it was given, and the round's other lot stays as it
  was. A late failure of a lot that has already failed changes nothing.
- An action is saved with the text that was given, and only if the laboratory is `warned` or on
  `probation`, or its trend is `reads_high`, `reads_low` or `erratic`. One that's `warned` or on
  `probation` passes that check whenever it has no action waiting. A decision is saved as it was given,
  and for that action alone.

**Proved of the scoring:**
- If more than half of the counts lie in some range, then whatever the rest are, the median lies in
  it too, and the spread is at most 1.4826 times its width or √n / 2 for n seeds sown, whichever is
  more.
- At least half of the counts are within one spread of the median, and the spread is never below the
  sampling error, cut to two places. The exact median and spread are only tested.
- A score is the distance from the median in spreads, cut to two places.
- A round is poor exactly when a sample scores 3 or more either way, or is marked as missing. With two
  scores, it's satisfactory exactly when both are within 2. If one sample is excused or doesn't count,
  the grade is the other's alone.
- Two scores past 2 on the same side are always called a bias, and two on opposite sides never are.
  The pattern of a single miss, and the figures `bias` and `scatter`, are only tested.
- One poor round never means probation, and two out of three in a row always do. It takes two passes to
  clear.

**Proved of the trend:**
- It uses the last six rounds of the laboratory's history that have a score on a lot that hasn't
  failed. It starts afresh from the latest accepted action. That this leaves out just the rounds that
  had opened when the action was sent is only tested.
- If the scores of all its rounds but one lie in some range, so does the bias.
- It never `reads_high` or `reads_low` if a quarter or more of the scores that were collected are 1 or
  more from zero on the other side.
- It's `too_few`, with no figures, exactly when fewer than six scores were collected. Otherwise each
  figure is a median of what was collected, and the finding follows from the limits. Collecting each
  sample's score and points from the rounds is only tested, and so is taking the mean of the middle two.

**Proved of the replies.** These are about the functions that make them. That each route passes its
real caller to one, and sends what it returns, is only tested. So are the standing, the history and the
trend that a reply shows.
- The results are given only for a closed round. They have its lots as saved, and each of its outcomes
  once, in the order of the codes, with the saved counts, the saved scores of each lot that hasn't
  failed, and the grade that those give. A failed lot has no consensus and no scores.
  The word for each mark is only tested, and so is `your_code`.
- A laboratory's trend and its list of actions are refused to every other laboratory. Each action in
  the list is one of its own. The list's order, and `action_waiting`, are only tested.
- Actions make no difference to any history, or to any reply about a round.
- The counts in a saved report make no difference to anyone but its laboratory, not even to the
  coordinator. Others see only the totals that closing copies into the outcomes.
- Until closing, the lots' names and verdicts make no difference to a laboratory. Its samples are
  listed in the order of their codes, and neither that list nor a report's receipt has their lots.
  After closing, the list has each one's real lot.
- What a laboratory is told doesn't depend on which codes the coordinator's list has for the others.
  For `GET /rounds` and `GET /rounds/:id/entries`, that's only tested. Each laboratory's history has its
  codes too, and keeping those from the others is only tested.

The last three compare every GET's reply or refusal, and whether a report or an action is refused and
why, before and after the secret is changed (src/privacy.stet). They say nothing of timing, of the log,
or of the other routes that write. Tests that play a scene twice compare the replies of those too.

**Proved of the codes:** after its prefix, each character is a fresh random draw, and the function that
enters a laboratory in a round saves its codes just as they were drawn. It isn't proved that a
laboratory can't tell from its two sample codes which lot is which.

**Checked as it runs:** a report is unsealed for scoring only once its round is closed, and no code or
lot is issued twice.

**Only tested:**
- That no reply tells a laboratory who else took part, or anything from another's history, and that
  nothing in a code or in its place in the results follows a laboratory from round to round.
- That another laboratory's actions make no difference to what a laboratory is told about itself.
- That a report's counts, its sample's code, an action's text and a comment stay out of the log.
- That registering a name that's taken leaves that laboratory's account and invitation as they were.
- That no invitation, new or replaced, leads to a report that's already sealed.
- That whole rounds, corrections and trends, from the requests to the published JSON, agree with the
  plain model in src/model.tests.
- That standings which an older version saved are put right at the start, even after a crash in the
  middle of that. src/old_data.tests starts on such data, which is in test/old.
- That reports, corrections, closings, late failures, actions and decisions survive crashes, disk faults
  and races.

test/run.stet and slow/all_report.stet correct and run the largest round on the built server.
test/long_history.stet runs a late failure that corrects 200,000 standings, and a page of trends over
those histories. test/long_actions.stet lists 200 of the longest actions.
