// The routes that close a round and publish its results, in which a laboratory is only a code.
import error
import json { Json }
import server/http { Request, Response, SignedIn, Staff }
import server/store
import server/verbs { Verbs }
import ./access { Viewer }
import ./closing
import ./grading { Diagnosis, Grade, Mark, Score }
import ./lot { Lot }
import ./pair { Pair }
import ./state { database, Outcome, State }
import ./trays { Totals }

pub fn add_routes(edit router: http.Router<Text>) {
  router.write("POST /rounds/:id/close", close)
  router.read("GET /rounds/:id/results", show)
}

fn close(coordinator: Staff<Text>, request: Request, id: Str) -> Response {
  database.write(request, coordinator, (state, tx) => {
    closing.close(edit state, tx, id)
    http.empty(204)
  })
}

data SampleView is Json { counts: Totals?, z: Score?, mark: Text }

spec fn SampleView.shows(self, counts: Totals?, mark: Mark) -> Bool {
  @counts == counts and match mark {
    :scored(score) => @z == score
    :missing | :excused | :not_counted => @z is none
  }
}

pub data OutcomeView { code: Text, grade: Grade, diagnosis: Diagnosis?, samples: Pair<SampleView> }
pub OutcomeView is Json

pub fn view(lots: Pair<Lot>, code: Str, outcome: Outcome) -> OutcomeView {
  claim result.code == code
  claim result.grade == grading.grade(lot.marks_now(lots, outcome.marks))
  claim result.diagnosis == grading.diagnose(lot.marks_now(lots, outcome.marks))
  claim result.samples.a.shows(outcome.counts.a, lot.marks_now(lots, outcome.marks).a)
  claim result.samples.b.shows(outcome.counts.b, lot.marks_now(lots, outcome.marks).b)

  (counts, marks) = (outcome.counts, lot.marks_now(lots, outcome.marks))
  samples = Pair.of(side => {
    mark = marks.at(side)
    SampleView { counts: counts.at(side), z: mark.score(), mark: describe(mark) }
  })

  OutcomeView { code, grade: grading.grade(marks), diagnosis: grading.diagnose(marks), samples }
}

fn describe(mark: Mark) -> Text {
  match mark {
    :scored(_) => mark.grade().name
    :missing => "missing"
    :excused => "excused"
    :not_counted => "not_counted"
  }
}

pub data Results is Json {
  seeds_sown: Int,
  lots: Pair<Lot>,
  your_code: Text?,
  labs: List<OutcomeView>,
}

fn show(caller: SignedIn<Text>, request: Request, id: Str) -> Results {
  viewer = access.viewer_for(caller)
  database.read(request, state => reply_to_show(viewer, state, id))
}

pub fn reply_to_show(viewer: Viewer, state: State, id: Str) -> Results {
  claim if succeeds {
    state.rounds.row(id) is some(round)
      and round.closed_at is not none
      and result.lots == round.lots
      and result.labs == views(state.outcomes, id, round.lots)
  }

  round = viewer.round(state, id)
  if not round.is_closed() {
    fail error.conflict("the results are sealed until closing", code: "sealed")
  }

  Results {
    seeds_sown: round.sowing.seeds(),
    lots: round.lots,
    your_code: if viewer.is_coordinator {
      none
    } else {
      viewer.entry(state, id, viewer.id).codes.lab
    },
    labs: views(state.outcomes, id, round.lots),
  }
}

// Shows each of the round's outcomes once, in the order of the codes, and nothing else.
fn views(
  outcomes: store.Table<(Text, Text), Outcome>,
  id: Str,
  lots: Pair<Lot>,
) -> List<OutcomeView> {
  claim every code: Text {
    outcomes.has((id, code)) == result.any(shown => shown.code == code)
  }

  claim every at in 1..result.size { result[at - 1].code < result[at].code }
  claim every shown in result {
    outcomes.row((id, shown.code)) is some(outcome) and shown == view(lots, shown.code, outcome)
  }

  outcomes.all().under(id).to_list().map((((_, code), outcome)) => view(lots, code, outcome))
}
