// The routes that close a round and publish its results, in which a laboratory is only a code.
import error
import json { Json }
import server/http { Request, Response, SignedIn, Staff }
import server/verbs { Verbs }
import ./access
import ./closing
import ./grading { Diagnosis, Grade, Mark, Score }
import ./lot { Lot }
import ./pair { Pair }
import ./state { database, Outcome }
import ./trays { Totals }

pub fn add_routes(edit router: http.Router<Text>) {
  router.write("POST /rounds/:id/close", close)
  router.read("GET /rounds/:id/results", show)
}

fn close(coordinator: Staff<Text>, request: Request, id: Str) -> Response {
  database.write(request, coordinator, (state, tx) => {
    closing.close(edit state, tx, id)
    http.empty(204)
  })
}

data SampleView is Json { counts: Totals?, z: Score?, mark: Text }

pub data OutcomeView { code: Text, grade: Grade, diagnosis: Diagnosis?, samples: Pair<SampleView> }
pub OutcomeView is Json

pub fn view(code: Str, outcome: Outcome) -> OutcomeView {
  Outcome { counts, marks } = outcome
  samples = Pair.of(side => {
    mark = marks.at(side)
    SampleView { counts: counts.at(side), z: mark.score(), mark: describe(mark) }
  })

  OutcomeView { code, grade: grading.grade(marks), diagnosis: grading.diagnose(marks), samples }
}

fn describe(mark: Mark) -> Text {
  match mark {
    :scored(_) => mark.grade().name
    :missing => "missing"
    :excused => "excused"
    :not_counted => "not_counted"
  }
}

data Results is Json { seeds_sown: Int, lots: Pair<Lot>, your_code: Text?, labs: List<OutcomeView> }

fn show(caller: SignedIn<Text>, request: Request, id: Str) -> Results {
  viewer = access.viewer_for(caller)
  database.read(request, state => {
    round = viewer.round(state, id)
    if not round.is_closed() {
      fail error.conflict("the results are sealed until closing", code: "sealed")
    }

    Results {
      seeds_sown: round.sowing.seeds(),
      lots: round.lots,
      your_code: if viewer.is_coordinator {
        none
      } else {
        viewer.entry(state, id, viewer.id).codes.lab
      },
      labs: state.outcomes.all()
        .under(id)
        .to_list()
        .map((((_, code), outcome)) => view(code, outcome)),
    }
  })
}
