// The routes by which a laboratory sees its samples and reports on them.
import error
import json { Json }
import server/http { Request, Response, SignedIn }
import server/private_rows { Private }
import server/saved_state { Tx }
import server/verbs { Verbs }
import ./access { Viewer }
import ./pair { Side }
import ./state { database, Report, report_key, State }
import ./trays { Sowing, Tray }

pub fn add_routes(edit router: http.Router<Text>) {
  router.read("GET /rounds/:id/samples", list)
  router.write("PUT /rounds/:id/samples/:code", save_report)
}

// `trays` is left out until there's a report, and `lot` until closing.
pub data Sample is Json { code: Text, lot: Side? = none, trays: List<Tray>? }
pub data Samples is Json { lab_code: Text, samples: List<Sample> }

fn list(caller: SignedIn<Text>, request: Request, id: Str) -> Samples {
  viewer = access.viewer_for(caller)
  database.read(request, state => reply_to_list(viewer, state, id))
}

pub fn reply_to_list(viewer: Viewer, state: State, id: Str) -> Samples {
  // Until closing, neither a field nor their order says which sample is from which lot.
  claim if succeeds {
    result.samples.size == 2 and result.samples[0].code <= result.samples[1].code
  }

  claim if succeeds and state.rounds.row(id)?.closed_at is none {
    every sample in result.samples { sample.lot is none }
  }

  // After it, each is shown with the lot that it really came from.
  claim if succeeds and state.rounds.row(id)?.closed_at is not none {
    every sample in result.samples {
      sample.lot is some(side)
        and state.entry_of(id, viewer.id)?.codes.samples.at(side) == sample.code
    }
  }

  codes = viewer.entry(state, id, viewer.id).codes
  is_closed = viewer.round(state, id).is_closed()
  samples = Side.all.map(side => Sample {
    code: codes.samples.at(side),
    lot: if is_closed { side } else { none },
    trays: viewer.own_report(state, id, side)?.trays,
  })

  // In the order of the lots, they'd tell two laboratories which of their samples match.
  Samples { lab_code: codes.lab, samples: samples.sorted_by(sample => sample.code[..]) }
}

data NewReport is Json { trays: List<Tray> }

// A second report on a sample replaces the first.
fn save_report(
  caller: SignedIn<Text>,
  request: Request,
  id: Str,
  code: Str,
  new: NewReport,
) -> Response {
  database.write(request, caller, (state, tx) => {
    http.json_of(200, file_report(edit state, tx, id, code, new.trays))
  })
}

fn file_report(edit state: State, tx: Tx, id: Str, code: Str, trays: [Tray]) -> Sample {
  // It's saved as it was sent, under the lot that the coordinator packed with this code.
  claim if succeeds {
    any side: Side {
      state.entry_of(id, tx.user_id)?.codes.samples.at(side) == code
        and state.reports.row(report_key(id, tx.user_id, side))
          == Private(tx.user_id, Report { trays })
    }
  }

  // The receipt doesn't say which lot that is.
  claim if succeeds { result == Sample { code, lot: none, trays } }

  side = check_report(access.writer_for(tx), state, id, code, trays, tx.now)
  state.reports.put(report_key(id, tx.user_id, side), Private(tx.user_id, Report { trays }))
  Sample { code, trays }
}

// Makes every refusal of a report, and returns the lot that it's on.
pub fn check_report(
  viewer: Viewer,
  state: State,
  id: Str,
  code: Str,
  trays: [Tray],
  now: Moment,
) -> Side {
  samples = viewer.entry(state, id, viewer.id).codes.samples
  side = error.found(Side.all.first_where(side => samples.at(side) == code))
  round = viewer.round(state, id)
  round.check_open()
  if round.is_past_due(now) {
    fail error.conflict("the deadline has passed", code: "past_due")
  }

  check_counts(round.sowing, trays)
  side
}

// A refusal is logged, so it doesn't repeat any of the counts.
fn check_counts(sowing: Sowing, trays: [Tray]) {
  miscount = sowing.miscount(trays) else return
  match miscount {
    :wrong_number_of_trays =>
      fail error.bad_request("the number of trays has to be {sowing.trays}", code: "bad_counts")
    :wrong_sum(tray) => fail error.bad_request(
      "tray {tray} doesn't add up to the {sowing.seeds_per_tray} seeds sown",
      code: "bad_counts",
    )
  }
}
