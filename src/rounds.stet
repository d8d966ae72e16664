// The routes that open a round, show it and correct it.
import error
import json { Json }
import unicode
import server/http { Request, Response, SignedIn, Staff }
import server/private_rows { Private }
import server/verbs { Verbs }
import ./access { Viewer }
import ./codes
import ./consensus { min_reports }
import ./correction { Correction }
import ./deadline
import ./lot { Label, Lot }
import ./paging { Page, Wanted }
import ./pair { Pair }
import ./round { Round }
import ./state { database, Entry, State }
import ./trays { Sowing }

const max_labs = 1_000

pub fn add_routes(edit router: http.Router<Text>) {
  router.write("POST /rounds", open)
  router.read("GET /rounds", list)
  router.read("GET /rounds/:id", show)
  router.write("PATCH /rounds/:id", correct)
}

pub data RoundView is Json {
  id: Text,
  title: Text,
  due: Moment,
  sowing: Sowing,
  lots: Pair<Lot>?,
  closed_at: Moment?,
}

pub fn view(viewer: Viewer, id: Str, round: Round) -> RoundView {
  Round { title, due, sowing, closed_at, .. } = round
  RoundView { id, title, due, sowing, lots: viewer.read_lots(round), closed_at }
}

data NewRound is Json {
  title: Label,
  due: Moment,
  sowing: Sowing = Sowing {},
  lots: Pair<Label>,
  labs: List<Text>,
}

fn open(coordinator: Staff<Text>, request: Request, new: NewRound) -> Response {
  database.write(request, coordinator, (state, tx) => {
    check_labs(state, new.labs)
    deadline.check_first(new.due, tx.now)
    id = tx.new_id()
    lots = Pair.of(side => Lot { name: new.lots.at(side) })
    round = Round { title: new.title, due: new.due, sowing: new.sowing, lots }

    // If a lot could be issued twice, it could fail its check once and still count the other time.
    is_same_lot = unicode.name_key(new.lots.a) == unicode.name_key(new.lots.b)
    if is_same_lot or state.rounds.has_conflict(id, round) {
      fail error.conflict("a lot can only be issued once", code: "lot_used")
    }

    state.rounds.insert(id, round)
    for lab in new.labs { enter(edit state, id, lab) }
    http.json_of(201, view(access.writer_for(tx), id, round))
  })
}

fn check_labs(state: State, labs: [Text]) {
  error.check(
    min_reports <= labs.size <= max_labs,
    "a round needs {min_reports} to {max_labs} laboratories",
    code: "bad_labs",
  )

  error.check(Set.of(labs).size == labs.size, "a laboratory is listed twice", code: "bad_labs")
  error.check(
    labs.all(lab => state.labs.has(lab)),
    "a laboratory isn't registered",
    code: "bad_labs",
  )
}

// Issues a laboratory codes that nobody has had before.
fn enter(edit state: State, round_id: Str, lab: Str) {
  // They're saved just as they were drawn, so they say nothing about the laboratory.
  claim last codes.draw() returned drawn
    and state.entries.row((round_id, lab)) == Private(lab, Entry { codes: drawn })

  loop {
    entry = Private(lab, Entry { codes: codes.draw() })
    if not state.entries.has_conflict((round_id, lab), entry) {
      return state.entries.insert((round_id, lab), entry)
    }
  }
}

fn list(caller: SignedIn<Text>, request: Request, wanted: Wanted) -> Page<RoundView> {
  viewer = access.viewer_for(caller)
  database.read(request, state => reply_to_list(viewer, state, wanted))
}

// The newest come first. A laboratory gets only the rounds that it's in.
pub fn reply_to_list(viewer: Viewer, state: State, wanted: Wanted) -> Page<RoundView> {
  ids = if viewer.is_coordinator {
    state.rounds.all().reversed().page(wanted.from, wanted.limit, (id, _) => copy id)
  } else {
    entries = state.entries.all_with_key(it => it.lab, viewer.id).reversed()
    entries.page(wanted.from, wanted.limit, ((id, _), _) => copy id)
  }

  Page { items: ids.items.map(id => reply_to_show(viewer, state, id)), next: ids.next }
}

fn show(caller: SignedIn<Text>, request: Request, id: Str) -> RoundView {
  viewer = access.viewer_for(caller)
  database.read(request, state => reply_to_show(viewer, state, id))
}

pub fn reply_to_show(viewer: Viewer, state: State, id: Str) -> RoundView {
  view(viewer, id, viewer.round(state, id))
}

fn correct(coordinator: Staff<Text>, request: Request, id: Str, given: Correction) -> Response {
  database.write(request, coordinator, (state, tx) => {
    viewer = access.writer_for(tx)
    round = correction.save(viewer, edit state, id, given, tx.now)
    http.json_of(200, view(viewer, id, round))
  })
}
