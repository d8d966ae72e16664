// The routes by which a coordinator packs the samples, follows who has reported and excuses them.
import json { Json }
import server/http { Request, Response, Staff }
import server/private_rows { Private }
import server/verbs { Verbs }
import ./access { Viewer }
import ./pair { Pair }
import ./state { database, report_key, State }

pub fn add_routes(edit router: http.Router<Text>) {
  router.read("GET /rounds/:id/entries", list)
  router.write("PUT /rounds/:id/entries/:lab/excused", set_excused)
}

data Packet is Json { code: Text, is_reported: Bool }

data EntryView is Json {
  lab: Text,
  name: Text,
  lab_code: Text,
  samples: Pair<Packet>,
  is_excused: Bool,
}

pub data Entries is Json { entries: List<EntryView> }

fn view(viewer: Viewer, state: State, round_id: Str, lab: Str) -> EntryView {
  entry = viewer.entry(state, round_id, lab)
  samples = Pair.of(side => Packet {
    code: entry.codes.samples.at(side),
    is_reported: state.reports.has(report_key(round_id, lab, side)),
  })

  EntryView {
    lab,
    name: viewer.lab(state, lab).name,
    lab_code: entry.codes.lab,
    samples,
    is_excused: entry.is_excused,
  }
}

// The coordinator packs from the view, so it has the codes that reports are filed by.
pub proof fn packets_have_their_own_codes(viewer: Viewer, state: State, round_id: Str, lab: Str) {
  claim if view(viewer, state, round_id, lab) returns shown {
    state.entry_of(round_id, lab) is some(entry)
      and shown.lab == lab
      and shown.samples.a.code == entry.codes.samples.a
      and shown.samples.b.code == entry.codes.samples.b
  }
}

fn list(coordinator: Staff<Text>, request: Request, id: Str) -> Entries {
  viewer = access.viewer_for(http.caller_of_staff(coordinator))
  database.read(request, state => reply_to_list(viewer, state, id))
}

pub fn reply_to_list(viewer: Viewer, state: State, id: Str) -> Entries {
  _ = viewer.round(state, id)
  entries = state.entries.all().under(id).keys().map(((_, lab)) => view(viewer, state, id, lab))
  Entries { entries: entries.sorted_by(entry => entry.name[..]) }
}

data Excuse is Json { is_excused: Bool }

fn set_excused(
  coordinator: Staff<Text>,
  request: Request,
  id: Str,
  lab: Str,
  excuse: Excuse,
) -> Response {
  database.write(request, coordinator, (state, tx) => {
    viewer = access.writer_for(tx)
    var entry = viewer.entry(state, id, lab)
    viewer.round(state, id).check_open()
    entry.is_excused = excuse.is_excused
    state.entries.put((id, lab), Private(lab, entry))
    http.json_of(200, view(viewer, state, id, lab))
  })
}
