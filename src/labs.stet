// The routes for the register of laboratories.
import json { Json }
import server/auth
import server/http { Request, Response, Staff }
import server/members
import server/password_reset
import server/private_rows { Private }
import server/verbs { Verbs }
import ./state { database, Lab }

pub fn add_routes(edit router: http.Router<Text>) { router.write("POST /labs", register) }

data NewLab is Json { name: Text }
data Registered is Json { id: Text, name: Text }

// The laboratory chooses its own password with the invitation, so the coordinator never knows it.
fn register(coordinator: Staff<Text>, request: Request, new: NewLab) -> Response {
  invitation = auth.new_token()
  database.write(request, coordinator, (state, tx) => {
    permission = members.as_staff(coordinator)
    member = password_reset.invite_by_hand(edit tx, new.name, invitation, permission, database)
    state.labs.put(member.id, Private(member.id, Lab { name: member.name }))
    http.json_of(201, Registered { id: member.id, name: member.name })
      .with_token("invitation", invitation)
  })
}
