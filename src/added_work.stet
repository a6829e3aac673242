// The route that adds work to a packet.
import server/http { Request, Response, Staff }
import server/verbs { Verbs }
import ./access
import ./history { AddedWork }
import ./state { database }
import ./views { packet_view }

pub fn add_routes(edit router: http.Router<Text>) {
  router.write("POST /packets/:id/add-work", add_work)
}

fn add_work(caller: Staff<Text>, request: Request, id: Str, sent: AddedWork) -> Response {
  database.write(request, caller, (state, tx) => {
    var reworked = access.packet_to_rework(state, tx, id)
    reworked.add_work(state.find_route(sent.route))
    state.record(edit tx, id, reworked, :add_work(sent))
    http.json_of(200, packet_view(state, access.writer(tx), id, reworked))
  })
}
