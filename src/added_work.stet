// The route that adds work to a packet.
import server/http { Request, Response, Staff }
import server/verbs { Verbs }
import ./access
import ./history { AddedWork }
import ./state { database }
import ./views { packet_view }

pub fn add_routes(edit router: http.Router<Text>) {
  router.write("POST /packets/:id/add-work", add_work)
}

fn add_work(caller: Staff<Text>, request: Request, id: Str, sent: AddedWork) -> Response {
  database.write(request, caller, (state, tx) => {
    var reworked = access.packet_to_rework(state, tx, id)
    reworked.check_takes_work()  // A wrong stage is refused before an unknown operation.
    reworked.add_work(state.route_of(sent.route))
    state.record(edit tx, id, reworked, :add_work(sent))
    http.json_of(200, packet_view(state, access.writer(tx), id, reworked))
  })
}
