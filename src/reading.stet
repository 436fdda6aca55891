// The routes that show deposits and download them.
import error
import server/attachments
import server/http { IfSignedIn, Request, Response, SignedIn }
import server/verbs { Verbs }
import ./access
import ./report_views { ReportView }
import ./state { database }
import ./views { DepositView }

pub fn add_routes(edit router: http.Router<Text>) {
  router.read("GET /deposits/:id", show)
  router.read("GET /deposits/:id/report", show_report)
  router.read("GET /deposits/:id/text", send_text)
  router.stream("GET /deposits/:id/document", send_document)
}

fn show(asker: IfSignedIn<Text>, request: Request, id: Str) -> DepositView {
  viewer = access.visitor(asker)
  database.read(request, state => views.of_deposit(viewer, id, access.find(state, viewer, id)))
}

fn show_report(caller: SignedIn<Text>, request: Request, id: Str) -> ReportView {
  viewer = access.member(caller)
  database.read(request, state => {
    (deposit, report) = access.find_report(state, viewer, id)
    report_views.of_report(state, viewer, deposit.owner, report)
  })
}

fn send_text(asker: IfSignedIn<Text>, request: Request, id: Str) -> Response {
  database.read(request, state => {
    _ = access.find(state, access.visitor(asker), id)
    http.text(200, error.found(state.texts.get(id)))
  })
}

fn send_document(asker: IfSignedIn<Text>, edit out: http.Stream, request: Request, id: Str) {
  deposit = database.read(request, state => access.find(state, access.visitor(asker), id))
  document = error.found(deposit.document)
  folder = database.upload_folder()
  attachments.send(
    request,
    folder,
    document.file,
    "application/octet-stream",
    document.name,
    edit out,
  )
}
