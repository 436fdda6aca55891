// The routes that show deposits and download them.
import error
import server/attachments
import server/http { IfSignedIn, Request, Response, SignedIn }
import server/verbs { Verbs }
import ./access { Viewer }
import ./deposit { Document }
import ./report_views { ReportView }
import ./state { database, State }
import ./views { DepositView }

pub fn add_routes(edit router: http.Router<Text>) {
  router.read("GET /deposits/:id", show)
  router.read("GET /deposits/:id/report", show_report)
  router.read("GET /deposits/:id/text", send_text)
  router.stream("GET /deposits/:id/document", send_document)
}

fn show(asker: IfSignedIn<Text>, request: Request, id: Str) -> DepositView {
  database.read(request, state => deposit_for(state, access.visitor(asker), id))
}

fn show_report(caller: SignedIn<Text>, request: Request, id: Str) -> ReportView {
  database.read(request, state => report_for(state, access.member(caller), id))
}

fn send_text(asker: IfSignedIn<Text>, request: Request, id: Str) -> Response {
  database.read(request, state => http.text(200, text_for(state, access.visitor(asker), id)))
}

fn send_document(asker: IfSignedIn<Text>, edit out: http.Stream, request: Request, id: Str) {
  document = database.read(request, state => document_for(state, access.visitor(asker), id))
  folder = database.upload_folder()
  attachments.send(
    request,
    folder,
    document.file,
    "application/octet-stream",
    document.name,
    edit out,
  )
}

// privacy.stet proves that these four give nothing away, so put any new logic here and not in a
// handler.
pub fn deposit_for(state: State, viewer: Viewer, id: Str) -> DepositView {
  views.of_deposit(state, viewer, id, access.find(state, viewer, id))
}

pub fn report_for(state: State, viewer: Viewer, id: Str) -> ReportView {
  (deposit, report) = access.find_report(state, viewer, id)
  report_views.of_report(state, viewer, deposit, report)
}

pub fn text_for(state: State, viewer: Viewer, id: Str) -> Text {
  _ = access.find(state, viewer, id)
  error.found(state.texts.get(id))
}

pub fn document_for(state: State, viewer: Viewer, id: Str) -> Document {
  error.found(access.find(state, viewer, id).document)
}
