// The routes for valve cards, pipe drawings and site photos.
import error
import format
import json { Json }
import url
import server/attachments
import server/http { Request, Response, SignedIn }
import server/rules
import server/verbs { Verbs }
import ./archive { Document, FileId, FileKind, FileName }
import ./network { AssetId }
import ./refusals
import ./roles { check_records_staff, RecordsStaff }
import ./state { database, State }
import ./views { PageRequest }

const max_file_bytes = 1 << 30

// Every file counts against one quota, since it belongs to the utility and not to its uploader.
const quota_owner = "records"

pub const quota = attachments.Options {
  max_bytes_per_owner: 1 << 42,
  max_files_per_owner: 2_000_000,
}

pub fn add_routes(edit router: http.Router<Text>) {
  uploads = http.Options { max_body: max_file_bytes, stream_body: true, time_limit: 2h }
  router.with(uploads, group => group.write_stream("POST /files", upload))
  router.read("GET /files", list)
  router.read("GET /files/:id", show)
  router.stream("GET /files/:id/contents", download)
  router.write("DELETE /files/:id", remove)
  router.write("PUT /assets/:id/files/:file", link)
  router.write("DELETE /assets/:id/files/:file", unlink)
}

data FileView is Json {
  id: FileId,
  name: FileName,
  kind: FileKind,
  bytes: Size,
  assets: List<AssetId>,
}

fn view_of(state: State, id: FileId, document: Document) -> FileView {
  Document { name, kind, contents } = document
  FileView { id, name, kind, bytes: contents.blob.size, assets: state.archive.assets_of(id) }
}

fn view_by_id(state: State, id: FileId) -> FileView {
  view_of(state, id, error.found(state.archive.documents.get(id)))
}

data Upload is http.Query { name: FileName, kind: FileKind, asset: List<AssetId> = [] }

const upload_fields: List<Str> = format.names_of<Upload, http.InQuery>()

// The library ignores a query's unknown fields, so a misspelled `asset` would lose its link. This
// comes before the query is read, so that a misspelled `name` or `kind` is reported as one too.
fn check_field_names(request: Request) {
  query = request.target().cut('?').1 else ""
  if url.parse_query(query).first_where(field => not upload_fields.has(field.name)) is some(field) {
    refusal = error.bad_request("isn't a known field", code: "unknown_name")
    fail error.with_field(refusal, field.name)
  }
}

fn upload(staff: RecordsStaff, edit out: http.Stream, request: Request, query: http.Later<Upload>) {
  check_field_names(request)
  sent = query.read()
  attachments.receive(
    request,
    rules.caller(staff.caller),
    database.upload_folder(),
    max_file_bytes,
    edit out,
    database,
    // This runs before the body is read, and again in the change that saves it.
    (state, _) => {
      check_assets_exist(state, sent.asset)
      quota_owner
    },
    (state, tx, contents) => {
      check_records_staff(tx)
      check_assets_exist(state, sent.asset)  // A proof doesn't know that the test above has run.

      // An empty card would make a pack look complete, and tell the crew nothing.
      error.check(contents.blob.size > 0, "the file is empty", code: "empty_file")
      is_new = not state.archive.documents.has(archive.id_of(contents))
      id = state.archive.save(sent.name, sent.kind, contents, sent.asset)
        else fail refusals.other_kind("kind")

      http.json_of(if is_new { 201 } else { 200 }, view_by_id(state, id))
    },
  )
}

fn check_assets_exist(state: State, assets: [AssetId]) {
  if not assets.all(asset => state.network.assets.has(asset)) { fail refusals.unknown_asset() }
}

data FilePage is Json { files: List<FileView>, next: Text? }

fn list(_: SignedIn<Text>, request: Request, wanted: PageRequest) -> FilePage {
  database.read(request, state => {
    rows = state.archive.documents.all()
    page = rows.page(wanted.from, wanted.limit, (id, document) => view_of(state, id, document))
    FilePage { files: page.items, next: page.next }
  })
}

fn show(_: SignedIn<Text>, request: Request, id: FileId) -> FileView {
  database.read(request, state => view_by_id(state, id))
}

// Another request may replace or remove the stored copy after it's looked up here, and before it's
// opened. If nothing has been sent yet, the download then looks again.
fn download(_: SignedIn<Text>, edit out: http.Stream, request: Request, id: FileId) {
  loop {
    document = database.read(request, state => error.found(state.archive.documents.get(id)))
    attachments.send(
      request,
      database.upload_folder(),
      document.contents,
      "application/octet-stream",
      document.name,
      edit out,
    ) catch failure {
      is_stale = database.state().archive.documents.get(id)?.contents != document.contents
      if is_stale and out.status() == 0 { continue }
      fail failure
    }

    return
  }
}

fn remove(staff: RecordsStaff, request: Request, id: FileId) -> Response {
  database.write(request, staff.caller, (state, tx) => {
    check_records_staff(tx)
    if not state.archive.documents.has(id) { fail error.not_found() }
    state.archive.remove(id)
    http.empty(204)
  })
}

fn link(staff: RecordsStaff, request: Request, id: AssetId, file: FileId) -> Response {
  database.write(request, staff.caller, (state, tx) => {
    check_records_staff(tx)
    if not state.network.assets.has(id) or not state.archive.documents.has(file) {
      fail error.not_found()
    }

    state.archive.link(id, file)
    http.empty(204)
  })
}

fn unlink(staff: RecordsStaff, request: Request, id: AssetId, file: FileId) -> Response {
  database.write(request, staff.caller, (state, tx) => {
    check_records_staff(tx)
    if not state.archive.links.has((id, file)) { fail error.not_found() }
    state.archive.unlink(id, file)
    http.empty(204)
  })
}
