// The routes that store, list, send and delete files.
import error
import json { Json }
import server/attachments
import server/http { Created, Reply, Request, Response, SignedIn }
import server/rules
import server/verbs { Verbs }
import ./pages { Page }
import ./prices { max_file_bytes }
import ./state { database, Contents, Name }

pub fn add_routes(edit router: http.Router<Text>) {
  router.with(http.Options { max_body: max_file_bytes, stream_body: true }, group => {
    group.write_stream("POST /files", upload)
  })

  router.read("GET /files", list)
  router.read("GET /files/:id", show)
  router.stream("GET /files/:id/contents", download)
  router.write("DELETE /files/:id", delete)
}

data FileView is Json { id: Text, name: Text, size: Int, sha256: Text }

fn view(id: Str, contents: Contents) -> FileView {
  FileView {
    id,
    name: contents.name,
    size: contents.bytes.blob.size,
    sha256: contents.bytes.sha256,
  }
}

data NewFile is http.Query { name: Name }

fn upload(owner: SignedIn<Text>, edit out: http.Stream, request: Request, new: NewFile) {
  media_type = request.media_type() else "application/octet-stream"
  attachments.receive(
    request,
    rules.caller(owner),
    database.upload_folder(),
    max_file_bytes,
    edit out,
    database,
    (_, tx) => tx.user_id,
    (state, tx, bytes) => {
      id = tx.new_id()
      contents = Contents { name: new.name, media_type, bytes }
      state.contents.insert(id, contents)
      Created(view(id, contents)).respond()
    },
  )
}

fn list(_: SignedIn<Text>, request: Request, wanted: pages.Wanted) -> Page<FileView> {
  database.read(request, state => {
    Page(
      state.contents.all().page(wanted.cursor, wanted.limit, (id, contents) => view(id, contents))
    )
  })
}

fn show(_: SignedIn<Text>, request: Request, id: Str) -> FileView {
  database.read(request, state => view(id, error.found(state.contents.get(id))))
}

fn download(_: SignedIn<Text>, edit out: http.Stream, request: Request, id: Str) {
  contents = error.found(database.read(request, state => state.contents.get(id)))
  folder = database.upload_folder()
  attachments.send(request, folder, contents.bytes, contents.media_type, contents.name, edit out)
}

fn delete(owner: SignedIn<Text>, request: Request, id: Str) -> Response {
  database.write(request, owner, (state, _) => {
    if not state.contents.has(id) { fail error.not_found() }
    state.contents.remove(id)
    http.empty(204)
  })
}
