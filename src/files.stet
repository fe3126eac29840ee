// The routes that store files.
import json { Json }
import server/attachments
import server/http { Created, Reply, Request, SignedIn }
import server/rules
import server/verbs { Verbs }
import ./state { database, Contents, Name }

const max_file_bytes = 1 << 30

pub fn add_routes(edit router: http.Router<Text>) {
  router.with(http.Options { max_body: max_file_bytes, stream_body: true }, group => {
    group.write_stream("POST /files", upload)
  })
}

data FileView is Json { id: Text, name: Text, size: Int, sha256: Text }

data NewFile is http.Query { name: Name }

fn upload(owner: SignedIn<Text>, edit out: http.Stream, request: Request, new: NewFile) {
  media_type = request.media_type() else "application/octet-stream"
  attachments.receive(
    request,
    rules.caller(owner),
    database.upload_folder(),
    max_file_bytes,
    edit out,
    database,
    (_, tx) => tx.user_id,
    (state, tx, bytes) => {
      id = tx.new_id()
      state.contents.insert(id, Contents { name: new.name, media_type, bytes })
      Created(FileView { id, name: new.name, size: bytes.blob.size, sha256: bytes.sha256 })
        .respond()
    },
  )
}
