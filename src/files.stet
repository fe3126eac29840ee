// The routes that store, list, rename, mark and delete files. downloads.stet sends them.
import error
import json { Json }
import server/attachments
import server/http { Created, Reply, Request, Response, SignedIn }
import server/rules as store_rules
import server/verbs { Verbs }
import ./details { FileView, view }
import ./names { Name }
import ./pages { Page }
import ./prices { max_file_bytes }
import ./state { database, Contents, State }
import ./tracked { NotReady }
import ./usage { File, Now }

pub fn add_routes(edit router: http.Router<Text>) {
  // An upload may wait 20 s for deleted files to be freed, and it uses CPU time whenever it wakes
  // to look. So its limit is more than it could use in the whole wait.
  router.with(http.Options { max_body: max_file_bytes, stream_body: true, cpu: 30s }, group => {
    group.write_stream("POST /files", upload)
  })

  router.read("GET /files", list)
  router.read("GET /files/:id", show)
  router.write("PATCH /files/:id", patch)
  router.write("DELETE /files/:id", delete)
}

data NewFile is http.Query { name: Name, instant: Bool = false }

fn upload(owner: SignedIn<Text>, edit out: http.Stream, request: Request, new: NewFile) {
  media_type = request.header("content-type") else "application/octet-stream"
  attachments.receive(
    request,
    store_rules.caller(owner),
    database.upload_folder(),
    max_file_bytes,
    edit out,
    database,
    (_, tx) => tx.user_id,
    (state, tx, bytes) => {
      now = state.now(tx.now)
      file = File {
        first_name: new.name,
        size: bytes.blob.size,
        prices: state.prices,
        is_instant: new.instant,
        uploaded: now.today,
        last_used: now.today,
      }

      contents = Contents { media_type, bytes }
      id = tx.new_id()
      state.files.insert(id, file)
      state.contents.insert(id, contents)
      Created(view(state.track(id, file), contents, now)).respond()
    },
  )
}

fn list(_: SignedIn<Text>, request: Request, wanted: pages.Wanted) -> Page<FileView> {
  clock = Clock.now()
  database.read(request, state => {
    (timeline, now) = (state.timeline(), state.now(clock))
    Page(state.contents.all().page(wanted.cursor, wanted.limit, (id, contents) => {
      view(state.track_under(timeline, id, state.kept_file(id)), contents, now)
    }))
  })
}

fn show(_: SignedIn<Text>, request: Request, id: Str) -> FileView {
  clock = Clock.now()
  database.read(request, state => {
    (file, contents) = error.found(state.kept(id))
    view(state.track(id, file), contents, state.now(clock))
  })
}

// Whatever is left out stays as it is.
data Changes { name: Name? = none, instant: Bool? = none }
Changes is Json { null_is_none = false }

fn patch(owner: SignedIn<Text>, request: Request, id: Str, wanted: Changes) -> Response {
  if wanted.name is none and wanted.instant is none {
    fail error.with_field(error.bad_request("is needed, unless there's a name"), "instant")
  }

  database.write(request, owner, (state, tx) => {
    (found, contents) = error.found(state.kept(id))
    now = state.now(tx.now)
    file = change_file(edit state, id, found, wanted, now) catch NotReady(_) {
      fail error.conflict(
        "Download the file, and mark it once it has been retrieved.",
        code: "not_ready",
      )
    }

    http.json_of(200, view(state.track(id, file), contents, now))
  })
}

// Saves the changes, and returns the file as they leave it.
fn change_file(edit state: State, id: Str, found: File, wanted: Changes, now: Now) -> File {
  require found.deleted is none

  // A rename isn't a use, and leaves the contents alone.
  claim identical(state.contents, old state.contents)
  claim if wanted.instant is none {
    succeeds
      and result == found
      and identical(state.files, old state.files)
      and identical(state.spells, old state.spells)
  }

  // If the mark is refused, the name stays too.
  claim if fails { identical(state, old state) }
  claim if succeeds and wanted.instant is some(is_instant) {
    result.is_instant == is_instant and state.files.row(id) == result
  }

  var file = found
  if wanted.instant is some(is_instant) {
    var tracked = state.track(id, file)
    ended = tracked.mark(is_instant, now)
    file = tracked.file
    state.save_use(id, file, ended)
  }

  if wanted.name is some(name) { state.rename(id, file, name, now.today) }
  file
}

fn delete(owner: SignedIn<Text>, request: Request, id: Str) -> Response {
  database.write(request, owner, (state, tx) => {
    tx.allow_when_full()
    (file, _) = error.found(state.kept(id))
    state.files.put(id, File { ..file, deleted: state.today(tx.now) })
    state.contents.remove(id)
    http.empty(204)
  })
}
