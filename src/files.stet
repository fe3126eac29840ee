// The routes that store, list, send, rename, mark and delete files.
import error
import json { Json }
import system
import time { Date }
import server/attachments
import server/http { Created, Reply, Request, Response, SignedIn }
import server/rules as store_rules
import server/verbs { Verbs }
import ./names { Name }
import ./pages { Page }
import ./prices { max_file_bytes }
import ./state { database, Contents, State }
import ./tracked { NotReady, TrackedFile }
import ./usage { File, Now }

pub fn add_routes(edit router: http.Router<Text>) {
  // An upload may wait 20 s for deleted files to be freed, and it uses CPU time whenever it wakes
  // to look. So its limit is more than it could use in the whole wait.
  router.with(http.Options { max_body: max_file_bytes, stream_body: true, cpu: 30s }, group => {
    group.write_stream("POST /files", upload)
  })

  router.read("GET /files", list)
  router.read("GET /files/:id", show)
  router.write_stream("GET /files/:id/contents", download)  // It records the use.
  router.write("PATCH /files/:id", patch)
  router.write("DELETE /files/:id", delete)
}

data FileView {
  id: Text,
  name: Text,
  size: Int,
  sha256: Text,
  instant: Bool,
  class: Text,
  uploaded: Date,
  last_used: Date,
  ready_at: Moment?,  // while it's being retrieved
}

FileView is Json { writes_null = true }

fn view(tracked: TrackedFile, contents: Contents, now: Now) -> FileView {
  claim result.id == tracked.id and result.name == tracked.name()
  claim result.size == tracked.file.size and result.sha256 == contents.bytes.sha256
  claim result.uploaded == tracked.file.uploaded and result.last_used == tracked.file.last_used
  claim result.class == tracked.file.prices.classes[tracked.tier(now.today).class].name
  claim result.instant == tracked.file.is_instant and result.ready_at == tracked.file.awaited(now)

  file = tracked.file
  FileView {
    id: tracked.id,
    name: tracked.name(),
    size: file.size,
    sha256: contents.bytes.sha256,
    instant: file.is_instant,
    class: file.prices.classes[tracked.tier(now.today).class].name,
    uploaded: file.uploaded,
    last_used: file.last_used,
    ready_at: file.awaited(now),
  }
}

data NewFile is http.Query { name: Name, instant: Bool = false }

fn upload(owner: SignedIn<Text>, edit out: http.Stream, request: Request, new: NewFile) {
  media_type = request.header("content-type") else "application/octet-stream"
  attachments.receive(
    request,
    store_rules.caller(owner),
    database.upload_folder(),
    max_file_bytes,
    edit out,
    database,
    (_, tx) => tx.user_id,
    (state, tx, bytes) => {
      now = state.now(tx.now)
      file = File {
        first_name: new.name,
        size: bytes.blob.size,
        prices: state.prices,
        is_instant: new.instant,
        uploaded: now.today,
        last_used: now.today,
      }

      contents = Contents { media_type, bytes }
      id = tx.new_id()
      state.files.insert(id, file)
      state.contents.insert(id, contents)
      Created(view(state.track(id, file), contents, now)).respond()
    },
  )
}

fn list(_: SignedIn<Text>, request: Request, wanted: pages.Wanted) -> Page<FileView> {
  clock = Clock.now()
  database.read(request, state => {
    timeline = state.timeline()
    Page(state.contents.all().page(wanted.cursor, wanted.limit, (id, _) => {
      (file, contents) = try state.kept(id)
      view(state.track_under(timeline, id, file), contents, state.now(clock))
    }))
  })
}

fn show(_: SignedIn<Text>, request: Request, id: Str) -> FileView {
  clock = Clock.now()
  database.read(request, state => {
    (file, contents) = error.found(state.kept(id))
    view(state.track(id, file), contents, state.now(clock))
  })
}

// Sends the file, or 202 while it's being retrieved from a class with a delay.
fn download(owner: SignedIn<Text>, edit out: http.Stream, request: Request, id: Str) {
  (name, contents) = name_and_contents(id)

  // A request that calls for no bytes isn't a use.
  if answer_without_bytes(request, name, contents, edit out) { return }

  not_yet = record_use(owner, id) catch error.Error { status: 507, .. } {
    // The file matters more than its simulated fee or delay. A 507 means that nothing was saved.
    http.add_response_header("use-saved", "false")
    none
  }

  if not_yet is some(reply) { return out.send(reply) }
  send(request, name, contents, edit out) catch e {
    // The bytes may have been deleted since they were looked up.
    fail if database.state().contents.has(id) { e } else { error.not_found() }
  }
}

fn name_and_contents(id: Str) -> (Text, Contents) {
  state = database.state()
  (file, contents) = error.found(state.kept(id))
  (state.name_of(id, file), contents)
}

fn send(request: Request, name: Str, contents: Contents, edit out: http.Stream) {
  folder = database.upload_folder()
  attachments.send(request, folder, contents.bytes, contents.media_type, name, edit out)
}

// Sends 304, or fails with 412 or 416, if the request's conditions or range call for that. Returns
// false, with nothing sent, if they call for any of the file.
//
// Only the library knows a file's tag, and it judges the conditions as it sends. So this has it
// send with no access to the disk, where it can give just the answers that need no bytes.
fn answer_without_bytes(
  request: Request,
  name: Str,
  contents: Contents,
  edit out: http.Stream,
) -> Bool {
  with Fs, Disk = system.Off {} {
    send(request, name, contents, edit out) catch error.Error { cause: :denied, .. } {
      return false
    }
  }

  true
}

// Saves a download's use. Returns the 202 to send if the file is still being retrieved.
fn record_use(owner: SignedIn<Text>, id: Str) -> Response? {
  // It may take from the store's reserve of disk, but not of memory, which sending files needs.
  save_use(owner, id, may_use_reserve: false) catch error.Error { cause: :full, .. } {
    save_use(owner, id, may_use_reserve: true)
  }
}

fn save_use(owner: SignedIn<Text>, id: Str, may_use_reserve: Bool) -> Response? {
  database.change(owner, (state, tx) => {
    if may_use_reserve { tx.allow_when_full() }
    (file, contents) = error.found(state.kept(id))
    now = state.now(tx.now)
    var tracked = state.track(id, file)
    ended = tracked.use(now)
    state.save_use(id, tracked.file, ended)

    ready_at = tracked.file.awaited(now) else return none
    seconds = (ready_at - now.clock).ms().ceil_div(1000)
    http.json_of(202, view(tracked, contents, now)).header("retry-after", "{seconds}")
  })
}

// Whatever is left out stays as it is.
data Changes { name: Name? = none, instant: Bool? = none }
Changes is Json { null_is_none = false }

fn patch(owner: SignedIn<Text>, request: Request, id: Str, wanted: Changes) -> Response {
  if wanted.name is none and wanted.instant is none {
    fail error.with_field(error.bad_request("is needed, unless there's a name"), "instant")
  }

  database.write(request, owner, (state, tx) => {
    (found, contents) = error.found(state.kept(id))
    now = state.now(tx.now)
    file = change_file(edit state, id, found, wanted, now) catch NotReady(_) {
      fail error.conflict(
        "Download the file, and mark it once it has been retrieved.",
        code: "not_ready",
      )
    }

    http.json_of(200, view(state.track(id, file), contents, now))
  })
}

// Saves the changes, and returns the file as they leave it.
fn change_file(edit state: State, id: Str, found: File, wanted: Changes, now: Now) -> File {
  require found.deleted is none

  // A rename isn't a use, and leaves the contents alone.
  claim identical(state.contents, old state.contents)
  claim if wanted.instant is none {
    succeeds
      and result == found
      and identical(state.files, old state.files)
      and identical(state.spells, old state.spells)
  }

  // If the mark is refused, the name stays too.
  claim if fails { identical(state, old state) }
  claim if succeeds and wanted.instant is some(is_instant) {
    result.is_instant == is_instant and state.files.row(id) == result
  }

  var file = found
  if wanted.instant is some(is_instant) {
    var tracked = state.track(id, file)
    ended = tracked.mark(is_instant, now)
    file = tracked.file
    state.save_use(id, file, ended)
  }

  if wanted.name is some(name) { state.rename(id, file, name, now.today) }
  file
}

fn delete(owner: SignedIn<Text>, request: Request, id: Str) -> Response {
  database.write(request, owner, (state, tx) => {
    tx.allow_when_full()
    (file, _) = error.found(state.kept(id))
    state.files.put(id, File { ..file, deleted: state.today(tx.now) })
    state.contents.remove(id)
    http.empty(204)
  })
}
