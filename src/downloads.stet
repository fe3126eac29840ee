// The route that sends a file. It first gives any answer that needs no bytes, then counts the
// download as a use, and then sends the file if it's ready.
import error
import system
import server/attachments
import server/http { Request, Response, SignedIn }
import server/verbs { Verbs }
import ./details
import ./state { database, Contents }

pub fn add_routes(edit router: http.Router<Text>) {
  router.write_stream("GET /files/:id/contents", download)  // It saves the use.
}

fn download(owner: SignedIn<Text>, edit out: http.Stream, request: Request, id: Str) {
  attachment = find_attachment(id)
  if attachment.answer_without_bytes(request, edit out) { return }

  match count_as_use(owner, id) {
    :ready => {}
    :retrieving(reply) => return out.send(reply)

    // The file matters more than its simulated fee or delay.
    :no_room => http.add_response_header("use-saved", "false")
  }

  attachment.send(request, edit out) catch e {
    // The bytes may have been deleted since they were looked up.
    fail if database.state().contents.has(id) { e } else { error.not_found() }
  }
}

// A file's contents, and the name that they're sent under.
data Attachment { name: Text, contents: Contents }

fn find_attachment(id: Str) -> Attachment {
  state = database.state()
  (file, contents) = error.found(state.kept(id))
  Attachment { name: state.name_of(id, file), contents }
}

fn Attachment.send(self, request: Request, edit out: http.Stream) {
  folder = database.upload_folder()
  attachments.send(request, folder, @contents.bytes, @contents.media_type, @name, edit out)
}

// Sends 304, or fails with 412 or 416, if the request's conditions or range call for that. Returns
// false, with nothing sent, if they call for any of the file.
//
// Only the library knows a file's tag, and it judges the conditions as it sends. So this has it
// send with no access to the disk, where it can give just the answers that need no bytes. That
// relies on it judging the conditions before it opens the file, which its docs don't promise. The
// test "in any class, a download is a use just when its conditions and range call for bytes", in
// downloads.tests, fails if that changes.
fn Attachment.answer_without_bytes(self, request: Request, edit out: http.Stream) -> Bool {
  with Fs, Disk = system.Off {} {
    @send(request, edit out) catch error.Error { cause: :denied, .. } { return false }
  }

  true
}

type UseOutcome =
  | ready
  | retrieving(Response)  // the 202 to send until the file has arrived
  | no_room               // in memory or on disk, so nothing was saved

// A use may take from the store's reserve on a full disk. It leaves the reserve alone when memory
// is full, since sending files needs that memory.
fn count_as_use(owner: SignedIn<Text>, id: Str) -> UseOutcome {
  {
    // Only a full disk has the cause `:full`.
    bring_back(owner, id, may_use_reserve: false) catch error.Error { cause: :full, .. } {
      bring_back(owner, id, may_use_reserve: true)
    }
  } catch error.Error { status: 507, .. } {
    :no_room  // Any other 507 means that memory is full, or that the disk's reserve is used up too.
  }
}

// Brings the file back to the first class, in one change to the store.
fn bring_back(owner: SignedIn<Text>, id: Str, may_use_reserve: Bool) -> UseOutcome {
  database.change(owner, (state, tx) => {
    if may_use_reserve { tx.allow_when_full() }
    (file, contents) = error.found(state.kept(id))
    now = state.now(tx.now)
    var tracked = state.track(id, file)
    ended = tracked.use(now)
    state.save_use(id, tracked.file, ended)

    ready_at = tracked.file.awaited(now) else return UseOutcome.ready
    seconds = (ready_at - now.clock).ms().ceil_div(1000)
    reply = http.json_of(202, details.view(tracked, contents, now))
    :retrieving(reply.header("retry-after", "{seconds}"))
  })
}
