// Sends a file's contents, or the part of them that a request asks for. `attachments.send` judges a
// request's conditions only as it sends, by a tag that it keeps to itself. Here they're judged
// first, so that a download is known to send something before it's counted as a use.
import error
import server/blobs
import server/http { Request, Response }
import ./state { database, Contents }

pub type Portion = whole | part(first: Int, upto: Int)

// The contents never change, so their checksum is their tag for life.
fn version(contents: Contents) -> http.Version { http.Version { tag: contents.bytes.sha256 } }

// Returns what the request's conditions and range call for, which is none if the caller's copy is
// current. Fails with 412 or 416.
pub fn wanted(request: Request, contents: Contents) -> Portion? {
  size = contents.bytes.blob.size

  // A range counts only if the request says which version it's of. Without a size, it's ignored.
  names_version =
    request.header("if-range") is not none or (request.header("if-match") else "*") != "*"
  current = http.Version { ..version(contents), size: if names_version { size } else { none } }
  match request.check_preconditions(current) {
    :full => :whole
    :partial(first, upto) => :part(first, upto)
    :not_modified => none
    :precondition_failed => fail error.new(412, "the version doesn't match", code: "bad_condition")
    :unsatisfiable => fail http.range_error(size)
  }
}

fn tagged(take response: Response, contents: Contents) -> Response {
  response.header("etag", version(contents).etag()).header("cache-control", "private, no-store")
}

pub fn not_modified(contents: Contents) -> Response { tagged(http.empty(304), contents) }

// Returns the headers of a download under that name.
pub fn head(request: Request, contents: Contents, name: Str) -> Response {
  given = contents.media_type
  var response = http.user_file_download(given, name, [])

  // That replaces a type that a browser could run, such as HTML. Any other goes back word for word.
  if bare_type(response.get_header("content-type") else "") == bare_type(given) {
    response = http.any_type_download(request, given, name, [])
  }

  tagged(response, contents).header("accept-ranges", "bytes")
}

fn bare_type(media_type: Str) -> Text { media_type.cut(';').0.trim().lower_ascii() }

// Damaged bytes aren't sent. They make this fail, or cut the reply short if it has begun.
pub fn send(edit out: http.Stream, take head: Response, contents: Contents, portion: Portion) {
  blob = contents.bytes.blob
  (first, upto) = if portion is :part(from, end) { (from, end) } else { (0, blob.size) }
  out.send_with(head, body => {
    if portion is :whole {
      body.set_length(blob.size)
    } else {
      body.set_range(first, upto, blob.size)
    }

    blobs.read(database.upload_folder(), blob, first, upto, chunk => body.add(chunk))
  })
}
