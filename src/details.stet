// A file's details, as the routes send them.
import json { Json }
import time { Date }
import ./state { Contents }
import ./tracked { TrackedFile }
import ./usage { Now }

pub data FileView {
  id: Text,
  name: Text,
  size: Int,
  sha256: Text,
  instant: Bool,
  class: Text,
  uploaded: Date,
  last_used: Date,
  ready_at: Moment?,  // while it's being retrieved
}

pub FileView is Json { writes_null = true }

pub fn view(tracked: TrackedFile, contents: Contents, now: Now) -> FileView {
  claim result.id == tracked.id and result.name == tracked.name()
  claim result.size == tracked.file.size and result.sha256 == contents.bytes.sha256
  claim result.uploaded == tracked.file.uploaded and result.last_used == tracked.file.last_used
  claim result.class == tracked.file.prices.classes[tracked.tier(now.today).class].name
  claim result.instant == tracked.file.is_instant and result.ready_at == tracked.file.awaited(now)

  file = tracked.file
  FileView {
    id: tracked.id,
    name: tracked.name(),
    size: file.size,
    sha256: contents.bytes.sha256,
    instant: file.is_instant,
    class: file.prices.classes[tracked.tier(now.today).class].name,
    uploaded: file.uploaded,
    last_used: file.last_used,
    ready_at: file.awaited(now),
  }
}
