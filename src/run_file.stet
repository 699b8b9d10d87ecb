// A full run is saved in a file of its own, which never changes. It has a frame of `Contents`, and
// then one for the messages' places, one for the logs, and one for each bucket of inboxes. People
// are spread over the buckets by a hash of their keys, so a reader fetches little but their own.
import bytes { Bytes }
import crc
import io
import ./frames { Damaged, Seal }
import ./journal { Place }
import ./pointers { Lists }
import ./run { Run }

const pointers_per_bucket = 1024

// `run_number` counts the store's runs from 0, and `places` says where each message is in the
// journal. The seal comes from the journal's fingerprint when the run filled, and is on each of its
// frames.
pub data FullRun { run_number: Size, seal: Seal, run: Run, places: List<Place> }

// Where each of the other frames starts, counting from the end of this one.
data Contents { run_number: Size, places_at: Size, logs_at: Size, buckets_at: Starts }

Contents is Bytes {
  is_saved = true
  run_number as "index"
  places_at as "offsets_at"
}

type Starts = List<Size> where it.size > 0

data Places { places: List<Place> = [] }

Places is Bytes {
  is_saved = true
  removed = ["offsets"]
}

fn path_of(folder: Path, run_number: Size) -> Path { "{folder}/run-{run_number.zero_pad(6)}" }

pub fn exists(folder: Path, run_number: Size) -> Bool { io.exists(path_of(folder, run_number)) }

// Saved runs depend on this, so changing it changes the format.
fn bucket_of(key: Str, bucket_count: Size) -> Size { Size(Int(crc.crc32c(0, key)) % bucket_count) }

fn buckets_of(inboxes: Lists) -> List<Lists> {
  // The bucket that a reader looks in has just the pointers that were written for them.
  claim result.size > 0 and every key: Text, number: Size {
    result[bucket_of(key, result.size)].holds(key, number) == inboxes.holds(key, number)
  }

  count = Size(inboxes.pointer_count() / pointers_per_bucket + 1)
  inboxes.split(count, key => bucket_of(key, count))
}

fn append<T: Bytes<bytes.Anywhere>>(edit body: List<u8>, value: T, seal: Seal) -> Size {
  start = body.size
  frames.put(edit body, value, seal)
  start
}

pub fn save(folder: Path, full: FullRun) {
  buckets = buckets_of(full.run.inboxes)
  var body = List<u8>(), start = List<u8>()
  places_at = append(edit body, Places { places: full.places }, full.seal)
  logs_at = append(edit body, full.run.logs, full.seal)
  buckets_at = buckets.map(bucket => append(edit body, bucket, full.seal))
  contents = Contents { run_number: full.run_number, places_at, logs_at, buckets_at }
  frames.put(edit start, contents, full.seal)
  io.save(path_of(folder, full.run_number), start + body)
}

pub type RunFile { file: io.File, seal: Seal, size: Size, body_start: Size, contents: Contents }

pub fn RunFile.open(folder: Path, run_number: Size, seal: Seal) -> RunFile {
  file = frames.open(path_of(folder, run_number), :run)
  size = file.size()
  body_start = frames.size_at(file, 0, size) else fail damage_to(file)
  contents = frames.read_at<Contents>(file, 0, size, seal) else fail damage_to(file)
  if contents.run_number != run_number { fail damage_to(file) }
  RunFile { file, seal, size, body_start, contents }
}

fn damage_to(file: io.File) -> Damaged { Damaged { kind: :run, path: file.name } }

// The part of the run that one person needs. Most other people's inboxes are left out.
pub fn RunFile.run_for(self, key: Str) -> Run {
  bucket_at = @contents.buckets_at[bucket_of(key, @contents.buckets_at.size)]
  Run { inboxes: @part<Lists>(bucket_at), logs: @part<Lists>(@contents.logs_at) }
}

pub fn RunFile.places(self) -> List<Place> { @part<Places>(@contents.places_at).places }

fn RunFile.part<T: Bytes<bytes.Anywhere> + Owned>(self, at: Size) -> T {
  frames.read_at<T>(@file, @body_start + at, @size, @seal) else fail damage_to(@file)
}
