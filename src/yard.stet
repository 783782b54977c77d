// Takes each board of the sheet from its recordings to its verdict.
import cores
import io
import sha256
import ./bins { Bin }
import ./outcome { Outcome }
import ./ring { Reading }
import ./sheet { Entry }
import ./verdict { Tally, Verdict }
import ./wav

// A hash of a recording's samples, whatever its name or tags, and however they're encoded.
type Digest = [u8; 32]

data Recording { name: Text, digest: Digest, readings: List<Reading> }
data BadRecording { message: Text }

// What was heard of one board: the recordings that could be read, and why the others couldn't.
data Evidence { recordings: List<Recording> = [], problems: List<Text> = [] }

pub fn assess_all(folder: Path, entries: [Entry], shop: [Bin]) -> List<Outcome> {
  // Each board has one outcome, whatever is wrong with its files.
  claim result.size == entries.size
  claim every i in 0..entries.size { result[i].label == entries[i].label }

  // They're the outcomes of `assess`, for the shop's bins and each board's own recordings.
  claim any assess(listed, evidence, used_bins) returned outcomes {
    identical(result, outcomes)
      and identical(listed, entries)
      and used_bins == shop
      and evidence.size == entries.size
      and every i in 0..entries.size {
        any gather(from, entry) returned heard {
          from == folder and identical(entry, entries[i]) and identical(heard, evidence[i])
        }
      }
  }

  evidence = cores.map(entries, entry => gather(folder, entry))
  prove every i in 0..entries.size {
    any gather(from, entry) returned heard {
      from == folder and identical(entry, entries[i]) and identical(heard, evidence[i])
    }
  }

  assess(entries, evidence, shop)
}

// How many times a recording is listed, over all the boards.
spec fn listings(yard: [Evidence], digest: Digest) -> Int {
  yard.sum(heard => heard.recordings.count(recording => recording.digest == digest))
}

// Whether all of a board's recordings could be read, and none is listed twice.
spec fn Evidence.is_usable(self, yard: [Evidence]) -> Bool {
  @problems.is_empty() and @recordings.all(recording => listings(yard, recording.digest) <= 1)
}

fn assess(entries: [Entry], evidence: [Evidence], shop: [Bin]) -> List<Outcome> {
  require evidence.size == entries.size

  claim result.size == entries.size
  claim every i, outcome in result {
    outcome.label == entries[i].label and outcome.tally == Tally.of(evidence[i].readings())
  }

  claim every i, outcome in result { outcome.size == entries[i].size() }

  // A board is judged on its own taps, unless its row or one of its recordings can't be used.
  claim every i, outcome in result {
    if entries[i].details is :measured(board) and evidence[i].is_usable(evidence) {
      identical(outcome.verdict, verdict.judge(board, evidence[i].readings(), shop))
    } else {
      outcome.verdict is :retest(:bad_input(_))
    }
  }

  times_listed = count_listings(evidence)
  List.filled_by(entries.size, i => Outcome {
    label: entries[i].label,
    verdict: decide(entries[i], evidence[i], times_listed, shop),
    tally: Tally.of(evidence[i].readings()),
    size: entries[i].size(),
  })
}

fn count_listings(yard: [Evidence]) -> Map<Digest, Int> {
  claim every digest: Digest { (result.get(digest) else 0) == listings(yard, digest) }

  var counts = Map<Digest, Int>()
  for i, heard in yard {
    for j, recording in heard.recordings {
      invariant every digest: Digest {
        (counts.get(digest) else 0)
          == listings(yard[..i], digest)
            + heard.recordings[..j].count(done => done.digest == digest)
      }

      counts.get_or_insert(recording.digest, 0) += 1
    }
  }

  counts
}

fn decide(
  entry: Entry,
  evidence: Evidence,
  times_listed: Map<Digest, Int>,
  shop: [Bin],
) -> Verdict {
  board = match entry.details {
    :measured(measured) => measured
    :invalid(message, _) => return :retest(:bad_input(message))
  }

  if not evidence.problems.is_empty() { return :retest(:bad_input(evidence.problems.join("; "))) }

  // A tap would agree with itself, or one board's sound would sort another.
  if evidence.recordings.first_where(each => times_listed[each.digest] > 1) is some(repeated) {
    return :retest(:bad_input("{repeated.name}: the same recording is listed more than once"))
  }

  verdict.judge(board, evidence.readings(), shop)
}

fn Evidence.readings(self) -> List<Reading> {
  claim identical(result, @recordings.flat_map(recording => recording.readings))

  @recordings.flat_map(recording => recording.readings)
}

spec fn was_heard(recording: Recording, folder: Path, name: Text, length: F64?) -> Bool {
  any listen(from, named, meters) returned heard {
    from == folder and named == name and identical(meters, length) and identical(heard, recording)
  }
}

fn gather(folder: Path, entry: Entry) -> Evidence {
  // Unless a problem is reported, it holds just the row's recordings, heard at this board's length.
  claim if result.problems.is_empty() {
    result.recordings.size == entry.recordings.size and every i, recording in result.recordings {
      was_heard(recording, folder, entry.recordings[i], entry.length())
    }
  }

  var evidence = Evidence {}
  for name in entry.recordings {
    recording = listen(folder, name, entry.length()) catch e {
      evidence.problems.push(e.message)
      continue
    }

    evidence.recordings.push(recording)
  }

  evidence
}

// A row that can't be used has no length, and so no readings. Its files still need digests, since
// another board may list them too.
fn listen(folder: Path, name: Str, length: F64?) -> Recording {
  // The readings and the digest are those of the named file.
  claim if succeeds {
    any io.read(from, _) returned contents {
      folder.inside(name.trim_prefix("./")) is some(named)
        and from == named
        and result.digest == digest_of(wav.decode(contents).samples)
        and if length is some(meters) {
          identical(result.readings, ring.readings(wav.decode(contents), meters))
        }
    }
  }

  path = folder.inside(name.trim_prefix("./"))
    else fail BadRecording { message: "{name}: not a path inside the folder" }
  file = io.read(path) catch e { fail BadRecording { message: e.unquoted() } }
  sound = wav.decode(file) catch e { fail BadRecording { message: "{name}: {e.message}" } }
  readings: List<Reading> = if length is some(meters) { ring.readings(sound, meters) } else { [] }
  Recording { name, digest: digest_of(sound.samples), readings }
}

// An F32 holds any sample of up to 24 bits exactly.
fn digest_of(samples: [F64]) -> Digest {
  var hash = sha256.Sha256.new(), bytes = List<u8>()
  for block in samples.chunks(4_096) {
    bytes.clear()
    for sample in block { bytes.put_le32(F32(sample).bits()) }
    hash.add(bytes)
  }

  hash.digest()
}
