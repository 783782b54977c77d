// Takes each board of the sheet from its recordings to its verdict.
import cores
import io
import sha256
import ./bins { Bin }
import ./report { Outcome }
import ./ring { Reading }
import ./sheet { Entry }
import ./verdict { Tally, Verdict }
import ./wav

// A hash of a recording's file, which is the same for a copy under another name.
type Digest = [u8; 32]

data Recording { name: Text, digest: Digest, readings: List<Reading> }
data BadRecording { message: Text }

// What was heard of one board: the recordings that could be read, and why the others couldn't.
data Evidence { recordings: List<Recording> = [], problems: List<Text> = [] }

pub fn assess_all(folder: Path, entries: [Entry], shop: [Bin]) -> List<Outcome> {
  // Each board has one outcome, whatever is wrong with its files.
  claim result.size == entries.size
  claim every i in 0..entries.size { result[i].label == entries[i].label }

  evidence = cores.map(entries, entry => gather(folder, entry))
  var times_listed = Map<Digest, Int>()
  for heard in evidence {
    for recording in heard.recordings { times_listed.increment(recording.digest) }
  }

  List.filled_by(entries.size, i => Outcome {
    label: entries[i].label,
    verdict: decide(entries[i], evidence[i], times_listed, shop),
    tally: Tally.of(evidence[i].readings()),
  })
}

fn decide(
  entry: Entry,
  evidence: Evidence,
  times_listed: Map<Digest, Int>,
  shop: [Bin],
) -> Verdict {
  if not evidence.problems.is_empty() { return :retest(:bad_input(evidence.problems.join("; "))) }

  // A tap would agree with itself, or one board's sound would sort another.
  if evidence.recordings.first_where(each => times_listed[each.digest] > 1) is some(repeated) {
    return :retest(:bad_input("{repeated.name}: the same recording is listed more than once"))
  }

  match entry.details {
    :invalid(message) => :retest(:bad_input(message))
    :measured(board, _) => verdict.judge(board, evidence.readings(), shop)
  }
}

fn Evidence.readings(self) -> List<Reading> {
  @recordings.flat_map(recording => recording.readings)
}

fn gather(folder: Path, entry: Entry) -> Evidence {
  var evidence = Evidence {}
  :measured(board, names) = entry.details else return evidence
  for name in names {
    recording = listen(folder, name, board.length) catch e {
      evidence.problems.push(e.message)
      continue
    }

    evidence.recordings.push(recording)
  }

  evidence
}

fn listen(folder: Path, name: Str, length: F64) -> Recording {
  path = folder.inside(name.trim_prefix("./"))
    else fail BadRecording { message: "{name}: not a path inside the folder" }
  file = io.read(path) catch e { fail BadRecording { message: e.unquoted() } }
  sound = wav.decode(file) catch e { fail BadRecording { message: "{name}: {e.message}" } }
  Recording { name, digest: sha256.sha256(file), readings: ring.readings(sound, length) }
}
