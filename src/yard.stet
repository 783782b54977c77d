// Takes each board of the sheet from its recordings to its verdict.
import cores
import io
import ./bins { Bin }
import ./report { Outcome }
import ./ring { Reading }
import ./sheet { Entry }
import ./verdict { Tally }
import ./wav

data BadRecording { message: Text }

pub fn assess_all(folder: Path, entries: [Entry], shop: [Bin]) -> List<Outcome> {
  claim result.size == entries.size

  cores.map(entries, entry => assess(folder, entry, shop))
}

fn assess(folder: Path, entry: Entry, shop: [Bin]) -> Outcome {
  claim result.label == entry.label

  match entry.details {
    :invalid(message) => bad_input(entry, message)
    :measured(board, recordings) => {
      readings = recordings.flat_map(name => listen(folder, name, board.length)) catch e {
        return bad_input(entry, e.message)
      }

      Outcome {
        label: entry.label,
        verdict: verdict.judge(board, readings, shop),
        tally: Tally.of(readings),
      }
    }
  }
}

fn bad_input(entry: Entry, message: Str) -> Outcome {
  Outcome { label: entry.label, verdict: :retest(:bad_input(message)) }
}

fn listen(folder: Path, name: Str, length: F64) -> List<Reading> {
  path = folder.inside(name.trim_prefix("./"))
    else fail BadRecording { message: "{name}: not a path inside the folder" }
  file = io.read(path) catch e { fail BadRecording { message: "{e.unquoted()}" } }
  sound = wav.decode(file) catch e { fail BadRecording { message: "{name}: {e.message}" } }
  ring.readings(sound, length)
}
