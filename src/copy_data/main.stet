// Takes a backup, or restores one. The store saves everything in one log, so this copies that log's
// records. It doesn't know what they mean, and so never upgrades an older release's data.
import cli
import error
import io
import system
import server/wal

// Copies the server's saved data into a new folder, even while it runs.
data Options {
  from: cli.File,  // the server's DATA folder, or a backup
  to: cli.File,    // a folder that isn't there yet
}

Options is cli.Cli { from as "--from FOLDER", to as "--to NEW_FOLDER" }

const log_name = "state"

// A copy has only this record until a checkpoint puts all the real ones in its place.
const unfinished = "unfinished"

fn records_in(folder: Path) -> List<List<u8>> {
  loop {
    var records = List<List<u8>>()
    wal.read(folder, log_name, record => {
      records.push(record)
      true
    }) catch e {
      if e.cause is :busy { continue }  // The server made a checkpoint meanwhile.
      fail e
    }

    return records
  }
}

fn copy_data(from: Path, to: Path) {
  if io.exists(to) { fail io.error(to, :exists) }
  records = records_in(from)
  if records.all(record => record == unfinished.bytes) {
    fail error.other("that folder has no data, or is a copy that wasn't finished")
  }

  var log = wal.open_blocking(to, log_name, _ => false)
  log.append(unfinished)
  log.set_checkpoint_size(0)
  log.checkpoint_if_due(put => for record in records { put(record) })

  // A checkpoint that fails is only logged.
  if not log.is_ok() or records_in(to) != records { fail error.other("the copy wasn't finished") }
}

fn main() -> u8 {
  system.private_file_modes()  // so that this machine's other users can't read the copy
  options = cli.read<Options>("copy_data") catch e { return cli.report(e) }
  copy_data(options.from.path(), options.to.path()) catch e {
    return io.report(1, "copy_data: {e}")
  }

  Console.print("The copy is complete.")
  0
}
