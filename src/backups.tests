// Runs copy_data beside the server, to take a backup and to restore it.
import server/scenarios { kill, read_file_bytes, run_command, start, write_file }
import ../share/hours { Hours }
import ./account { joined, signed_in }
import ./kinds { add_kind }
import ./main { play }
import ./reports { report }
import ./coverage

fn is_copied(from: Str, to: Str) -> Bool {
  run_command("--from {from} --to {to}", program: "copy_data").exit_code == 0
}

// Ann has 3 hours of Cooking. Returns that kind's id.
fn cook_for_three_hours() -> Text {
  cooking = add_kind(signed_in("admin"), "Cooking")
  _ = report(joined("ann"), cooking, 3)
  cooking
}

// Starts the server on this folder, and returns the hours on each bar as Ann sees them.
fn bars_in(folder: Str) -> List<Hours> {
  kill()
  start(["DATA={folder}", "DATA_THERE=1"])
  signed_in("ann").send(Server.coverage.chart()).work.map(work => work.bar.total())
}

test "a restored backup has what was saved before it, and the server's own data goes on"
    with scenarios {
  play(() => {
    cooking = cook_for_three_hours()
    expect is_copied("data", "backup")
    _ = report(signed_in("ann"), cooking, 2)
    expect is_copied("backup", "restored")
    expect bars_in("restored") == [3] and bars_in("data") == [5]
  })
}

test "a copy needs data to copy, and never goes into a folder that's there" with scenarios {
  play(() => {
    cooking = cook_for_three_hours()
    expect is_copied("data", "backup") and not is_copied("nowhere", "new")
    _ = report(signed_in("ann"), cooking, 2)
    expect not is_copied("backup", "data") and not is_copied("data", "backup")
    expect bars_in("data") == [5] and bars_in("backup") == [3]
  })
}

test "a backup that was cut short can't be restored" with scenarios {
  tenths_kept = each(0..10)
  play(() => {
    _ = cook_for_three_hours()
    expect is_copied("data", "backup")
    saved = read_file_bytes("backup/state.1") else panic("the checkpoint is there")
    write_file("backup/state.1", saved[..saved.size * tenths_kept / 10])
    expect not is_copied("backup", "restored")
  })
}

test "whatever stops a backup, it restores in full, or else said that it failed and is refused"
    with scenarios {
  set_time_limit(5m)
  play(() => {
    _ = cook_for_three_hours()
    is_backed_up = simulate(() => is_copied("data", "backup"))
    if is_copied("backup", "restored") {
      expect bars_in("restored") == [3]
    } else {
      expect not is_backed_up
    }
  })
}
