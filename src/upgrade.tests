// Starts the server on data that an earlier release wrote.
import server/scenarios { kill, main_host, start }
import ./main { agent, with_server }
import ./scenes { is_valid, june, move_to, report_success, restart }

with scenarios

// The release before kiosk rows had `attempted_at` (commit 231f5d1) wrote this data folder in a
// scene, at noon on 1 June 2027. Its reserve, its key for repeats and its journal's trailing zeros
// are left out.
const old_files = embed "../test/before_attempted_at/data/"

// Its answer to GET /kiosks.
const old_kiosks: [u8] = embed "../test/before_attempted_at/kiosks.json"

test "kiosks from before `attempted_at` are as they were, and a switch can still be reported" {
  with_server(() => {
    kill()
    move_to(june(1, "12:01"))
    main_host().edit_disk(disk => {
      disk.files.retain((path, _) => not path.starts_with("data/"))
      for (name, bytes) in old_files { disk.files["data/{name}"] = bytes }
    })

    start([])
    for _ in 0..2 {
      expect agent().get("/kiosks").body.bytes == old_kiosks.trim()
      expect not is_valid("first-withdrawn")
      restart()
    }

    switching = agent().get("/kiosks/switching")
    done = report_success(switching)
    expect done.status() == 200 and done.text_at("status") == "in_use"
    expect done.json_at("credential") == switching.json_at("renewal.credential")
  })
}
