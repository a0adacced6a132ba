import server/scenarios { Reply, anonymous, count_writes_containing, run_command, server_log, wait }
import ./main
import ./scenes { is_refused, with_server }

const dee = "name=dee&password=dee+password"

fn join_with(code: Str) -> Reply {
  anonymous().with_header("join-code", code).post("/join", dee, :form)
}

test "with a join code, only those who have it can join, and logging in needs none" with scenarios {
  scenarios.run(main.main, settings: ["JOIN_CODE=sesame-1234"], () => {
    // An empty one sends no header.
    for wrong in ["", "sesame", "sesame-12345", "SESAME-1234"] {
      expect is_refused(join_with(wrong), 403, "join_code_needed")
    }

    expect anonymous().post("/login", dee, :form).status() == 401
    expect join_with("sesame-1234").status() == 200
    expect scenes.log_in("dee").get("/projects").status() == 200

    // A stranger doesn't learn that the name is taken.
    expect is_refused(join_with("sesame"), 403, "join_code_needed")

    wait(1m)  // Public writes are logged in batches.
    expect server_log(0).any(line => line.contains("/join"))
    expect not server_log(0).any(line => line.contains("sesame"))
    expect count_writes_containing("sesame") == 0
  })
}

test "without a join code, anyone can join" with scenarios {
  with_server(() => { expect join_with(each("", "sesame")).status() == 200 })
}

test "the server won't start with an empty join code" with scenarios {
  scenarios.run(main.main, autostart: false, () => {
    ended = run_command("JOIN_CODE=")
    expect ended.exit_code == 2 and ended.stderr.contains("JOIN_CODE")
  })
}
