// These tests run the real main on a simulated machine.
import server/scenarios { CommandResult, run_command, start_command, write_file }

const windows: [u8] = embed "../profiles/windows.json"
const macos: [u8] = embed "../profiles/macos.json"
const x11: [u8] = embed "../profiles/x11.json"

fn with_tool(scene: fn()) {
  scenarios.run(
    main,
    autostart: false,
    files: [
      ("profiles/windows.json", windows),
      ("profiles/macos.json", macos),
      ("profiles/x11.json", x11),
      ("quiet.keys", "system x11\n0 down 38\n80 up 38\n"),
    ],
    scene,
  )
}

const quiet_report = "quiet.keys (x11): 2 events\n"

test "a recording is read with its system's profile" with scenarios {
  with_tool(() => {
    expect run_command("-p profiles quiet.keys") == CommandResult { stdout: quiet_report }
  })
}

test "an unreadable recording is named, and the others are still read" with scenarios {
  with_tool(() => {
    write_file("bad.keys", "system x11\n0 down 999\n")
    expect run_command("-p profiles bad.keys gone.keys quiet.keys") == CommandResult {
      exit_code: 2,
      stdout: quiet_report,
      stderr: "stayed-down: bad.keys:2: the profile has no key with the code \"999\"\n"
        + "stayed-down: gone.keys: no such file or folder\n",
    }
  })
}

test "a missing or broken profile is named" with scenarios {
  with_tool(() => {
    write_file("new.keys", "system haiku\n")
    expect run_command("-p profiles new.keys") == CommandResult {
      exit_code: 2,
      stderr: "stayed-down: profiles/haiku.json: no such file or folder\n",
    }

    write_file("profiles/haiku.json", `{"keys": {}}`)
    broken = run_command("-p profiles new.keys")
    expect broken.exit_code == 2
    expect broken.stderr.starts_with("stayed-down: profiles/haiku.json: \"repeats\"")
  })
}

test "a recording can't name a profile outside the folder" with scenarios {
  with_tool(() => {
    write_file("x11.json", x11)
    write_file("sly.keys", "system ../x11\n")
    sly = run_command("-p profiles sly.keys")
    expect sly.exit_code == 2 and sly.stdout == ""
  })
}

test "the command needs profiles and a recording" with scenarios {
  with_tool(() => {
    expect run_command(each("quiet.keys", "-p profiles")).exit_code == 2
    expect run_command("--help").stdout.contains("usage")
  })
}

test "lost output is reported" with scenarios {
  with_tool(() => {
    process = start_command("-p profiles quiet.keys")
    process.close_output()
    expect process.wait_for_exit(1m) == 3
  })
}
