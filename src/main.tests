// How the server starts and stops. The scenes in src/scenes/ test what it does in between.
import server/scenarios { checkpoint, send_sigterm }
import ./scenes/client { connect, with_server }
import ./village

with scenarios

test "a bad organ file or timeout stops the server from starting" {
  text = village.file.replace(`"plays": "great"`, `"plays": "choir"`)
  scenarios.run(main, autostart: false, files: [("bad.json", text)], () => {
    bad_file = scenarios.run_command("--listen 127.0.0.1:8090 --organ bad.json")
    expect bad_file.exit_code == 2 and bad_file.stderr.contains("there's no keyboard named choir")

    no_time = scenarios.run_command("--listen 127.0.0.1:8090 --organ bad.json --timeout 0s")
    expect no_time.exit_code == 2 and no_time.stderr.contains("--timeout must be more than 0s")
  })
}

test "a shutdown doesn't wait for a console" {
  with_server(() => {
    _ = connect("console")
    since = checkpoint()
    send_sigterm()
    expect since.exit_codes() == [0] and checkpoint().at - since.at < 1000
  })
}
