// What follows the schedule, and losing the output.
import server/scenarios { run_command, start_command }
import ./harness { with_tool }

test "the speeds follow the schedule, unless there's no data to run on" with scenarios {
  with_tool(() => {
    (timed, untimed) = (run_command("in -w 2 --size 3K"), run_command("in -w 2 --size 0"))
    expect timed.exit_code == 0 and not untimed.stdout.contains("Speed")
    expect timed.stdout.starts_with("{untimed.stdout}\nSpeed (on 3,072 random bytes")
  })
}

test "a repair's speeds follow its schedule" with scenarios {
  with_tool(() => {
    timed = run_command("in -w 2 --scale off --lost d0 --size 3K")
    untimed = run_command("in -w 2 --scale off --lost d0 --size 0")
    expect timed.exit_code == 0
    expect timed.stdout.starts_with("{untimed.stdout}\nSpeed (on 3,072 random bytes")
  })
}

test "a reader that goes away ends the tool with 141" with scenarios {
  with_tool(() => {
    process = start_command("in -t 1 --size 0")
    process.close_output()
    expect process.wait_for_exit(1m) == 141
  })
}
