// Runs that are cut off, and carried on.
import server/scenarios { Peers, set_peer, start_command, wait }
import ../lab { Lab }
import ../main { with_lab }
import ./helpers { expect_each_sequence_once, kill_after, run_restore, set_limit }

with scenarios
with Peers = Lab {}

test "a run that's killed is carried on, with no step repeated" {
  with_lab(() => {
    kill_after(700ms * each(0..23))
    expect run_restore().exit_code == 0
    expect_each_sequence_once()
  })
}

test "whatever fails, each magnet goes through its sequence once" {
  set_time_limit(120s)
  with_lab(() => {
    set_limit(14_600)
    _ = simulate(() => run_restore())
    expect run_restore().exit_code == 0
    expect_each_sequence_once()
  })
}

test "a server that loses and delays calls gets each step once" {
  with_lab(() => {
    set_limit(14_600)
    set_peer("control", :flaky(each(10, 30, 50)))
    for _ in 0..3 { _ = run_restore() }

    set_peer("control", :ok)
    expect run_restore().exit_code == 0
    expect_each_sequence_once()
  })
}

test "an outage is waited out, but not for ever" {
  with_lab(() => {
    process = start_command("machine.json setup.json journal --patience 1m")
    wait(3s)
    set_peer("control", :down)
    wait(30s)
    set_peer("control", :ok)
    wait(3s)
    set_peer("control", :down)
    wait(50s)
    expect process.exit_code() is none
    expect process.wait_for_exit(20s) == 3 and process.stdout() == ""

    set_peer("control", :ok)
    expect run_restore().exit_code == 0
    expect_each_sequence_once()
  })
}
