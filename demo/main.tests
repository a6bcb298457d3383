import system { FakeLog, FakeStdout }

test "the demo draws each word under its place in the array" {
  var stdout = FakeStdout.new()
  code = with Console = edit stdout, Log = FakeLog.new() { main() }
  expect code == 0
  expect stdout.out.utf8_lossy().trim_end() == """
    Labels: 37 bytes took 23
        restartargetresetupdate
      0 restart
      2   start
      6       target
      9          get
     12             reset
     14               setup
     17                  update
    Terminated messages: 21 bytes took 10
        restartargetresetupdate$unlocked$
     19                    date
     24                         unlocked
     26                           locked
    Codes at multiples of 4: 11 bytes took 10
        restartargetresetupdate$unlocked$...lockE01
      0 rest
     36                                     lock
     40                                         E01
    """
}
