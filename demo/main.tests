import system { FakeLog, FakeStdout }

test "the rehearsal runs as it's told" {
  var stdout = FakeStdout.new()
  code = with Console = edit stdout, Log = FakeLog.new() { main() }
  expect code == 0
  expect stdout.out.utf8_lossy().trim_end() == """
    The dimmers follow the desk, and the booth watches the conductor.
      lighting desk reaches dimmers
      pit camera reaches director, caller
      wide camera reaches nobody
    The lighting desk asks for a picture.
      the cable from booth to lighting desk is full: it carries 0 bit/s of 100 Mbit/s, and would need 600 Mbit/s
    The director wants the wide shot instead.
      the cable from stage to booth is full: it carries 600 Mbit/s of 1 Gbit/s, and would need 1.2 Gbit/s
    The caller leaves.
      pit camera reaches director
    The director tries again.
      lighting desk reaches dimmers
      pit camera reaches nobody
      wide camera reaches director
      the booth forwards the wide shot on ports [2]
    """
}
