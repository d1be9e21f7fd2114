import system { FakeLog, FakeStdout }

test "the demo prints what the README shows" {
  var stdout = FakeStdout.new()
  code = with Console = edit stdout, Log = FakeLog.new() { main() }
  expect code == 0
  expect stdout.out.utf8_lossy().trim_end() == """
    A tap (T) arrives at tick 1, among sensor (s) and door (d) jobs.
    slack stealing  sTTTsTssddssdddssdddssdd.ss...
    background      ssdddssddTssTTTssdddssdd.ss...

    A rush hour, in microseconds, from a table of 7 entries.
    Delay in ticks     mean  median    99%  worst  not delayed
    slack stealing    710.3     385   2237   2493  922 of 3600
    background      19028.1    8798  75201  87512   19 of 3600

    The same, with a limit of 10 ms on each tap.
    Delay in ticks    mean  median   99%  worst  not delayed   turned away
    slack stealing   710.3     385  2237   2493  922 of 3600     0 of 3600
    background      2182.5    1823  6769   7572   19 of 1107  2493 of 3600

    Three slow cards arrive at tick 0, each with a limit of 200 ms.
    20000 ticks of work: promised by tick 65200
    15000 ticks of work: turned away
    5000 ticks of work: promised by tick 97200
    """
}
