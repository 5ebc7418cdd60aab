import system { FakeLog, FakeStdout }

test "each terminal gets its own prompts and pictures" {
  var stdout = FakeStdout.new()
  code = with Console = edit stdout, Log = FakeLog.new() { main() }
  expect code == 0
  expect stdout.out.utf8_lossy().trim() == """
    [fr@480x800, en@480x800]
      pin (fr@320x240): Saisissez votre code
      tip (fr): Un pourboire ?
      logo: 48000 bytes, in 2 directory reads
    [ja@400x300]
      pin (*): Enter PIN
      logo: 9600 bytes, in 2 directory reads
    Trimmed from 66907 bytes to 18858
    [sr-Cyrl@320x240, en@320x240]
      pin (sr-Cyrl): Унесите ПИН
      tip (en): Add a tip?
      logo: 9600 bytes, in 2 directory reads
    [sr-Latn@128x64]
      pin (sr-Latn): Unesite PIN
      logo: 1024 bytes, in 2 directory reads
    """
}
