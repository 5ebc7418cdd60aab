// A payment service keeps its prompts and pictures in one volume, shows what four terminals get
// from the same paths, and ships a trimmed image to the two in Serbia.

import variantfs { Context, Volume }

fn master_volume() -> Volume {
  var volume = Volume.new(1 << 20)
  volume.add_directory("prompts")
  volume.add_file("prompts/pin", "Enter PIN")
  volume.add_file("prompts/pin;fr", "Code ?")
  volume.add_file("prompts/pin;fr@320x240", "Saisissez votre code")
  volume.add_file("prompts/pin;sr-Cyrl", "Унесите ПИН")
  volume.add_file("prompts/pin;sr-Latn", "Unesite PIN")
  volume.add_file("prompts/tip;en", "Add a tip?")
  volume.add_file("prompts/tip;fr", "Un pourboire ?")

  // A directory can have variants too. These pictures are blank, with one bit for each pixel.
  for (width, height) in [(128, 64), (320, 240), (480, 800)] {
    directory = "pictures;*@{width}x{height}"
    volume.add_directory(directory)
    volume.add_file("{directory}/logo", List.filled(width * height / 8, u8(0)))
  }

  volume
}

fn show(volume: Volume, terminal: Context) {
  Console.print("{terminal.preferences}")
  for listed in volume.list(terminal, "prompts") {
    prompt = volume.read(terminal, "prompts/{listed.name}")
    Console.print("  {listed.name} ({listed.label}): {prompt.utf8_lossy()}")
  }

  logo = volume.open(terminal, "pictures/logo")
  Console.print("  logo: {logo.contents.size} bytes, in {logo.directory_reads} directory reads")
}

fn main() {
  master = master_volume()
  show(master, Context.parse("fr, en").on_screen(480, 800))
  show(master, Context.parse("ja").on_screen(400, 300))

  fleet = [
    Context.parse("sr-Cyrl, en").on_screen(320, 240),
    Context.parse("sr-Latn").on_screen(128, 64),
  ]

  image = master.trimmed(fleet).to_image()
  Console.print("Trimmed from {master.capacity() - master.free_bytes()} bytes to {image.size}")
  shipped = Volume.mount(image)
  for terminal in fleet { show(shipped, terminal) }
}
