import variantfs { Context, Volume }

// Each of the paths that ends with a slash is a directory, and each other is a file that holds its
// own exact path. Each text in `holding` comes with the exact paths of more files, which hold it.
pub fn volume_of(paths: [Str] = [], holding: [(Str, [Str])] = []) -> Volume {
  var volume = Volume.new(1 << 15)
  for path in paths {
    if path.strip_suffix("/") is some(directory) {
      volume.add_directory(directory)
    } else {
      volume.add_file(path, path)
    }
  }

  for (text, files) in holding {
    for path in files { volume.add_file(path, text) }
  }

  volume
}

pub fn terminal_volume() -> Volume {
  volume_of([
    "pin", "pin;fr", "pin;sr-Cyrl", "pin;sr-Latn", "logo;*@128x64", "logo;*@320x240",
    "help;en/", "help;en/card", "help;en/card;de", "help;en/refunds",
    "help;fr/", "help;fr/card", "help;fr/card;*@320x240",
  ])
}

// It has no free space, and its files a, b and c hold aaa, bbb and ccc.
pub fn full_volume() -> Volume {
  var volume = Volume.new(2 * 4096 + 9)
  for name in ["a", "b", "c"] { volume.add_file(name, name.repeat(3)) }
  volume
}

pub fn fleet_of(texts: [Str]) -> List<Context> { texts.map(text => Context.parse(text)) }

pub fn names(volume: Volume, preferences: Str, path: Str) -> List<Text> {
  volume.list(Context.parse(preferences), path).map(listed => listed.name)
}

pub fn variants(volume: Volume, path: Str) -> List<Text> {
  volume.list_variants(path).map(listed => "{listed.name};{listed.label}")
}
