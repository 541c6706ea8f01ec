import ./design { Pattern }
import ./experiments { Experiment }
import ./physics/metal { Metal }
import ./physics/plane { Line, vector }
import ./station { Station }

fn sawn_everywhere(experiment: Experiment) -> Design {
  var stocks = Station(experiment).bench.stocks()
  for edit stock in stocks {
    stock.metal = :aluminum
    for seam in stock.sheet.seams() { stock.sheet.cut(seam) }
  }

  Design.of(experiment, experiments.starts(experiment).size - 1, stocks)
}

// That leaves 750 characters for the page's own address.
test "a link's code is short, and reads back, even with every seam sawn" {
  design = sawn_everywhere(Experiment.all[each(0..5)])
  expect code_of(design).size <= 1250 and design_in(code_of(design)) == design
}

test "the longest design that could be saved has a short code too" {
  patterns =
    [281, 280, 280].map(size => Pattern { metal: :aluminum, cuts: List.filled(size, u8(255)) })
  expect code_of(Design { experiment: :rings, patterns }).size <= 1250
}

// Links are kept for years, so the format and the strips' grid mustn't change under them.
test "a link that has been given out still opens the same strip" {
  var station = Station(:drop), opened = Station(:drop)
  station.set_metal(2, :steel)
  _ = station.saw([Line { from: vector(322.0, 50.0), to: vector(322.0, 72.0) }])
  code = "g6cf9GEw8KECinm5lcAFqFAAAAAAAAAAAAACAAAAAAACAsApJJ2YdyY"
  expect code_of(Design.of(:drop, 2, station.bench.stocks())) == code
  opened.put_back(design_in(code) else panic("it can be read"))
  expect opened.bench.stocks() == station.bench.stocks() and opened.is_sawn()
}

test "a code that's cut short anywhere, or has any character changed, can't be read" {
  code = code_of(sawn_everywhere(:drop))
  for size in 0..code.size {
    (before, after) = (code[..size], code[size + 1..])
    expect design_in(before) is none and design_in("{before}{after}") is none
    expect design_in("{before}{if code[size] == 'B' { "C" } else { "B" }}{after}") is none
  }
}

data Forgery { experiment: Experiment, start: Size, patterns: List<Pattern> }
Forgery is bytes.Bytes

test "a code with a true checksum is read only if its pieces are the experiment's" {
  (experiment, start, count) = (Experiment.all[each(0..5)], each(0, 1, 3, 4), each(0..5))
  patterns = List.filled(count, Pattern { metal: Metal.lead, cuts: [255] })
  var packed = bytes.encode(Forgery { experiment, start, patterns })
  packed.put_be32(crc.crc32(0, packed))
  fits = match experiment {
    :drop => start <= 3 and count == 1
    :rings => start == 0 and count == 3
    else => start == 0 and count == 1
  }

  expect (design_in(codec.base64_url(packed)) is not none) == fits
}
