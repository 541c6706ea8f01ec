// What a finished trial found.
import ./course { Course }
import ./design { Design }
import ./experiments { Experiment }
import ./run { most_samples }

// There's a figure for each piece. It counts the last digit that's shown, so that figures which
// look the same are tied. The speeds are the magnet's, in millimeters a second.
pub data Reading { design: Design, figures: List<i32>, speeds: List<u16> }
  where figures.size == design.patterns.size and 1 <= speeds.size <= most_samples

pub data Scale { meaning: Literal, places: Int, unit: Literal }

pub table scale(experiment: Experiment) -> Scale {
  :swing => Scale { meaning: "How far the rope gets past straight down", places: 1, unit: "°" }
  :drop  => Scale { meaning: "The time to pass the strip", places: 2, unit: " s" }
  :slide => Scale { meaning: "The trolley’s top speed", places: 1, unit: " cm/s" }
  :rings => Scale { meaning: "Each ring’s widest swing", places: 1, unit: "°" }
  :wheel => Scale { meaning: "The wheel’s top speed", places: 1, unit: " rpm" }
}

// It's none for a drop that got no time.
pub fn Reading.of(end: Course) -> Reading? {
  measures = try end.gauge.figures()
  Reading {
    design: Design.of(end.experiment, end.start, end.bench.stocks()),
    figures: measures.map(measure => digits_of(measure, scale(end.experiment).places)),
    speeds: end.speeds.map(speed => u16(digits_of(speed, 0))),
  }
}

// It rounds by way of the text, so as to agree with a caption to the last digit.
fn digits_of(measure: F64, places: Int) -> i32 {
  i32(measure.to_fixed(places).replace(".", "").to_int() else panic("a measure is finite"))
}

// The piece whose figure readings are ranked by, which among the rings is the middle one.
pub fn Reading.main_piece(self) -> Size { @figures.size / 2 }

pub fn Reading.figure_text(self, piece: Size) -> Text {
  Scale { places, unit, .. } = scale(@design.experiment)
  number = (F64(@figures[piece]) / 10.0.powi(places)).to_fixed(places)
  "{number.replace("-", "−")}{unit}"
}
