// One experiment's entries, and those of them that are pinned to the chart.
import json { Json }
import ./reading { Reading }

pub const most_entries = 40
pub const most_pins = 3

pub data Entry { key number: Int, reading: Reading }

pub type Notebook {
  // The oldest is first.
  pub readonly entries: List<Entry> = [],
  pub readonly next_number: Int = 1,
  // Each place has its own color, and holds an entry's number.
  pub readonly pins: [Int?; most_pins] = [none; most_pins],
}

pub Notebook is Json

pub fn Notebook.new() -> Notebook { Notebook {} }

pub fn Notebook.entry(self, number: Int) -> read Entry? {
  @entries.first_where(entry => entry.number == number)
}

pub fn Notebook.is_pinned(self, number: Int) -> Bool { @pins.has(number) }

// Which entry stands for a trial, and whether the trial wrote it.
pub data Mention { number: Int, is_new: Bool }

pub fn Notebook.write(edit self, reading: Reading) -> Mention {
  if @entries.first_where(entry => entry.reading.design.is_like(reading.design)) is some(entry) {
    return Mention { number: entry.number, is_new: false }
  }

  if @entries.size >= most_entries {
    oldest =
      @entries.find_where(entry => not @is_pinned(entry.number)) else panic("only three are pinned")
    @entries.remove(oldest)
  }

  number = @next_number
  @entries.push(Entry { number, reading })
  @next_number += 1
  Mention { number, is_new: true }
}

pub fn Notebook.delete(edit self, number: Int) {
  @unpin(number)
  @entries.retain(entry => entry.number != number)
}

// It returns false if there's no room for another pin.
pub fn Notebook.pin(edit self, number: Int) -> Bool {
  if @is_pinned(number) or @entry(number) is none { return true }
  free = @pins.find(none) else return false
  @pins[free] = number
  true
}

pub fn Notebook.unpin(edit self, number: Int) {
  for edit pin in @pins {
    if pin == number { pin = none }
  }
}

pub table Order   | label: Str {
  newest          | "Newest"
  greatest_figure | "Greatest figure"
  least_sawn      | "Least sawn"
}

pub fn Notebook.listed(self, order: Order) -> List<Entry> {
  @entries.sorted_by(entry => (rank(entry.reading, order), -entry.number))
}

table rank(reading: Reading, order: Order) -> Int {
  _ | :newest          => 0
  _ | :greatest_figure => -Int(reading.figures[reading.main_piece()])
  _ | :least_sawn      => reading.design.patterns.sum(pattern => pattern.cut_count())
}
