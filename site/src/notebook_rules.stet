// One experiment's entries, and those of them that are pinned to the chart.
import json { Json }
import ./reading { Reading }

pub const most_entries = 40
pub const most_pins = 3

pub data Entry { key number: Int, reading: Reading }

pub type Notebook {
  // The oldest is first.
  pub readonly entries: List<Entry> = [],
  pub readonly next_number: Int = 1,
  // Each place has its own color, and holds an entry's number.
  pub readonly pins: [Int?; most_pins] = [none; most_pins],
}
  claim @entries.size <= most_entries
  // No number is used twice.
  // allow(slow-guard): there are at most 40 entries.
  claim every later in 0..@entries.size {
    every earlier in 0..later { @entries[earlier].number < @entries[later].number }
  }
  claim every entry in @entries { entry.number < @next_number }
  // Each pin holds an entry of its own.
  // allow(slow-guard): there are three pins.
  claim every i, pin in @pins {
    if pin is some(number) {
      @entries.any(entry => entry.number == number) and every j in 0..i { @pins[j] != pin }
    }
  }

Entry is Json
pub Notebook is Json

pub fn Notebook.new() -> Notebook { Notebook {} }

// What can be read of a saved notebook that's damaged, so that one bad entry doesn't lose the rest.
pub fn Notebook.salvaged(saved: json.Node) -> Notebook {
  var notebook = Notebook()
  found = items_of(saved.at("entries")).filter_map(item => json.try_decode<Entry>(item))
  for entry in found.sorted_by(it => it.number) {
    if notebook.entries.size < most_entries
        and notebook.next_number <= entry.number < Int.max_value() {
      notebook.next_number = entry.number + 1
      notebook.entries.push(entry)
    }
  }

  notebook.next_number = max(notebook.next_number, saved.at("next_number").as_int() else 1)
  for item in items_of(saved.at("pins")) {
    if item.to_int() is some(number) { _ = notebook.pin(number) }
  }

  notebook
}

// The JSON of each item of a list. Anything else has none.
fn items_of(saved: json.Node) -> List<Text> {
  saved.list(f: item => item.json()) catch _ { [] }
}

pub fn Notebook.entry(self, number: Int) -> read Entry? {
  @entries.first_where(entry => entry.number == number)
}

pub fn Notebook.is_pinned(self, number: Int) -> Bool { @pins.has(number) }

// Which entry stands for a trial, and whether the trial wrote it.
pub data Mention { number: Int, is_new: Bool }

pub fn Notebook.write(edit self, reading: Reading) -> Mention {
  spec before = old @entries
  claim result.is_new == not before.any(entry => entry.reading.design.is_like(reading.design))
  claim if not result.is_new { identical(self, old self) }
  claim if result.is_new {
    result.number == old @next_number
      and @entries.last() == Entry { number: result.number, reading }
  }

  claim @next_number >= old @next_number and @pins == old @pins

  // An entry goes only if the notebook is full, and it's the oldest that isn't pinned.
  claim every i, entry in before {
    @entries.has(entry)
      or (before.size == most_entries
        and not @is_pinned(entry.number)
        and every j in 0..i { @is_pinned(before[j].number) })
  }

  if @entries.first_where(entry => entry.reading.design.is_like(reading.design)) is some(entry) {
    return Mention { number: entry.number, is_new: false }
  }

  if @entries.size >= most_entries {
    oldest =
      @entries.find_where(entry => not @is_pinned(entry.number)) else panic("only three are pinned")
    @entries.remove(oldest)
  }

  number = @next_number
  @entries.push(Entry { number, reading })
  @next_number += 1
  Mention { number, is_new: true }
}

pub fn Notebook.delete(edit self, number: Int) {
  claim @entries == (old @entries).filter(entry => entry.number != number)
  claim @next_number == old @next_number

  @unpin(number)
  @entries.retain(entry => entry.number != number)
}

// It returns false if there's no room for another pin.
pub fn Notebook.pin(edit self, number: Int) -> Bool {
  claim @entries == old @entries and @next_number == old @next_number
  claim every i, pin in old @pins { pin is none or @pins[i] == pin }

  if @is_pinned(number) or @entry(number) is none { return true }
  free = @pins.find(none) else return false
  @pins[free] = number
  true
}

pub fn Notebook.unpin(edit self, number: Int) {
  claim @entries == old @entries and @next_number == old @next_number
  claim every i, pin in old @pins {
    @pins[i] == if pin == number { none } else { pin }
  }

  for edit pin in @pins {
    if pin == number { pin = none }
  }
}

pub table Order   | label: Str {
  newest          | "Newest"
  greatest_figure | "Greatest figure"
  least_sawn      | "Least sawn"
}

pub fn Notebook.listed(self, order: Order) -> List<Entry> {
  claim is_permutation(result, @entries)

  @entries.sorted_by(entry => (rank(entry.reading, order), -entry.number))
}

table rank(reading: Reading, order: Order) -> Int {
  _ | :newest          => 0
  _ | :greatest_figure => -Int(reading.figures[reading.main_piece()])
  _ | :least_sawn      => reading.design.patterns.sum(pattern => pattern.cut_count())
}
