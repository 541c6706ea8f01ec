import ./design { Design, Pattern }

// The middle ring's cuts are the bits of `kind`, which are all seams in its top. So each kind is a
// design of its own. The side rings' figures would rank the other way.
fn rings(kind: u8, figure: i32 = 0) -> Reading {
  whole = Pattern { metal: :copper }
  middle = Pattern { metal: :copper, cuts: List.filled(16, u8(0)) + [kind] }
  Reading {
    design: Design { experiment: :rings, patterns: [whole, middle, whole] },
    figures: [-figure, figure, -figure],
    speeds: [0],
  }
}

fn numbers(entries: [Entry]) -> List<Int> { entries.map(entry => entry.number) }

fn full_notebook() -> Notebook {
  entries = List.filled_by(40, i => Entry { number: i + 1, reading: rings(u8(i + 1)) })
  Notebook { entries, next_number: 41 }
}

test "the oldest unpinned entry makes room, and a number is never used again" {
  var notebook = full_notebook()
  expect [1, 2, 3, 4].map(number => notebook.pin(number)) == [true, true, true, false]
  expect notebook.write(rings(4)) == Mention { number: 4, is_new: false }
  expect notebook.write(rings(41)) == Mention { number: 41, is_new: true }
  kept = List.filled_by(40, i => i + 1).filter(number => number != 4)
  expect numbers(notebook.entries) == kept + [41]
  notebook.delete(41)
  expect notebook.write(rings(41)) == Mention { number: 42, is_new: true }
  expect numbers(notebook.entries) == kept + [42]
}

test "entries are listed by the middle ring's figure or by what's sawn, and ties go newest first" {
  var notebook = Notebook()
  expect notebook.listed(:newest).is_empty()
  for (kind, figure) in [(3, 50), (4, 110), (0, -14), (8, 50), (7, 9)] {
    _ = notebook.write(rings(u8(kind), figure: i32(figure)))
  }

  expect numbers(notebook.listed(:newest)) == [5, 4, 3, 2, 1]
  expect numbers(notebook.listed(:greatest_figure)) == [2, 4, 1, 5, 3]
  expect numbers(notebook.listed(:least_sawn)) == [3, 4, 2, 1, 5]
}

test "a pin keeps its color when another is taken out" {
  var notebook = full_notebook()
  for number in [7, 8, 9] { _ = notebook.pin(number) }

  notebook.unpin(7)
  notebook.delete(8)
  expect notebook.pin(1) and notebook.pins == [some(1), none, some(9)]
}

// These are near the two ends of a full notebook.
type Few = Int where 0 <= it <= 11

fn spread(few: Few) -> Int {
  if few < 6 { few + 1 } else { few + 33 }
}

type Step = try_out(Few) | delete(Few) | pin(Few) | unpin(Few)
type Steps = List<Step> where it.size <= 12

data Line { number: Int, kind: Int, is_pinned: Bool = false }

test "a notebook agrees with a plain list" (steps: Steps) {
  set_time_limit(120s)
  var notebook = full_notebook(), written = 40
  var lines = List.filled_by(40, i => Line { number: i + 1, kind: i + 1 })
  for step in steps {
    match step {
      :try_out(few) => {
        is_new = not lines.any(line => line.kind == spread(few))
        if is_new {
          written += 1
          lines.push(Line { number: written, kind: spread(few) })
        }

        if lines.size > 40 {
          lines.remove(lines.find_where(line => not line.is_pinned) else panic("one isn't pinned"))
        }

        number =
          lines.first_where(line => line.kind == spread(few))?.number else panic("it's there")
        expect notebook.write(rings(u8(spread(few)))) == Mention { number, is_new }
      }
      :delete(few) => {
        lines.retain(line => line.number != spread(few))
        notebook.delete(spread(few))
      }
      :pin(few) => {
        has_room = lines.count(line => line.is_pinned) < 3
        for edit line in lines {
          if line.number == spread(few) and has_room { line.is_pinned = true }
        }

        _ = notebook.pin(spread(few))
      }
      :unpin(few) => {
        for edit line in lines {
          if line.number == spread(few) { line.is_pinned = false }
        }

        notebook.unpin(spread(few))
      }
    }

    expect notebook.entries
      == lines.map(line => Entry { number: line.number, reading: rings(u8(line.kind)) })
    expect notebook.pins.filter_map(pin => pin).sorted()
      == lines.filter(line => line.is_pinned).map(line => line.number)
  }
}
