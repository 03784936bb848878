import ./deck { Deck }
import ./helpers { full_pull }
import ./motion { Motion, Order }
import ./setup { Setup }
import ./shape { Bend }
import ./tape { Cue, Move, longest_take }

const one_twang = Tape { setup: Setup {}, first_pull: Bend { amount: 0.9 }, ticks: 4800 }

fn link_to(tape: Tape, name: Name = "Take 1") -> Text {
  write(Take { id: 7, name, tape, slaps: 999 })
}

fn with_cues(cues: [(Int, Move)]) -> Tape {
  Tape { ..one_twang, cues: cues.map(((tick, move)) => Cue { tick, move }) }
}

test "whatever is recorded comes back from its link, with nothing rounded" (
  id: Id,
  setup: Setup,
  turns: [(u8, Move); 8],
) {
  var strip = Motion(setup), deck = Deck()
  deck.obey(:record, edit strip)
  for order in [Order.pull(full_pull), Order.release] { deck.obey(:order(order), edit strip) }
  for (pause, move) in turns {
    for _ in 0..pause {
      _ = strip.step()
      deck.advance(edit strip)
    }

    deck.obey(:order(move.as_order(strip.arranged())), edit strip)
  }

  deck.obey(:stop, edit strip)
  [:made(tape)] = deck.collect() else panic("there isn't just one recording")
  item = Take(id, "Boing & <b>zoë</b> #1?", tape)
  expect read(write(item)) == item
}

// Links that have been sent have to go on working.
test "a link from the first release still opens" {
  text = "take=g98wD13YXUR6b8OrhEpQ232J5yv-hVJOQdR-5Mrl6Ovg4OIAAAAAAAA4QMCVsuIAAAAAAABeQBnAEqc"
    + "CXxjya8F3suKamZmZmdlOQBnoA8F-5OIAAAAAAABEQBncBcFB1OIAAAAAAAA0QBnQB8FSTuAZxAnBu2PBzDG"
    + "FUk5B1H7kyuXo6-Dg4gAAAAAAADhAwNkb4gAAAAAAAF5AGbgLwbtjwVORghoezDnArITiAAAAAAAA8D8ZrA3"
    + "Bu2PASL4ZoA-CGh7MOcCshOLNzMzMzMzsPwfklKxT"

  tape = with_cues([
    (1000, :slide(61.7)),
    (1500, :hold(40.0)),
    (2000, :coin(20.0)),
    (2500, :putty(none)),
    (3000, :order(:arrange(Setup { strip: :spoon }))),
    (3500, :order(:pull(full_pull))),
    (4000, :order(:release)),
  ])

  expect read(text) == Take { id: 7, name: "zoë", tape, slaps: 4 }
}

test "a link's slaps are counted afresh" { expect read(link_to(one_twang))?.slaps == 4 }

test "a link is refused if it's cut short, or if any character is lost, added or changed" {
  text = link_to(with_cues([(100, :slide(61.7))]))
  expect read(text) is not none
  for at in 0..text.size {
    (before, after) = (text[..at], text[at + 1..])
    expect read(before) is none and read(before + after) is none
    for other in ["A", "B", "z", "-", "%", "="] {
      expect read(before + other + text[at..]) is none
      if other != text[at..=at] { expect read(before + other + after) is none }
    }
  }
}

test "a link is refused if no player could have made its tape" {
  to_spoon = Move.order(:arrange(Setup { strip: :spoon }))
  expect read(link_to(with_cues([(9, :slide(220.0)), (9, to_spoon), (4800, :slide(55.0))])))
    is not none
  expect read(link_to(with_cues([(9, :slide(5.0))]))) is not none
  for tape in [
    Tape { ..one_twang, first_pull: Bend { amount: 0.01 } },
    with_cues([(9, :slide(220.1))]),
    with_cues([(9, :slide(4.9))]),
    with_cues([(9, :slide(F64.nan()))]),
    with_cues([(9, to_spoon), (9, :slide(54.0))]),
    with_cues([(9, :slide(50.0)), (8, :slide(60.0))]),
    with_cues([(4801, :slide(50.0))]),
    with_cues(List.filled(100_001, (9, Move.order(:hush)))),
  ] {
    expect read(link_to(tape)) is none
  }
}

test "a link is refused if no player could have typed its name" {
  expect read(link_to(one_twang, name: each(" ", " a", "a\nb"))) is none
}

// These have a good checksum, and values that the page's own types can't hold.
data ForgedSetup { overhang: F64 = 120.0, hold: F64 = 24.0, coin: F64 = 20.0 }
data ForgedBend { amount: F64 = 1.0 }

data ForgedTape {
  setup: ForgedSetup = ForgedSetup {},
  first_pull: ForgedBend = ForgedBend {},
  ticks: Int = 4800,
}

data Forgery is Bytes { id: Int = 7, name: Text = "Take 1", tape: ForgedTape = ForgedTape {} }

test "a link is refused if anything in it is out of its range" {
  expect read(seal(bytes.encode(Forgery {}))) is not none
  for tape in [
    ForgedTape { setup: ForgedSetup { overhang: 5000.0 } },
    ForgedTape { setup: ForgedSetup { overhang: 4.9 } },
    ForgedTape { setup: ForgedSetup { hold: F64.nan() } },
    ForgedTape { setup: ForgedSetup { coin: 0.0 } },
    ForgedTape { first_pull: ForgedBend { amount: 1.1 } },
    ForgedTape { ticks: longest_take + 1 },
    ForgedTape { ticks: -1 },
  ] {
    expect read(seal(bytes.encode(Forgery { tape }))) is none
  }

  for name in ["", "x".repeat(41)] { expect read(seal(bytes.encode(Forgery { name }))) is none }
}

// Chromium opens an address of up to 2 MB, and Firefox one of up to 1 MB.
test "30 seconds of sliding and moving the finger, 500 times a second each, fits in an address" {
  set_time_limit(2m)
  var cues = List<Cue>()
  for tick in 0..longest_take by 96 {
    share = F64(tick % 48_000) / 48_000.0
    cues.push(Cue { tick, move: :slide(30.0 + 190.0 * share) })
    cues.push(Cue { tick, move: :hold(4.0 + 56.0 * share) })
    if share == 0.0 {
      cues.extend([
        Cue { tick, move: :order(:pull(full_pull)) },
        Cue { tick, move: :order(:release) },
      ])
    }
  }

  item = Take(7, "Take 1", Tape { ..one_twang, cues, ticks: longest_take })
  text = write(item)
  expect item.tape.cues.size > 30_000 and text.size < 700_000 and read(text) == item
}
