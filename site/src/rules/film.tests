import ./helpers { twanged }
import ./motion { Order }
import ./setup { Setup }

// Films a twang while obeying the orders, and also returns the strip as it was at every tick.
fn shoot(setup: Setup, orders: [Order]) -> (Film, List<Motion>) {
  var strip = twanged(setup)
  var film = Film(strip)
  var history = List<Motion>()
  for order in orders {
    for _ in 0..700 {
      if strip.state == :swinging and strip.twangs == 1 { history.push(strip) }
      _ = strip.step()
    }

    strip.obey(order)
    film.add(strip)
  }

  (film, history)
}

fn steady_film() -> (Film, List<Motion>) { shoot(Setup {}, List.filled(10, Order.release)) }

test "the film shows exactly what happened, whatever the player did meanwhile" (
  setup: Setup,
  changes: [Setup; 3],
  last: Order,
) {
  orders = changes.map(change => Order.arrange(change.with_strip(setup.strip))) + [last]
  (film, history) = shoot(setup, orders)
  expect film.ticks == history.size
  for moment in 0..history.size by 175 { expect film.at(moment) == history[moment] }
}

test "a twang that played out in a hidden tab is filmed as closely as any other" {
  var strip = twanged(Setup {})
  var film = Film(strip)
  while strip.state == :swinging { _ = strip.step() }
  film.add(strip)
  expect film.frames.size >= film.ticks / 2400 > 50
}

test "however seldom the page looks, each moment is true and is within 50 ms of a frame" (
  setup: Setup,
  looks: [(u8, Setup); 3],
) {
  var strip = twanged(setup)
  var film = Film(strip)
  var history = List<Motion>()
  for (pause, change) in looks {
    for i in 0..40 * Int(pause) {
      if i % 800 == 1 and strip.state == :swinging { history.push(strip) }
      _ = strip.step()
    }

    strip.obey(:arrange(change.with_strip(setup.strip)))
    film.add(strip)
  }

  for seen in history {
    expect film.at(seen.ticks) == seen
    expect film.frames.any(frame => 0 <= seen.ticks - frame.ticks <= 2400)
  }
}

test "a film that ends with a swap of strips doesn't show the new one" {
  (film, _) = shoot(Setup {}, [:arrange(Setup { strip: :spoon }), :release])
  expect film.ticks == 700 and film.at(5000).setup.strip == :plastic_ruler
}

test "stepping from slap to slap finds each one at its tick" {
  (film, history) = steady_film()
  var moment = 0.0, found = 0
  while film.next_slap(moment) is some(next) {
    found += 1
    at = next.to_int_clamped()
    expect F64(at) == next and history[at - 1].contacts == found - 1
    expect history[at].contacts == found
    moment = next
  }

  expect found == 5
}

test "the strobe finds each phase within the latest cycle" {
  (film, _) = steady_film()
  phase = each(0.05, 0.3, 0.6, 0.95)
  moment = film.latest_at_phase(phase)
  expect phase_of(film.between(moment)).is_near(phase, 0.002)
  expect F64(film.ticks - 1256) <= moment <= F64(film.ticks)
}

test "between two ticks, the strip is on its way from the one to the other" (
  setup: Setup,
  goal: u8,
  moment: u8,
) {
  (film, history) = shoot(setup, [:arrange(setup.slid_to(F64(goal))), :release])
  at = min(600 + Int(moment), history.size - 2)
  expect film.between(F64(at)) == history[at]
  (nearly, next) = (film.between(F64(at) + 0.999_999_9), history[at + 1])
  expect nearly.contacts == next.contacts and nearly.half == next.half
  expect nearly.progress.is_near(next.progress, 1e-6)
}

fn squeak_film(hold: F64) -> Film {
  shoot(Setup { strip: :wooden_ruler, overhang: 5.0, hold }, [:release]).0
}

test "each slap of a squeak is shown as it lands, though it may have lifted again within its tick" {
  film = squeak_film(each(4.0, 60.0))
  var moment = 0.0, found = 0
  while film.next_slap(moment) is some(next) {
    found += 1
    shown = film.between(next)
    expect shown.contacts == found and shown.half == :down and shown.progress < 0.101
    moment = next
  }

  expect found == film.at(700).contacts >= 10
}

test "the strobe finds each phase of a squeak too" {
  film = squeak_film(each(4.0, 60.0))
  phase = each(0.003, 0.05, 0.3, 0.6, 0.95)
  expect phase_of(film.between(film.latest_at_phase(phase))).is_near(phase, 1e-6)
}
