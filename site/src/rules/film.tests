import ./helpers { twanged }
import ./motion { Order }
import ./setup { Setup }

// Films a twang while obeying the orders, and also returns the strip as it was at every tick.
fn shoot(setup: Setup, orders: [Order]) -> (Film, List<Motion>) {
  var strip = twanged(setup)
  var film = Film(strip)
  var history = List<Motion>()
  for order in orders {
    for _ in 0..700 {
      if strip.state == :swinging and strip.twangs == 1 { history.push(strip) }
      _ = strip.step()
    }

    strip.obey(order)
    film.add(strip)
  }

  (film, history)
}

fn steady_film() -> (Film, List<Motion>) { shoot(Setup {}, List.filled(10, Order.release)) }

test "the film shows exactly what happened, whatever the player did meanwhile" (
  setup: Setup,
  changes: [Setup; 3],
  last: Order,
) {
  orders = changes.map(change => Order.arrange(change.with_strip(setup.strip))) + [last]
  (film, history) = shoot(setup, orders)
  expect film.ticks == history.size
  for moment in 0..history.size by 175 { expect film.at(moment) == history[moment] }
}

test "a twang that played out in a hidden tab is filmed as closely as any other" {
  var strip = twanged(Setup {})
  var film = Film(strip)
  while strip.state == :swinging { _ = strip.step() }
  film.add(strip)
  expect film.frames.size >= film.ticks / 2400 > 50
}

test "however seldom the page looks, each moment is true and is within 50 ms of a frame" (
  setup: Setup,
  looks: [(u8, Setup); 3],
) {
  var strip = twanged(setup)
  var film = Film(strip)
  var history = List<Motion>()
  for (pause, change) in looks {
    for i in 0..40 * Int(pause) {
      if i % 800 == 1 and strip.state == :swinging { history.push(strip) }
      _ = strip.step()
    }

    strip.obey(:arrange(change.with_strip(setup.strip)))
    film.add(strip)
  }

  for seen in history {
    expect film.at(seen.ticks) == seen
    expect film.frames.any(frame => 0 <= seen.ticks - frame.ticks <= 2400)
  }
}

test "a film that ends with a swap of strips doesn't show the new one" {
  (film, _) = shoot(Setup {}, [:arrange(Setup { strip: :spoon }), :release])
  expect film.ticks == 700 and film.at(5000).setup.strip == :plastic_ruler
}

test "stepping from slap to slap finds each one at its tick" {
  (film, history) = steady_film()
  var moment = 0, found = 0
  while film.next_slap(moment) is some(next) {
    found += 1
    expect history[next - 1].contacts == found - 1 and history[next].contacts == found
    moment = next
  }

  expect found == 5
}

test "the strobe finds each phase within the latest cycle" {
  (film, _) = steady_film()
  phase = each(0.05, 0.3, 0.6, 0.95)
  moment = film.latest_at_phase(phase)
  expect phase_of(film.at(moment)).is_near(phase, 0.002)
  expect film.ticks - 1256 <= moment <= film.ticks
}
