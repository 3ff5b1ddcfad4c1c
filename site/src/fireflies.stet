// Fireflies that come out over a solved lawn.
import random

const count = 22

data Firefly { left: F64, top: F64, drift: F64, delay: F64 }

const swarm = scatter()

fn scatter() -> List<Firefly> {
  var rng = random.new(7)
  List.filled_by(count, _ => Firefly {
    left: 8.0 + 84.0 * rng.float(),
    top: 15.0 + 75.0 * rng.float(),
    drift: 6.0 * rng.float() - 3.0,
    delay: 5.0 * rng.float(),
  })
}

pub view Fireflies() {
  <div class="fireflies" aria-hidden="true">
    for at, firefly in swarm key at {
      <span
        style.left="{firefly.left}%"
        style.top="{firefly.top}%"
        style.--drift="{firefly.drift}rem"
        style.animation-delay="{firefly.delay}s"
      ></span>
    }
  </div>
}
