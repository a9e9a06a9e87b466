// Times the control step alone, by replaying rings that were simulated beforehand.

import random

import hob { Hob }
import hob/coils { Burst, Coils, Ring }
import hob/kitchen { Board, iron_griddle, iron_pot, steel_pot }

const recorded_rings = 1_024
const pings = 4_000_000

type Replay { rings: List<Ring>, next: Size = 0, bursts: Int = 0 }

Replay is Coils {
  fn read_bus_volts(self) -> u32 { 560 }

  fn read_milliwatts(self, _burner: Size) -> u32 { 5_000_000 }

  fn ping(edit self, _burner: Size) -> Ring {
    @next = (@next + 1) % recorded_rings
    @rings[@next]
  }

  fn drive(edit self, _burner: Size, _burst: Burst) { @bursts += 1 }
}

fn main() {
  var rng = random.new(0)
  pots = [iron_pot, steel_pot, iron_griddle]
  rings = List.filled_by(recorded_rings, at => Board {}.ring(pots[at % pots.size], edit rng))

  for burners in [1, 4, 16, 1_000] {
    var cooker = Hob.new(burners, 4_000 * burners), replay = Replay { rings }
    for burner in 0..burners { cooker.request(burner, 5_000 + burner) }

    steps = pings / burners
    start = Clock.monotonic()
    with Coils = edit replay {
      for _ in 0..steps { cooker.step() }
    }

    nanos = (Clock.monotonic() - start).micros() * 1_000 / steps
    Console.print("{burners} burners: {nanos} ns a step, {replay.bursts} bursts")
  }
}
