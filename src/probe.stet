// The simulated controller's end of the debug port.
import ./controller { Controller }
import ./debug_port { Burst, DebugPort, Link }
import ./memory { Word }
import ./rate { ticks_per_second }

const tick_micros = 1_000_000 / ticks_per_second

pub type Probe { link: Link, controller: Controller }

pub fn Probe.new(link: Link, seed: u64) -> Probe {
  Probe { link, controller: Controller.new(seed) }
}

pub Probe is DebugPort {
  // The words of the allowance are spread evenly over the tick.
  fn transfer(edit self, bursts: [Burst], edit words: List<u32>) {
    // Whatever is read, the controller runs for the whole tick.
    claim @controller.micros == old @controller.micros + tick_micros

    // The port checks its own allowance, whatever the sampler was told that it is.
    claim debug_port.carried(bursts, @link) <= @link.allowance

    start = @controller.micros
    var carried = 0
    for done, burst in bursts {
      invariant carried == debug_port.carried(bursts[..done], @link) <= @link.allowance

      carried += @link.setup
      if carried + burst.count > @link.allowance { panic("the port's allowance was exceeded") }
      for offset in 0..burst.count {
        @controller.run_until(start + carried * tick_micros / @link.allowance)
        words.push(@controller.word(Word(burst.first + offset)))
        carried += 1
      }
    }

    @controller.run_until(start + tick_micros)
  }
}
