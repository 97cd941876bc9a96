// Welds a simulated tank that's tacked and out of round, through three mishaps, and prints the
// record.

import seamweld { Head, Record, Settings }
import seamweld/simulator { Mishap, SimulatedHead, Tack, Tank }

fn main() -> u8 {
  settings = Settings { lift_um: 3000, max_bridge_steps: 240, sector_count: 24 }
  tacks =
    List.filled_by(6, at => Tack { first_step: 2000 + 6000 * at, length_steps: 172, fill_mm: 1.5 })
  mishaps = [
    Mishap { after_steps: 5000, trouble: :short_circuit(8ms) },
    Mishap { after_steps: 14_000, trouble: :arc_out },
    Mishap { after_steps: 27_000, trouble: :gas_cut(2s) },
  ]

  var head = SimulatedHead.new(Tank { tacks, bead_fill_mm: 1.5 }, settings.sample_hz, mishaps)
  report = with Head = edit head { seamweld.weld(settings) }

  print_sectors(report.record)
  print_passes(report.record)
  match report.outcome {
    :complete => Console.print("Complete after {head.seconds.to_fixed(0)} s.")
    :incomplete(fault) => Console.print("Incomplete: {fault}.")
  }

  u8(report.outcome != :complete)
}

fn print_sectors(record: Record) {
  Console.print("angle  arc volts    cross mm  height mm")
  for index, slot in record.sectors {
    angle = "{360 * index / record.sectors.size}".pad_start(5)
    sector = slot else {
      Console.print("{angle}  no good weld")
      continue
    }

    volts = "{thousandths(sector.low_mv)}-{thousandths(sector.high_mv)}"
    cross = thousandths(sector.center.cross_um).pad_start(8)
    height = thousandths(sector.center.height_um).pad_start(9)
    mark = if sector.is_bridged { "  bridged" } else { "" }
    Console.print("{angle}  {volts}  {cross}  {height}{mark}")
  }
}

fn print_passes(record: Record) {
  for index, pass in record.passes() {
    extent = match pass.good {
      some(good) => {
        from = thousandths(record.millidegrees(good.from))
        "good for {good.to - good.from} steps from {from} degrees"
      }
      none => "nothing good"
    }

    ending = if pass.interruption is some(cause) { ", until {cause.description}" } else { "" }
    Console.print("Pass {index + 1}: {extent}{ending}.")
  }
}

fn thousandths(number: Int) -> Text { (F64(number) / 1000.0).to_fixed(2) }
