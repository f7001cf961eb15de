// Why the folded meter keeps in step with the plain one.

import ./bands { Band, PerBand, band_count, meter_sections }
import ./biquads { Biquad, Cell, Row }
import ./crossover { Memory, Section, holds_band, is_middle, lane_of, lead }
import ./plain_meter as plain { Signal, Sums }

type Filters = Memory<meter_sections>

pub spec fn is_chain_for(band: Band, chain: [Biquad]) -> Bool {
  chain.size == if is_middle(band) { 2 * meter_sections } else { meter_sections }
}

// A band's lanes hold what its plain biquads do at that time, or will once they're flushed.
pub spec fn is_in_step(
  memory: Filters,
  band: Band,
  chain: [Biquad],
  signal: Signal,
  time: Int,
  owes_flush: Bool,
) -> Bool {
  is_chain_for(band, chain)
    and time >= -lead
    and (every i in 0..meter_sections {
      stage = chain.size - meter_sections + i
      is_cell(memory.cell(i, lane_of(band)), owes_flush, plain.cell(chain, stage, signal, time))
    })
    and if is_middle(band) {
      (every i in 0..meter_sections {
        is_cell(memory.cell(i, band - 1), owes_flush, plain.cell(chain, i, signal, time + lead))
      })
        and every due in time..time + lead {
          identical(
            memory.recent[(due + lead) % lead][band - 1],
            plain.output(chain, meter_sections, signal, due),
          )
        }
    }
}

spec fn is_cell(held: Cell, owes_flush: Bool, expected: Cell) -> Bool {
  identical(if owes_flush { held.flushed() } else { held }, expected)
}

pub proof fn steps_along(
  was: Filters,
  memory: Filters,
  band: Band,
  chain: [Biquad],
  signal: Signal,
  time: Int,
  y: F64,
) {
  require is_in_step(was, band, chain, signal, time, false)
  require memory.has_stepped(
    was,
    band,
    chain,
    (time + lead) % lead,
    F64(signal.at(if is_middle(band) { time + lead } else { time })),
    y,
  )

  claim is_in_step(memory, band, chain, signal, time + 1, signal.place(time + 1) == 0)
  claim identical(y, plain.output(chain, chain.size, signal, time))
}

pub spec data Model { chains: [List<Biquad>], signal: Signal }

pub spec fn Model.is_folded(self, sections: [Section]) -> Bool {
  @chains.size == band_count
    and every band in 0..band_count { holds_band(sections, band, @chains[band]) }
}

pub spec fn Model.has_filters(self, memory: Filters, time: Int, owes_flush: Bool) -> Bool {
  @chains.size == band_count and every band in 0..band_count {
    is_in_step(memory, band, @chains[band], @signal, time, owes_flush)
  }
}

pub spec fn Model.has_sums(self, whole: Row, latest: Row, time: Int) -> Bool {
  @chains.size == band_count and every band in 0..band_count {
    identical(
      Sums { whole: whole[lane_of(band)], latest: latest[lane_of(band)] },
      plain.sums(@chains[band], @signal, time),
    )
  }
}

pub spec fn Model.gives(self, y: Row, time: Int) -> Bool {
  @chains.size == band_count and every band, chain in @chains {
    identical(y[lane_of(band)], plain.output(chain, chain.size, @signal, time))
  }
}

pub spec fn Model.has_frame(self, frame: PerBand, start: Int, count: Int) -> Bool {
  @chains.size == band_count and every band, chain in @chains {
    identical(frame[band], plain.energy_in(chain, @signal, start, count))
  }
}
