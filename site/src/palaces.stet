// The palace that's on show.
import ./rules/knossos { knossos }

pub var palace = knossos()

const beat = 500ms

task keep_working {
  loop {
    await sleep(beat)
    @palace.apply(:work)
  }
}
