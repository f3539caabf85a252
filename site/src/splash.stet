// The moment after a cluster lands, while shores settle and new places show their names.
import ./grid { Square }

const settling_ms = 650.0

pub var squares = List<Square>()
pub var roughness = 0.0

pub action start(landed: List<Square>) {
  restart if running

  @squares = landed
  @roughness = if Window.matches_media("(prefers-reduced-motion: reduce)") { 0.0 } else { 1.0 }
  began = await Window.next_frame()
  while @roughness > 0.0 {
    progress = min(1.0, (await Window.next_frame() - began) / settling_ms)
    @roughness = 1.0 - progress * progress * (3.0 - 2.0 * progress)
  }

  @squares = []
  await sleep(2s)
}
