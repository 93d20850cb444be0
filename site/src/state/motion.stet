// The clock by which the latest move is played out. The move itself has already been made, so
// nothing has to wait for this.
import ../drawing/snapping { quiver_time, snap_time }

// Milliseconds since the move, or none once the bands are at rest.
pub var elapsed: F64? = none

pub action start() {
  restart if running

  @elapsed = none
  if Window.matches_media("(prefers-reduced-motion: reduce)") { return }
  @elapsed = 0.0
  began = await Window.next_frame()
  loop {
    now = await Window.next_frame()
    if now - began > snap_time + quiver_time { break }
    @elapsed = now - began
  }

  @elapsed = none
}
