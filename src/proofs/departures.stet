// A hold's end is looked for in part of the log, and is claimed of all of it.
part of departures

proof fn stays_in_whole(exit: Exit, readings: [Reading], size: Int, edge: Int) {
  require 0 <= size <= readings.size
  claim if is_staying(exit, readings[..size], edge) { is_staying(exit, readings, edge) }

  prove every out in edge + 1..size {
    every far in out + 1..size {
      if speeds_up(exit, readings[..size], edge, out, far) {
        speeds_up(exit, readings, edge, out, far)
      }
    }
  }
}
