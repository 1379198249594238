// How a long series is cut up, so that the cores can share it.

part of readings

// Most work is done in chunks of this many readings.
const chunk_size = 1 << 15

// A conversion has fewer chunks, since each costs something to start. A rating starts each with no
// flows remembered, and a history makes a new BandIndex for each period in each.
fn conversion_chunk_size(stages: Size) -> Size { max(2 * chunk_size, stages.ceil_div(16)) }

// Where parts of these sizes start when they're laid end to end, and then where the last ends.
fn bounds_of(sizes: [Size]) -> List<Int> {
  claim result.size == sizes.size + 1
  claim every k in 1..result.size { 0 <= result[k - 1] <= result[k] <= result[sizes.size] }
  claim result[sizes.size] >= 0
  claim result[0] == 0 and every k, size in sizes { result[k + 1] == result[k] + size }

  var bounds: List<Int> = [0], end: Size = 0
  for size in sizes {
    invariant bounds.size >= 1 and bounds[bounds.size - 1] == end

    end = Size.of(end + size) else panic("the parts fit in memory")
    bounds.push(end)
  }

  bounds
}
