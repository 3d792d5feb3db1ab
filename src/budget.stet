// Limits the work of one expansion. A few dozen defaults that each mention the last one twice would
// otherwise fill any memory.
import ./errors { TooLarge }

pub type Budget { max_size: Size, pub readonly left: Size }

pub fn Budget.new(max_size: Size) -> Budget { Budget { max_size, left: max_size } }

// Call this before building the bytes that it pays for.
pub fn Budget.spend(edit self, size: Size, times: Size = 1) {
  claim fails == (size * times > old @left)
  claim @left == if succeeds { old @left - size * times } else { old @left }

  if size.checked_mul(times) is some(total) and total <= @left {
    @left -= total
  } else {
    fail TooLarge { max_size: @max_size }
  }
}
