fn at_ms(ms: Int, nanos: Int = 0) -> Time { FileTime.from_nanos(ms * 1_000_000 + nanos) }

test is_change_time_unique {
  at_ms(5000, 1), at_ms(5000, 1), :fresh => true
  at_ms(5000), at_ms(1000), :settled     => true
  at_ms(5000), at_ms(1000), :fresh       => false
  at_ms(5000), at_ms(5000), :settled     => false
  at_ms(5010), at_ms(5010), :settled     => false
}
