test "readings are in order if each is later than the one before" {
  (minutes, is_in_order) = each(
    ([-540, 480, 481], true),
    ([-540, 480, 480], false),
    ([480, -540, 900], false),
    ([-540, 900, 480], false),
  )
  expect is_in_time_order(minutes.map(minute => Reading { minute, level: 50, app: :asleep }))
    == is_in_order
}
