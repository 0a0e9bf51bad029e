// Lemmas about adding up losses.
part of losses

// The losses of the parts of some hours add up to the loss of them all.
proof fn parts_add_up(
  hours: [Hour],
  parts: [List<Hour>],
  each_loss: [Loss],
  all: Loss,
  tracked: Performance,
  heat_loss: HeatLoss,
) {
  require identical(parts.flat_map(part => part), hours), each_loss.size == parts.size
  require every i, loss in each_loss { loss.adds_up(parts[i], tracked, heat_loss) }
  require all.clean_wh == each_loss.sum(loss => loss.clean_wh)
  require all.lost_wh == each_loss.sum(loss => loss.lost_wh)

  claim all.adds_up(hours, tracked, heat_loss)

  sum_by_pieces(hours, parts, hour => exact_clean_wh(hour, tracked, heat_loss))
  sum_by_pieces(hours, parts, hour => exact_lost_wh(hour, tracked, heat_loss))
  limited_adds_nothing(hours, tracked, heat_loss)
  prove every i, loss in each_loss {
    loss.clean_wh == parts[i].sum(hour => exact_clean_wh(hour, tracked, heat_loss))
      and loss.lost_wh == parts[i].sum(hour => exact_lost_wh(hour, tracked, heat_loss))
  } by {
    limited_adds_nothing(parts[i], tracked, heat_loss)
  }
}

proof fn limited_adds_nothing(hours: [Hour], tracked: Performance, heat_loss: HeatLoss) {
  spec counted = hours.filter(hour => hour.reading is not :limited)
  claim counted.sum(hour => exact_clean_wh(hour, tracked, heat_loss))
    == hours.sum(hour => exact_clean_wh(hour, tracked, heat_loss))
  claim counted.sum(hour => exact_lost_wh(hour, tracked, heat_loss))
    == hours.sum(hour => exact_lost_wh(hour, tracked, heat_loss))
}
