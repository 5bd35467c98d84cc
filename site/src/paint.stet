// The cars run through the rainbow, so that a sorted train can be told at a glance.
pub fn hue(car: Int, train_size: Int) -> Int { 20 + 300 * (car - 1) / max(train_size - 1, 1) }
