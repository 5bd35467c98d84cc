// The cars run through the rainbow, so that a sorted train can be told at a glance. An element
// that has the class `painted` and this --hue gets the car's color from style.css.
pub fn hue(car: Int, train_size: Int) -> Int { 20 + 300 * (car - 1) / max(train_size - 1, 1) }
