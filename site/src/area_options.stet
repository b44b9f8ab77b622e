// The values of the options in any list of areas. An area's value is its id, which a rename leaves
// alone, so an area that's called "all" or "none" isn't taken for either of the others.
import ../../share/furniture { Area }

pub const whole_library_value = "all"
const no_area_value = "none"

pub fn area_value(area: Area) -> Text { area.id else no_area_value }
