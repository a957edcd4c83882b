// The words that the picture and the outline share, or that have to be recognized when read back.
import ./season { Season }

pub const undated = "Undated"

// A notebook may use these two as well, so each has to be its own `naming.name_key`.
pub const unknown_pollen = "unknown pollen"
pub const its_sibling = "its sibling"

// Each of these is followed by a lot's name.
pub const scheme_of = "Breeding scheme of "
pub const makeup_of = "Makeup of "
pub const cytoplasm_from = "Cytoplasm from "

pub fn heading_for(season: Season?) -> Str { season?.label else undated }
