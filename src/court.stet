// The measurements of a standard table, net and ball, in millimeters.

pub const half_width_mm = 762
pub const half_length_mm = 1370
pub const net_height_mm = 153
pub const ball_radius_mm = 20

pub type Across = Int where -half_width_mm <= it <= half_width_mm
pub type Depth = Int where 0 <= it <= half_length_mm

// A place on the player's half: how far to the player's right of the center line, and how far past
// the net.
pub data Spot { across_mm: Across, depth_mm: Depth }
