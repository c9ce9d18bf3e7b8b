// Each colony's color, which its bees, its marks and its nest all share.
import shading { Rgb, srgb }
import ../rules/colony { Colony }

// style.css has the same four colors.
pub const colony_colors = [srgb(0xffc933), srgb(0xff5a4d), srgb(0xc583ff), srgb(0x3fd8ff)]

pub const honey = srgb(0xf5a623)

pub fn color_of(colony: Colony) -> Rgb { colony_colors[Int(colony)] }
