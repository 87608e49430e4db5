// The colors that more than one part of the picture uses.
import shading { Rgb, srgb }
import ../sightings

pub const gold: Rgb = sightings.gold_color
pub const brass: Rgb = srgb(0xb98a3c)
pub const linen: Rgb = srgb(0xf3ead8)
pub const ink: Rgb = srgb(0x15131c)
pub const stone: Rgb = srgb(0xb9a88f)
pub const carpet: Rgb = srgb(0x2e2640)
pub const lamplight: Rgb = srgb(0xffe2b8)
