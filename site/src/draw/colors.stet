// The colors that the picture shares with the page's text.
import shading { Rgb, srgb }

const order_colors: [u32; _] = [0xffb627, 0xff6b8b, 0x4fd8ff, 0xfff3dc, 0xb6f24a]
const tunnel_colors: [u32; _] = [0xb98cff, 0x3ff0c8, 0xff8a4c]

pub const jam: Rgb = srgb(0xff3b24)

pub fn of_order(order: Size) -> Rgb { srgb(order_colors[order]) }

pub fn of_tunnel(tunnel: Size) -> Rgb { srgb(tunnel_colors[tunnel]) }
