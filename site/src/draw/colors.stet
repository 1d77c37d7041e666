// The colors that the picture shares with the page's text.
import shading { Rgb, srgb }

pub const orders: [Literal; _] = ["#ffb627", "#ff6b8b", "#4fd8ff", "#fff3dc", "#b6f24a"]
pub const tunnels: [Literal; _] = ["#b98cff", "#3ff0c8", "#ff8a4c"]

pub const jam: Rgb = srgb(0xff3b24)
pub const ghost: Rgb = srgb(0xd6f0ff)
pub const reach: Rgb = srgb(0xffe95c)
pub const clash: Rgb = srgb(0xf01030)

pub fn of_order(order: Size) -> Rgb { from_css(orders[order]) }

pub fn of_tunnel(tunnel: Size) -> Rgb { from_css(tunnels[tunnel]) }

fn from_css(color: Str) -> Rgb {
  srgb(u32(color.replace("#", "").parse_digits(16) else panic("not a color")))
}
