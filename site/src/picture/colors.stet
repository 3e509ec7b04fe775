// The colors that mean something. Both the picture and the page's labels take them from here.
import colors { Color, rgb }
import shading { Rgb, srgb }
import ../rules/fleet { Line }
import ../rules/ports { Port }

pub const cargo = srgb(0xffb347)
pub const empties = srgb(0x8ff0ff)
pub const shortage = srgb(0xff5a5a)

pub table port_hex(port: Port) -> u32 {
  :norhaven  => 0x5b9dff
  :bellmouth => 0x45d69a
  :solano    => 0x8fe6f2
  :lastlight => 0xdfe3ea
  :tamoa     => 0xb0e04a
  :kaishan   => 0xff8348
  :meilun    => 0xffd24a
  :suvarna   => 0xff77b7
  :orissay   => 0xb78cff
}

const port_colors = Port.all.map(port => srgb(port_hex(port)))

pub fn of_port(port: Port) -> Rgb { port_colors[Int(port)] }

pub table line_hex(line: Line) -> u32 {
  :albatross => 0xe8e4d8
  :petrel    => 0xf0908a
  :tern      => 0x9be3a0
  :gannet    => 0xc5adff
  :fulmar    => 0xf2e58a
  :skua      => 0x8db8ff
}

const line_colors = Line.all.map(line => srgb(line_hex(line)))

pub fn of_line(line: Line) -> Rgb { line_colors[Int(line)] }

pub fn css(hex: u32) -> Color { rgb(u8.wrap(hex >> 16), u8.wrap(hex >> 8), u8.wrap(hex)) }
