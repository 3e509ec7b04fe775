// The colors that mean something. Both the picture and the page's labels take them from here.
import shading { Rgb, srgb }
import ../rules/ports { Port }

pub table port_hex(port: Port) -> u32 {
  :norhaven  => 0x5b9dff
  :bellmouth => 0x45d69a
  :solano    => 0x8fe6f2
  :lastlight => 0xdfe3ea
  :tamoa     => 0xb0e04a
  :kaishan   => 0xff8348
  :meilun    => 0xffd24a
  :suvarna   => 0xff77b7
  :orissay   => 0xb78cff
}

const port_colors = Port.all.map(port => srgb(port_hex(port)))

pub fn of_port(port: Port) -> Rgb { port_colors[Int(port)] }
