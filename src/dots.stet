// Enlarges a picture, drawing each pixel as a round lamp.

pub type Zoom = Int where 1 <= it <= 64, "has to be from 1 to 64"

pub type Dot {
  zoom: Zoom,
  shades: List<u8>,  // for each point of a square, from 0 outside the lamp to 255 inside it
}

pub fn Dot.new(zoom: Zoom) -> Dot {
  // Below three points, there's no room for a round edge.
  if zoom < 3 {
    return Dot { zoom, shades: List.filled(zoom * zoom, u8(255)) }
  }

  middle = F64(zoom - 1) / 2.0
  radius = 0.46 * F64(zoom)
  shades = List.filled_by(zoom * zoom, at => {
    distance = (F64(at % zoom) - middle).hypot(F64(at / zoom) - middle)
    u8((255.0 * (radius + 0.5 - distance)).to_int_clamped(0, 255))
  })

  Dot { zoom, shades }
}

// Appends row y of the enlarged picture. `samples` is the small one, which is `width` pixels wide.
pub fn Dot.draw_row(self, samples: [u8], width: Size, y: Int, edit row: List<u8>) {
  pixels = samples[y / @zoom * 3 * width..][..3 * width]
  if @zoom == 1 {
    row.extend(pixels)
    return
  }

  shades = @shades[y % @zoom * @zoom..][..@zoom]
  for pixel in pixels.chunks(3) {
    for shade in shades {
      for sample in pixel { row.push(u8(u16(sample) * shade / 255)) }
    }
  }
}
