// The sky and the land, in each digging's own light.
import browser
import ../rules/diggings { Digging }
import ./frame as frames { Frame, width }
import ./shapes { Pen, box, caption, line, noise, oval, placed, polygon }

// `sky` runs from the top down, and `ridges` and `sand` from far to near. The sun's place is a
// share of the sky's width and height.
data Light {
  sky: [Literal; 3],
  ridges: [Literal; 3],
  sand: [Literal; 2],
  plants: Literal,
  sun: Literal,
  sun_at: (F64, F64),
}

fn light_at(digging: Digging) -> Light {
  match digging {
    :flat => Light {
      sky: ["#232a55", "#8a5580", "#f7ab72"],
      ridges: ["#c27f78", "#965a64", "#683e4e"],
      sand: ["#b9795a", "#6b4030"],
      plants: "#33302f",
      sun: "#ffedbd",
      sun_at: (0.67, 0.74),
    }
    :gulch => Light {
      sky: ["#123f7a", "#3479ac", "#bcd6d2"],
      ridges: ["#bfa9a2", "#bd7a55", "#934b30"],
      sand: ["#d9a669", "#93602f"],
      plants: "#35553a",
      sun: "#fffdee",
      sun_at: (0.8, 0.2),
    }
    :pass => Light {
      sky: ["#1e262d", "#55575a", "#c69f68"],
      ridges: ["#9a8062", "#6f5946", "#473930"],
      sand: ["#a17c4e", "#54402a"],
      plants: "#272b22",
      sun: "#e6cc9c",
      sun_at: (0.76, 0.45),
    }
    :mesa => Light {
      sky: ["#2a1240", "#9c2f47", "#ff8a3c"],
      ridges: ["#c1503c", "#85303a", "#4c1c2c"],
      sand: ["#a65434", "#4d261f"],
      plants: "#26131a",
      sun: "#ffd582",
      sun_at: (0.42, 0.8),
    }
    :wash => Light {
      sky: ["#050919", "#111f45", "#335580"],
      ridges: ["#28416b", "#1c2e52", "#121d38"],
      sand: ["#41507a", "#1e2339"],
      plants: "#0a1220",
      sun: "#e6eeff",
      sun_at: (0.78, 0.28),
    }
  }
}

pub fn draw(pen: Pen, frame: Frame, digging: Digging) {
  light = light_at(digging)
  fill_band(pen, light.sky, 0.0, frame.horizon() + 1.0)
  if digging is :flat | :wash {
    draw_stars(pen, frame, if digging.is_dark() { 260 } else { 50 })
  }

  draw_sun(pen, frame, light)
  draw_clouds(pen, frame, light, Int(digging))
  for layer, color in light.ridges {
    draw_ridge(pen, frame, color, layer, 20 + Int(digging) * 9 + layer * 3)
  }

  fill_band(pen, light.sand, frame.horizon(), frame.height)
  draw_scrub(pen, frame, light)
  placed(
    pen,
    width - 82.0 * frame.zoom(),
    frame.horizon() + 20.0 * frame.zoom(),
    frame.zoom(),
    () => draw_office(pen, digging),
  )
}

fn fill_band(pen: Pen, colors: [Literal], top: F64, bottom: F64) {
  gradient = pen.create_linear_gradient(0, top, 0, bottom)
  for i, color in colors {
    gradient.add_color_stop((F64(i) / F64(colors.size - 1)).pow(0.8), color)
  }

  pen.fill_style = gradient
  pen.fill_rect(0, top, width, bottom - top)
}

fn draw_stars(pen: Pen, frame: Frame, count: Int) {
  for i in 0..count {
    (down, radius) = (noise(i, 6).powi(2), (0.4 + 0.8 * noise(i, 7)) * frame.zoom())
    oval(
      pen,
      "rgb(255 255 255 / {0.7 * (1.0 - down)})",
      noise(i, 5) * width,
      down * frame.horizon() * 0.75,
      radius,
      radius,
    )
  }
}

fn draw_sun(pen: Pen, frame: Frame, light: Light) {
  placed(pen, light.sun_at.0 * width, light.sun_at.1 * frame.horizon(), frame.zoom(), () => {
    glow = pen.create_radial_gradient(0, 0, 20, 0, 0, 190)
    glow.add_color_stop(0, "{light.sun}70")
    glow.add_color_stop(0.3, "{light.sun}22")
    glow.add_color_stop(1, "{light.sun}00")
    pen.fill_style = glow
    pen.fill_rect(-190, -190, 380, 380)
    oval(pen, light.sun, 0.0, 0.0, 25.0, 25.0)
  })
}

fn draw_clouds(pen: Pen, frame: Frame, light: Light, salt: Int) {
  for cloud in 0..6 {
    (x, y) =
      (noise(cloud, 70 + salt) * width, (0.2 + 0.5 * noise(cloud, 80 + salt)) * frame.horizon())
    for wisp in cloud * 5..cloud * 5 + 5 {
      oval(
        pen,
        "{light.sky[2]}1c",
        x + 130.0 * noise(wisp, 8),
        y + 16.0 * noise(wisp, 9),
        50.0 + 90.0 * noise(wisp, 10),
        4.5 * frame.zoom(),
      )
    }
  }
}

// A line of low hills with buttes standing on it. The nearer layers are lower.
fn draw_ridge(pen: Pen, frame: Frame, color: Str, layer: Int, salt: Int) {
  base = frame.horizon() + 1.0
  scale = frame.zoom() * (1.0 - 0.27 * F64(layer))
  hills = List.filled_by(61, i => {
    swell = (F64(i) * 0.17 + F64(salt)).sin() * 8.0 + noise(i, salt) * 3.0
    (F64(i) * 20.0, base - (28.0 - 6.0 * F64(layer) + swell) * scale)
  })

  polygon(pen, color, hills + [(width, base), (0.0, base)])
  for i in 0..3 - layer / 2 {
    x = (F64(i) + noise(i, salt)) * width / 3.0
    (half, tall) =
      ((16.0 + 70.0 * noise(i, salt + 1)) * scale, (70.0 + 45.0 * noise(i, salt + 2)) * scale)
    draw_butte(pen, color, x, base, half, tall)
  }
}

fn draw_butte(pen: Pen, color: Str, x: F64, base: F64, half: F64, tall: F64) {
  // Each point is how far it lies outside the flat top, and how high it is, as shares of `tall`.
  left_side = [
    (1.3, 0.0), (0.6, 0.3), (0.2, 0.55), (0.16, 0.8), (0.08, 0.83), (0.06, 0.97), (0.0, 1.0),
  ]
  right_side = [(-0.1, 1.0), (-0.07, 0.95), (0.05, 0.94), (0.11, 0.56), (0.5, 0.28), (1.2, 0.0)]
  outline = left_side.map(((out, up)) => (x - half - out * tall, base - up * tall))
    + right_side.map(((out, up)) => (x + half + out * tall, base - up * tall))
  polygon(pen, color, outline)
}

fn draw_scrub(pen: Pen, frame: Frame, light: Light) {
  for i in 0..130 {
    nearness = noise(i, 12)
    y = frame.horizon() + 3.0 + nearness * (frame.height - frame.horizon())
    placed(pen, noise(i, 11) * width, y, frame.zoom() * (0.4 + nearness), () => {
      if i % 5 == 0 {
        draw_tuft(pen, "{light.plants}99")
      } else {
        oval(pen, if i % 2 == 0 { "#00000012" } else { "#ffffff0c" }, 0.0, 0.0, 34.0, 1.6)
      }
    })
  }

  for (x, down, size) in [
    (34.0, 40.0, 1.15), (455.0, 8.0, 0.4), (490.0, 11.0, 0.28), (880.0, 15.0, 0.58),
  ] {
    placed(
      pen,
      x,
      frame.horizon() + down * frame.zoom(),
      size * frame.zoom(),
      () => draw_cactus(pen, light.plants),
    )
  }
}

fn draw_tuft(pen: Pen, color: Str) {
  for tip in [(-5.0, -6.0), (0.0, -9.0), (5.0, -8.0), (9.0, -4.0)] {
    line(pen, color, 1.0, [(0.0, 0.0), tip])
  }
}

fn draw_cactus(pen: Pen, color: Str) {
  oval(pen, "#0003", 0.0, 4.0, 22.0, 3.0)
  line(pen, color, 12.0, [(0.0, 0.0), (0.0, -88.0)])
  line(pen, color, 8.5, [(0.0, -32.0), (-13.0, -33.0), (-18.0, -39.0), (-18.0, -62.0)])
  line(pen, color, 8.5, [(0.0, -46.0), (13.0, -47.0), (18.0, -53.0), (18.0, -73.0)])
}

fn draw_office(pen: Pen, digging: Digging) {
  oval(pen, "#0003", 0.0, 1.0, 62.0, 4.0)
  box(pen, "#3d281f", -46.0, -66.0, 92.0, 66.0)
  box(pen, "#3d281f", -32.0, -76.0, 64.0, 12.0)
  for plank in 1..9 { box(pen, "#0003", -46.0, -8.0 * F64(plank), 92.0, 1.0) }

  box(pen, "#241611", -51.0, -41.0, 102.0, 5.0)
  box(pen, "#ffc873", -36.0, -30.0, 17.0, 30.0)
  caption(pen, "#f0dfbd", 14.0, "ASSAY", 0.0, -56.0)
  box(pen, "#f0dfbd", -6.0, -32.0, 44.0, 26.0)
  caption(pen, "#3d281f", 13.0, "{digging.posted}%", 16.0, -22.0)
  caption(pen, "#3d281f", 6.0, "OR BETTER", 16.0, -11.0)
}
