// The light of the sun and the moon. Everything is colored by it, which makes the parts look like
// one place.
import math { pi }
import shading { Rgb, Vec2, cos, gray, rgb, saturate, sin, smoothstep, vec2 }
import ../rules/clock

// `direct` comes from the sun or the moon, and `sky` reaches into the shadows too. `shadow` is how
// far a shadow falls for each unit of height, and `night` runs from 0 to 1.
pub data Light { direct: Rgb, sky: Rgb, shadow: Vec2, night: F32 }

const sunset = F32(clock.sunset) / F32(clock.day_length)

// `phase` runs from 0 to 1 through a day, starting at dawn.
pub fn Light.at(phase: F32) -> Light {
  is_day = phase < sunset
  arc = pi * (if is_day { phase / sunset } else { (phase - sunset) / (1 - sunset) })
  height = sin(arc)

  // Both fade out at the horizon, so that the shadows never jump from one side to the other.
  risen = smoothstep(0, 0.22, height)
  shadow = vec2(-cos(arc), -0.3 - height * 0.45) / (0.38 + height * 0.7)
  twilight = rgb(0.42, 0.3, 0.44)
  if is_day {
    sun = rgb(0.92, 0.56, 0.2).mix(rgb(0.7, 0.73, 0.58), smoothstep(0.1, 0.9, height))
    sky = twilight.mix(rgb(0.42, 0.35, 0.52), smoothstep(0, 0.7, height))
    return Light { direct: sun * risen, sky, shadow, night: 0 }
  }

  night = smoothstep(0, 0.6, height)
  Light {
    direct: rgb(0.035, 0.075, 0.19) * risen,
    sky: twilight.mix(rgb(0.022, 0.03, 0.135), night),
    shadow,
    night,
  }
}

// How a color looks on a surface that leans by `tilt`. A ball's tilt is the way out from its top.
pub fn Light.on(self, color: Rgb, tilt: Vec2 = Vec2.zero()) -> Rgb {
  // Colors drain away by moonlight.
  seen = color.mix(gray(color.r * 0.35 + color.g * 0.5 + color.b * 0.15), @night * 0.8)
  seen * (@sky + @direct * max(1 - tilt.dot(@shadow), 0))
}

// How much of the light is lost in a shadow, from 0 to 1.
pub fn Light.shade(self) -> F32 { saturate(@direct.g / (@direct.g + @sky.g)) * 0.85 }

test "shadows fall west in the morning and east in the evening" {
  expect Light.at(0.1).shadow.x < -0.5 and Light.at(0.65).shadow.x > 0.5
}

test "the light never jumps, and never goes out" {
  for tick in 0..clock.day_length {
    now = Light.at(F32(tick) / clock.day_length).on(shading.white)
    next = Light.at(F32((tick + 1) % clock.day_length) / clock.day_length).on(shading.white)
    expect (now.r - next.r).abs() < 0.02 and now.b > 0.13
  }
}
