import test_tabs { BoundingBox, BrowserTab, css, wait }
import vectors { vec2 }
import ./helpers { clock, open_game }
import ./rules/racer { Racer }

with test_tabs

// This is where Emery and Garnet are drilling in the test below.
const drills = [vec2(821.0, 406.0), vec2(833.0, 420.0)]

// The box around all that's in a rival's color near those drills, apart from the grains themselves.
fn lettering(tab: BrowserTab, racer: Racer) -> BoundingBox {
  var low = vec2(1280.0, 800.0), high = vec2(0.0, 0.0)
  for y in 340..470 by 2 {
    for x in 790..866 by 2 {
      at = vec2(F64(x), F64(y))
      if drills.any(drill => (at - drill).length() < 13.0) { continue }
      color = tab.color_at(css("canvas"), at.x, at.y)
      if "#{color.r.hex(2)}{color.g.hex(2)}{color.b.hex(2)}" != "{racer.color}" { continue }
      low = low.min(at)
      high = high.max(at)
    }
  }

  BoundingBox { x: low.x, y: low.y, width: high.x - low.x, height: high.y - low.y }
}

test "Emery's and Garnet's names can both be read when they drill the same hole" {
  set_time_limit(5m)
  tab = open_game(address: "/?stone=42")
  tab.resize(1280, 800)
  tab.press("enter")
  wait(3s)
  tab.key_down("space")
  tab.key_down("left")
  wait(3s)
  expect clock(tab) == "2:56"

  (emery, garnet) = (lettering(tab, :emery), lettering(tab, :garnet))
  expect not emery.overlaps(garnet)
  for name in [emery, garnet] {
    expect name.width >= 30.0 and 6.0 <= name.height <= 14.0
    for drill in drills {
      grain = BoundingBox { x: drill.x - 14.0, y: drill.y - 14.0, width: 28.0, height: 28.0 }
      expect not name.overlaps(grain)
    }
  }
}
