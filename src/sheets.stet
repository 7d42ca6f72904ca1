// Draws the two sheets as SVG. The map is drawn in the very coordinates that were checked.
import markup
import ./coast { Coast }
import ./geometry { Point }

const ink = "#1f2d3d"
const land_color = "#ecd49a"
const sea_color = "#bfe0ee"

// A map of this width makes a page 210 mm wide, which fits both A4 and Letter paper. Other maps are
// drawn at the same scale, so that their gaps are as easy to see.
const a4_map_width = 4040

pub fn puzzle_sheet(shore: Coast, width: Int) -> Text {
  page("Ashore or at Sea?", width, """
    <polygon id="coast" points="{listed(shore.points)}" fill="none" stroke="{ink}" stroke-width="13"/>
    """)
}

pub fn key_sheet(shore: Coast, width: Int) -> Text {
  page("Ashore or at Sea: the Key", width, """
    <rect width="{width}" height="{width}" fill="{sea_color}"/>
    <polygon id="coast" points="{listed(shore.points)}" fill="{land_color}" fill-rule="evenodd" stroke="{ink}" stroke-width="10"/>
    """)
}

fn page(title: Str, width: Int, map: Html) -> Text {
  millimeters = 210.0 * F64(width) / F64(a4_map_width)
  sheet: Html = """
    <svg xmlns="http://www.w3.org/2000/svg" width="{millimeters.to_fixed(1)}mm" height="{(millimeters * 1.3).to_fixed(1)}mm" viewBox="0 0 1000 1300" font-family="Georgia, 'DejaVu Serif', serif" text-anchor="middle" fill="{ink}">
    <title>{title}</title>
    <rect width="1000" height="1300" fill="white"/>
    <text x="500" y="72" font-size="42">{title}</text>
    <svg x="30" y="165" width="940" height="940" viewBox="0 0 {width} {width}" stroke-linejoin="round" stroke-linecap="round">
    {map}
    </svg>
    <rect x="30" y="165" width="940" height="940" fill="none" stroke="{ink}" stroke-width="1.5"/>
    </svg>

    """
  sheet.xml()
}

fn listed(points: [Point]) -> Text { points.map(point => "{point.x},{point.y}").join(" ") }
