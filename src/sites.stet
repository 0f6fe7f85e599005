// A site is a box or an anchor. Each is lowered from the surface into a round landing area.
import ./geometry { Bounds, Distance, Point, max_distance }
import ./plan { AnchorId, BoxId, Plan }

pub type SiteId = box(BoxId) | anchor(AnchorId)

pub SiteId is Shown {
  fn text(self) -> Text {
    match self {
      :box(id) => "{id}"
      :anchor(id) => "{id}"
    }
  }
}

pub data Site { id: SiteId, at: Point, radius: Distance, is_laid: Bool }

// The boxes, and then the anchors in laying order.
pub fn all(plan: Plan) -> List<Site> {
  boxes = plan.boxes.map((id, box) => Site {
    id: :box(id),
    at: box.at,
    radius: box.radius,
    is_laid: plan.is_box_laid(id),
  })

  anchors = plan.anchors.map(anchor => Site {
    id: :anchor(anchor.id),
    at: anchor.at,
    radius: anchor.radius,
    is_laid: plan.has_sailed(anchor.year),
  })

  boxes + anchors
}

pub fn find(plan: Plan, id: SiteId) -> Site? { all(plan).first_where(site => site.id == id) }

// The part of the landing area that's on the chart.
pub fn Site.bounds(self) -> Bounds {
  Bounds {
    west: max(@at.east - @radius, -max_distance),
    east: min(@at.east + @radius, max_distance),
    south: max(@at.north - @radius, -max_distance),
    north: min(@at.north + @radius, max_distance),
  }
}
