// A plan with all that follows from it: its crossings, and what the engineer still has to put
// right. Nothing that's laid can be, so it has no problems.
import ./cable { segments }
import ./clearance { min_clearance }
import ./geometry { Bounds, Point, Segment, distance, metre }
import ./metres
import ./pile { NearMiss, Pile }
import ./plan { Anchor, AnchorId, Link, Plan }
import ./sites { Site, SiteId }
import ./track { Track }

// Less than this can simply lie slack.
pub const max_slack = 1 * metre

pub type Fault =
  | no_cable
  | spare_length(Size)
  | enters_landing_area(SiteId)
  | lands_on_cable(AnchorId)
  | crosses_itself
  | nearly_misses(AnchorId)
  | landing_areas_overlap(SiteId)

pub Fault is Shown {
  fn text(self) -> Text {
    match self {
      :no_cable => "has no cable"
      :spare_length(spare) => "has {metres.text(spare)} m to lay in loops"
      :enters_landing_area(other) => "runs through {other}'s landing area"
      :lands_on_cable(laid) => "would land on {laid}'s cable"
      :crosses_itself => "crosses itself"
      :nearly_misses(other) => "passes within {metres.text(min_clearance)} m of {other}"
      :landing_areas_overlap(other) => "overlaps {other}'s landing area"
    }
  }
}

// `at` is where to look.
pub data Problem { site: SiteId, fault: Fault, at: Point }

pub type Survey {
  pub readonly plan: Plan,
  pub readonly pile: Pile,
  pub readonly problems: List<Problem>,
}
  // The crossings and near misses are always those of this plan.
  claim @pile.describes(@plan)

pub fn Survey.of(take plan: Plan) -> Survey {
  claim identical(result.plan, plan)

  areas = sites.all(plan)
  pile = Pile.of(plan)
  planned = areas.filter(area => not area.is_laid)
  var problems = List<Problem>(), landings = List<Problem>()
  for turn, anchor in plan.anchors {
    if plan.is_laid(turn) {
      for area in areas_entered(anchor, planned) {
        landings.push(Problem { site: area.id, fault: :lands_on_cable(anchor.id), at: area.at })
      }

      continue
    }

    problems.append(cable_problems(anchor, areas))
    for NearMiss { earlier, at } in pile.beside[turn] {
      fault = Fault.nearly_misses(plan.anchors[earlier].id)
      problems.push(Problem { site: :anchor(anchor.id), fault, at })
    }
  }

  problems.append(landings + overlaps(areas))
  Survey { plan, pile, problems }
}

pub fn Survey.faults_of(self, site: SiteId) -> List<Fault> {
  @problems.filter(problem => problem.site == site).map(problem => problem.fault)
}

// Returns the areas that the anchor's cable runs through, apart from those at its two ends.
fn areas_entered(anchor: Anchor, areas: [Site]) -> List<Site> {
  Link { plug, cable } = anchor.link else return []
  bounds = Bounds.around(cable.route.value) else panic("a route has two ends")
  steps = segments(cable.route.value)
  areas.filter(area => {
    area.id != :anchor(anchor.id)
      and area.id != :box(plug.box)
      and area.bounds().overlaps(bounds)
      and steps.any(step => step.enters_circle(area.at, area.radius))
  })
}

fn cable_problems(anchor: Anchor, areas: [Site]) -> List<Problem> {
  site = SiteId.anchor(anchor.id)
  Link { cable, .. } = anchor.link else return [Problem { site, fault: :no_cable, at: anchor.at }]
  var problems = List<Problem>()
  for area in areas_entered(anchor, areas) {
    problems.push(Problem { site, fault: :enters_landing_area(area.id), at: area.at })
  }

  if self_crossing(cable.route.value) is some(at) {
    problems.push(Problem { site, fault: :crosses_itself, at })
  }

  spare = cable.spare()
  if spare > max_slack {
    problems.push(Problem { site, fault: :spare_length(spare), at: anchor.at })
  }

  problems
}

// Returns the first place where a route comes back onto itself.
fn self_crossing(route: [Point]) -> Point? {
  var points = copy route
  points.dedup()
  track = Track.of(Frozen.of(points))
  for (i, j) in track.close_steps(track, 0) {
    if j >= i { continue }
    step = track.step(i)
    back = Segment { from: step.from, to: track.step(i - 1).from }
    if not step.forks_from(back) { return step.from }
    if j < i - 1 and step.touches(track.step(j)) { return step.contact_with(track.step(j)) }
  }

  none
}

// Each overlap is a problem of the later site, or of the earlier if only that one is planned.
fn overlaps(areas: [Site]) -> List<Problem> {
  var problems = List<Problem>()
  for i, area in areas {
    for other in areas[..i] {
      if area.bounds().overlaps(other.bounds())
          and distance(area.at, other.at) < area.radius + other.radius {
        (site, fixed) = if area.is_laid { (other, area) } else { (area, other) }
        if site.is_laid { continue }
        problems.push(Problem {
          site: site.id,
          fault: :landing_areas_overlap(fixed.id),
          at: site.at,
        })
      }
    }
  }

  problems
}
