// The plan: junction boxes, anchors, their cables and the order in which those are laid.
import ./cable { Cable, Course, reaches, runs_between }
import ./geometry { Distance, Point }
import ./metres

pub type Number = Int where it >= 1
pub type Year = Int where 1000 <= it <= 9999

pub data BoxId { number: Number }
pub data AnchorId { number: Number }

pub BoxId is Shown {
  fn text(self) -> Text { "J{@number}" }
}

pub AnchorId is Shown {
  fn text(self) -> Text { "A{@number}" }
}

// `radius` is that of its landing area. Its sockets are numbered from 1.
pub data JunctionBox { at: Point, radius: Distance, sockets: Number }

pub data Plug { box: BoxId, socket: Number }
pub data Link { plug: Plug, cable: Cable }

// An anchor has at most one cable, which goes by the anchor's name and is laid on its voyage.
pub data Anchor { id: AnchorId, at: Point, radius: Distance, year: Year, link: Link? = none }

// `anchors` is in laying order, and an anchor's position in it is called its *turn*.
pub type Plan {
  pub readonly boxes: Map<BoxId, JunctionBox>,
  pub readonly anchors: List<Anchor>,
  // Anchors of this year or earlier are *laid*, with their cables. The rest are *planned*.
  pub readonly last_sailed: Year? = none,
}
  // **No socket takes two cables.**
  claim every i in 0..@anchors.size {
    every j in 0..i { can_coexist(@anchors[i], @anchors[j]) }
  }

  // An earlier voyage's cables are all laid before a later one's.
  claim every i in 0..@anchors.size {
    every j in 0..i { @anchors[j].year <= @anchors[i].year }
  }

  claim every anchor in @anchors { is_connected_properly(anchor, @boxes) }

  // A laid anchor has a cable.
  claim every anchor in @anchors {
    if @last_sailed is some(last) and anchor.year <= last { anchor.link is not none }
  }

  // **What's laid stays put.** The exceptions change what counts as laid, and alter no cable.
  claim every method except [sail, sail_to, take_back_sailing, recover] { @has_seabed_of(old self) }

// Whether the same anchors are laid, in the same order, and each is as it was to the last waypoint.
pub spec fn Plan.has_seabed_of(self, earlier: Plan) -> Bool {
  @last_sailed == earlier.last_sailed
    and @has_all_laid_in(earlier)
    and earlier.has_all_laid_in(self)
}

spec fn Plan.has_all_laid_in(self, other: Plan) -> Bool {
  every i in 0..other.anchors.size {
    if other.is_laid(i) { i < @anchors.size and @anchors[i] == other.anchors[i] }
  }
}

spec fn can_coexist(a: Anchor, b: Anchor) -> Bool {
  a.id != b.id
    and not (a.link is some(first) and b.link is some(second) and first.plug == second.plug)
}

// A cable is in a socket that exists, and its route runs from that box to its anchor.
spec fn is_connected_properly(anchor: Anchor, boxes: Map<BoxId, JunctionBox>) -> Bool {
  link = anchor.link else return true
  box = boxes.get(link.plug.box) else return false
  link.plug.socket <= box.sockets and runs_between(link.cable.route.value, box.at, anchor.at)
}

// Whether the anchor's cable is in this socket, with this length and these bends and loops.
pub fn Anchor.is_cabled(self, plug: Plug, length: Distance, course: Course) -> Bool {
  @link is some(link)
    and link.plug == plug
    and link.cable.length == length
    and link.cable.course == course
}

// Whether the anchor has all that the engineer chose for the other's cable. Its route may differ.
pub spec fn Anchor.has_cable_of(self, other: Anchor) -> Bool {
  link = other.link else return @link is none
  @is_cabled(link.plug, link.cable.length, link.cable.course)
}

// Whether an anchor is as it was, apart from its cable.
pub spec fn Anchor.has_site_of(self, other: Anchor) -> Bool {
  self == Anchor { ..other, link: @link }
}

// Whether the boxes, the laying order and every other anchor are as they were.
pub spec fn Plan.differs_only_at(self, earlier: Plan, turn: Size) -> Bool {
  identical(@boxes, earlier.boxes)
    and @anchors.size == earlier.anchors.size
    and every i in 0..@anchors.size { i == turn or @anchors[i] == earlier.anchors[i] }
}

// Whether the anchor that had this turn still has its cable, though it may have another turn now,
// and all the other sites are as they were.
pub spec fn Plan.changes_only_site(self, earlier: Plan, turn: Size) -> Bool {
  was = earlier.anchors.get(turn) else return false
  identical(@boxes, earlier.boxes) and any now in 0..@anchors.size {
    @anchors[now].id == was.id
      and @anchors[now].has_cable_of(was)
      and @anchors.without(now) == earlier.anchors.without(turn)
  }
}

// Whether the boxes other than this one are as they were.
pub spec fn Plan.has_other_boxes_of(self, earlier: Plan, id: BoxId) -> Bool {
  every other: BoxId { other == id or @boxes.get(other) == earlier.boxes.get(other) }
}

// Whether the anchors are as they were, and in the same order, apart from their cables' routes.
pub spec fn Plan.has_anchors_of(self, earlier: Plan) -> Bool {
  @anchors.size == earlier.anchors.size and every i in 0..@anchors.size {
    @anchors[i].has_site_of(earlier.anchors[i]) and @anchors[i].has_cable_of(earlier.anchors[i])
  }
}

pub type Refusal =
  | too_short(AnchorId, length: Distance, needed: Size)
  | socket_taken(Plug, holder: AnchorId)
  | no_such_socket(Plug)
  | no_such_box(BoxId)
  | box_exists(BoxId)
  | anchor_exists(AnchorId)
  | box_in_use(BoxId)
  | first_of_voyage(AnchorId)
  | last_of_voyage(AnchorId)
  | anchor_laid(AnchorId)
  | box_laid(BoxId)
  | already_sailed(last: Year)
  | not_laid(AnchorId)
  | nothing_planned
  | nothing_sailed
  | no_next_voyage
  | sails_without_cable(AnchorId, Year)

pub Refusal is Shown {
  fn text(self) -> Text {
    match self {
      :too_short(id, length, needed) => {
        "{id}'s cable is {metres.text(length)} m long, and that route takes {metres.text(needed)} m"
      }
      :socket_taken(plug, holder) => "{holder}'s cable is in socket {plug.socket} of {plug.box}"
      :no_such_socket(plug) => "{plug.box} has no socket {plug.socket}"
      :no_such_box(id) => "there's no box {id}"
      :box_exists(id) => "there's already a box {id}"
      :anchor_exists(id) => "there's already an anchor {id}"
      :box_in_use(id) => "{id} still has cables plugged into it"
      :first_of_voyage(id) => "{id} is already the first of its voyage"
      :last_of_voyage(id) => "{id} is already the last of its voyage"
      :anchor_laid(id) => "{id} and its cable are laid, so they can't be changed"
      :box_laid(id) => "{id} is laid, so it can't be moved"
      :already_sailed(last) => "the voyages up to {last} are laid, so no anchor can join them"
      :not_laid(id) => "{id} is only planned, so it can't be recovered"
      :nothing_planned => "nothing is planned, so there's no voyage to sail"
      :nothing_sailed => "no voyage is marked as sailed"
      :no_next_voyage => "there can't be another voyage, as a year has four digits"
      :sails_without_cable(id, year) => "{year} can't have sailed, as {id} has no cable"
    }
  }
}

pub fn Plan.new() -> Plan { Plan { boxes: Map(), anchors: [] } }

pub fn Plan.turn_of(self, id: AnchorId) -> Size? {
  claim if result is some(turn) { turn < @anchors.size and @anchors[turn].id == id }

  @anchors.find_where(anchor => anchor.id == id)
}

pub fn Plan.names(self, turns: [Size]) -> List<Text> { turns.map(turn => "{@anchors[turn].id}") }

pub fn Plan.has_sailed(self, year: Year) -> Bool { @last_sailed is some(last) and year <= last }

pub fn Plan.is_laid(self, turn: Size) -> Bool {
  require turn < @anchors.size

  @has_sailed(@anchors[turn].year)
}

// The laid anchors come first, so this is also the turn of the first that's planned.
pub fn Plan.laid_count(self) -> Size {
  claim result <= @anchors.size
    and every turn in 0..@anchors.size { @is_laid(turn) == (turn < result) }

  @anchors.find_where(anchor => not @has_sailed(anchor.year)) else @anchors.size
}

// A box is laid while it has a laid cable.
pub fn Plan.is_box_laid(self, id: BoxId) -> Bool {
  @anchors.any(anchor => @has_sailed(anchor.year) and anchor.link?.plug.box == id)
}

pub fn Plan.refuse_if_laid(self, turn: Size) {
  require turn < @anchors.size

  if @is_laid(turn) { fail Refusal.anchor_laid(@anchors[turn].id) }
}

fn Plan.refuse_if_sailed(self, year: Year) {
  if @last_sailed is some(last) and year <= last { fail Refusal.already_sailed(last) }
}

// The *next voyage* is the earliest with a planned anchor, or else the year after the last sailed.
pub spec fn Plan.is_next_voyage(self, year: Year) -> Bool {
  if every anchor in @anchors { @has_sailed(anchor.year) } {
    return @last_sailed is some(last) and year == last + 1
  }

  not @has_sailed(year)
    and (any anchor in @anchors { anchor.year == year })
    and every anchor in @anchors { @has_sailed(anchor.year) or year <= anchor.year }
}

pub fn Plan.next_voyage(self) -> Year {
  claim if succeeds { @is_next_voyage(result) }
  claim if @last_sailed is some(last) and last < 9999 { succeeds }

  if @first_planned_year() is some(year) { return year }
  last = @last_sailed else fail Refusal.nothing_planned
  Year.of(last + 1) else fail Refusal.no_next_voyage
}

pub fn Plan.first_planned_year(self) -> Year? { @anchors.get(@laid_count())?.year }

// Returns 1 for the first anchor of its voyage, and so on.
pub fn Plan.place_in_voyage(self, turn: Size) -> Size {
  require turn < @anchors.size

  @anchors[..turn].count(anchor => anchor.year == @anchors[turn].year) + 1
}

pub fn Anchor.is_plugged_into(self, plug: Plug) -> Bool {
  @link is some(link) and link.plug == plug
}

// Returns the turn of the cable that's in this socket.
pub fn Plan.holder_of(self, plug: Plug) -> Size? {
  @anchors.find_where(anchor => anchor.is_plugged_into(plug))
}

fn lay(anchor: AnchorId, from: Point, to: Point, length: Distance, take course: Course) -> Cable {
  Cable.lay(from, to, length, course) catch e { fail Refusal.too_short(anchor, length, e.needed) }
}

pub fn Plan.add_box(edit self, id: BoxId, box: JunctionBox) {
  claim fails == (old @boxes).has(id)
  claim if fails { identical(self, old self) } else { @boxes.get(id) == box }
  claim @has_other_boxes_of(old self, id) and @anchors == old @anchors
  claim if succeeds {
    @boxes.entry_list() == (old @boxes).entry_list() + [MapEntry { key: id, value: box }]
  }

  if @boxes.has(id) { fail Refusal.box_exists(id) }
  @boxes[id] = box
}

// A box's cables follow it if it moves.
pub fn Plan.set_box(edit self, id: BoxId, box: JunctionBox) {
  claim if fails { identical(self, old self) } else { @boxes.get(id) == box }
  claim @has_other_boxes_of(old self, id) and @has_anchors_of(old self)
  claim succeeds
    == (not ((old self).is_box_laid(id) and (old @boxes).get(id)?.at != box.at)
      and every anchor in old @anchors { can_follow(anchor, id, box) })

  if @is_box_laid(id) and @boxes.get(id)?.at != box.at { fail Refusal.box_laid(id) }
  var anchors = List<Anchor>()
  for turn, anchor in @anchors {
    invariant anchors.size == turn
    invariant every i in 0..turn { is_relaid(@anchors[i], anchors[i], id, box) }

    anchors.push(anchor.following(id, box))
  }

  @boxes[id] = box
  @anchors = anchors
}

// Returns the anchor as it has to be once that box has changed.
fn Anchor.following(self, id: BoxId, box: JunctionBox) -> Anchor {
  proved require if @link is some(link) { link.cable.end() == @at }

  claim succeeds == can_follow(self, id, box)
  claim if succeeds { is_relaid(self, result, id, box) }

  Link { plug, cable } = @link else return self
  if plug.box != id { return self }
  if plug.socket > box.sockets { fail Refusal.socket_taken(plug, @id) }
  if box.at == cable.start() { return self }
  Anchor { ..self, link: Link { plug, cable: lay(@id, box.at, @at, cable.length, cable.course) } }
}

spec fn can_follow(anchor: Anchor, id: BoxId, box: JunctionBox) -> Bool {
  Link { plug, cable } = anchor.link else return true
  plug.box != id
    or (plug.socket <= box.sockets and reaches(box.at, anchor.at, cable.length, cable.course))
}

spec fn is_relaid(before: Anchor, after: Anchor, id: BoxId, box: JunctionBox) -> Bool {
  if before.link is some(was) and was.plug.box == id {
    after.has_site_of(before)
      and after.has_cable_of(before)
      and after.link is some(link)
      and link.plug.socket <= box.sockets
      and runs_between(link.cable.route.value, box.at, after.at)
      and (box.at != was.cable.start() or after == before)
  } else {
    after == before
  }
}

// Adds an anchor with no cable as the last of its voyage, and returns its turn.
pub fn Plan.add_anchor(edit self, id: AnchorId, at: Point, radius: Distance, year: Year) -> Size {
  claim fails == ((old self).has_sailed(year) or any anchor in old @anchors { anchor.id == id })
  claim if fails { identical(self, old self) }
  claim if succeeds {
    @is_last_of_voyage(result)
      and @anchors[result] == Anchor { id, at, radius, year }
      and @anchors.without(result) == old @anchors
  }

  claim identical(@boxes, old @boxes)

  if @turn_of(id) is not none { fail Refusal.anchor_exists(id) }
  @refuse_if_sailed(year)
  turn = end_of_voyage(@anchors, year)
  @anchors.insert(turn, Anchor { id, at, radius, year })
  turn
}

pub spec fn Plan.is_last_of_voyage(self, turn: Size) -> Bool {
  turn < @anchors.size
    and every later in turn + 1..@anchors.size { @anchors[later].year > @anchors[turn].year }
}

fn end_of_voyage(anchors: [Anchor], year: Year) -> Size {
  anchors.find_where(anchor => anchor.year > year) else anchors.size
}

// Gives the anchor this cable, in place of any that it has.
pub fn Plan.connect(edit self, turn: Size, plug: Plug, length: Distance, take course: Course) {
  require turn < @anchors.size

  // It's refused only if it would change a laid cable, the socket is missing or taken, or the cable
  // is too short.
  claim succeeds
    == ((not (old self).is_laid(turn) or (old @anchors)[turn].is_cabled(plug, length, course))
      and (old @boxes).get(plug.box) is some(box)
      and plug.socket <= box.sockets
      and (every i in 0..@anchors.size { i == turn or not (old @anchors)[i].is_plugged_into(plug) })
      and reaches(box.at, (old @anchors)[turn].at, length, course))

  claim @differs_only_at(old self, turn) and @anchors[turn].has_site_of((old @anchors)[turn])
  claim if fails {
    identical(self, old self)
  } else {
    @anchors[turn].is_cabled(plug, length, course)
  }

  if @anchors[turn].is_cabled(plug, length, course) { return }
  @refuse_if_laid(turn)
  box = @boxes.get(plug.box) else fail Refusal.no_such_box(plug.box)
  if plug.socket > box.sockets { fail Refusal.no_such_socket(plug) }
  if @holder_of(plug) is some(holder) and holder != turn {
    fail Refusal.socket_taken(plug, @anchors[holder].id)
  }

  anchor = @anchors[turn]
  @anchors[turn].link = Link { plug, cable: lay(anchor.id, box.at, anchor.at, length, course) }
}

pub fn Plan.disconnect(edit self, turn: Size) {
  require turn < @anchors.size

  claim fails == (old self).is_laid(turn)
  claim @differs_only_at(old self, turn)
  claim if fails { identical(self, old self) }
  claim if succeeds {
    @anchors[turn] == Anchor { ..(old @anchors)[turn], link: none }
  }

  @refuse_if_laid(turn)
  @anchors[turn].link = none
}

// Its cable follows it, keeping its bends.
pub fn Plan.move_anchor(edit self, turn: Size, to: Point) {
  require turn < @anchors.size

  spec was = (old @anchors)[turn]
  claim fails
    == (((old self).is_laid(turn) and to != was.at)
      or (was.link is some(link)
        and not reaches(link.cable.start(), to, link.cable.length, link.cable.course)))
  claim @differs_only_at(old self, turn) and @anchors[turn].has_cable_of(was)
  claim if fails { identical(self, old self) }
  claim if succeeds { @anchors[turn].has_site_of(Anchor { ..was, at: to }) }

  if @anchors[turn].at == to { return }
  @refuse_if_laid(turn)
  var moved = Anchor { ..@anchors[turn], at: to }
  if @anchors[turn].link is some(Link { plug, cable }) {
    moved.link = Link { plug, cable: lay(moved.id, cable.start(), to, cable.length, cable.course) }
  }

  @anchors[turn] = moved
}

pub fn Plan.set_landing_radius(edit self, turn: Size, radius: Distance) {
  require turn < @anchors.size

  spec was = (old @anchors)[turn]
  claim fails == ((old self).is_laid(turn) and radius != was.radius)
  claim @differs_only_at(old self, turn)
  claim if fails { identical(self, old self) } else { @anchors[turn] == Anchor { ..was, radius } }

  if @anchors[turn].radius == radius { return }
  @refuse_if_laid(turn)
  @anchors[turn].radius = radius
}

// An anchor that changes voyage becomes the last of its new one.
pub fn Plan.set_year(edit self, turn: Size, year: Year) {
  require turn < @anchors.size

  spec was = (old @anchors)[turn]
  claim identical(@boxes, old @boxes)
  claim fails == (year != was.year and ((old self).is_laid(turn) or (old self).has_sailed(year)))
  claim if fails or was.year == year {
    @anchors == old @anchors
  } else {
    any now in 0..@anchors.size {
      @is_last_of_voyage(now)
        and @anchors[now] == Anchor { ..was, year }
        and @anchors.without(now) == (old @anchors).without(turn)
    }
  }

  if @anchors[turn].year == year { return }
  @refuse_if_laid(turn)
  @refuse_if_sailed(year)
  anchor = Anchor { ..@anchors.remove(turn), year }
  @anchors.insert(end_of_voyage(@anchors, year), anchor)
}

// Swaps an anchor with the next one of its voyage.
pub fn Plan.lay_later(edit self, turn: Size) {
  require turn < @anchors.size

  claim fails == ((old self).is_laid(turn) or (old self).is_last_of_voyage(turn))
  claim if fails { identical(self, old self) } else { @is_swap_of(old self, turn) }

  @refuse_if_laid(turn)
  if @anchors.get(turn + 1)?.year != @anchors[turn].year {
    fail Refusal.last_of_voyage(@anchors[turn].id)
  }

  @anchors.swap(turn, turn + 1)
}

// Swaps an anchor with the one before it on its voyage.
pub fn Plan.lay_earlier(edit self, turn: Size) {
  require turn < @anchors.size

  claim fails == ((old self).is_laid(turn) or turn == 0 or (old self).is_last_of_voyage(turn - 1))
  claim if fails { identical(self, old self) } else { @is_swap_of(old self, turn - 1) }

  @refuse_if_laid(turn)
  if @anchors.get(turn - 1)?.year != @anchors[turn].year {
    fail Refusal.first_of_voyage(@anchors[turn].id)
  }

  @anchors.swap(turn - 1, turn)
}

// Whether the only change is that the anchor at `turn` has changed places with the next.
spec fn Plan.is_swap_of(self, earlier: Plan, turn: Int) -> Bool {
  was = earlier.anchors
  identical(@boxes, earlier.boxes)
    and 0 <= turn < was.size - 1
    and @anchors == was.with_item_at(turn, was[turn + 1]).with_item_at(turn + 1, was[turn])
}

// Its cable goes with it.
pub fn Plan.remove_anchor(edit self, turn: Size) {
  require turn < @anchors.size

  claim fails == (old self).is_laid(turn)
  claim identical(@boxes, old @boxes)
  claim if fails { identical(self, old self) } else { @anchors == (old @anchors).without(turn) }

  @refuse_if_laid(turn)
  @anchors.remove(turn)
}

pub fn Plan.remove_box(edit self, id: BoxId) {
  claim fails == any anchor in old @anchors { anchor.link is some(link) and link.plug.box == id }
  claim if fails { identical(self, old self) } else { not @boxes.has(id) }
  claim @has_other_boxes_of(old self, id) and @anchors == old @anchors

  if @anchors.any(anchor => anchor.link?.plug.box == id) { fail Refusal.box_in_use(id) }
  @boxes.retain((other, _) => other != id)
}

// Marks the earliest voyage that has a planned anchor as sailed.
pub fn Plan.sail(edit self) {
  claim succeeds == any anchor in old @anchors { (old self).is_ready_to_sail(anchor.year) }
  claim if fails { identical(self, old self) }
  claim if succeeds {
    @last_sailed is some(year) and (old self).is_next_voyage(year)
  }

  claim identical(@boxes, old @boxes) and @anchors == old @anchors

  @sail_to(@first_planned_year() else fail Refusal.nothing_planned)
}

spec fn Plan.is_ready_to_sail(self, year: Year) -> Bool {
  @is_next_voyage(year)
    and every anchor in @anchors { anchor.year != year or anchor.link is not none }
}

pub fn Plan.sail_to(edit self, year: Year) {
  claim fails == any anchor in old @anchors { anchor.year <= year and anchor.link is none }
  claim if fails { identical(self, old self) } else { @last_sailed == year }
  claim identical(@boxes, old @boxes) and @anchors == old @anchors

  if @anchors.first_where(anchor => anchor.year <= year and anchor.link is none) is some(bare) {
    fail Refusal.sails_without_cable(bare.id, bare.year)
  }

  @last_sailed = year
}

// Goes back to the latest earlier year that has an anchor, if there is one.
pub fn Plan.take_back_sailing(edit self) {
  claim fails == (old @last_sailed is none)
  claim identical(@boxes, old @boxes) and @anchors == old @anchors
  claim if @last_sailed is some(last) {
    any anchor in @anchors { anchor.year == last }
  }

  claim every anchor in @anchors {
    @has_sailed(anchor.year) == (old @last_sailed is some(was) and anchor.year < was)
  }

  last = @last_sailed else fail Refusal.nothing_sailed
  @last_sailed = @anchors.last_where(anchor => anchor.year < last)?.year
}

// A laid anchor becomes the last of the next voyage. The plan knows nothing of crossings, so the
// caller has to see that no laid cable lies on this one.
pub fn Plan.recover(edit self, turn: Size) {
  require turn < @anchors.size

  claim if not (old self).is_laid(turn) { fails } else { succeeds or @last_sailed == 9999 }
  claim if fails { identical(self, old self) } else { @is_recovery_of(old self, turn) }
  claim if succeeds { @anchors[turn] != (old @anchors)[turn] }

  if not @is_laid(turn) { fail Refusal.not_laid(@anchors[turn].id) }
  year = @next_voyage()
  anchor = Anchor { ..@anchors.remove(turn), year }
  @anchors.insert(end_of_voyage(@anchors, year), anchor)
}

// Whether the only change is that the anchor that had this turn is now the last of the next voyage.
pub spec fn Plan.is_recovery_of(self, earlier: Plan, turn: Size) -> Bool {
  was = earlier.anchors.get(turn) else return false
  identical(@boxes, earlier.boxes)
    and @last_sailed == earlier.last_sailed
    and any now in 0..@anchors.size {
      earlier.is_next_voyage(@anchors[now].year)
        and @is_last_of_voyage(now)
        and @anchors[now] == Anchor { ..was, year: @anchors[now].year }
        and @anchors.without(now) == earlier.anchors.without(turn)
    }
}

pub fn Plan.unused_box_id(self) -> BoxId {
  BoxId { number: lowest_unused(Set.of(@boxes.map((id, _) => id.number))) }
}

pub fn Plan.unused_anchor_id(self) -> AnchorId {
  AnchorId { number: lowest_unused(Set.of(@anchors.map(anchor => anchor.id.number))) }
}

pub fn Plan.used_sockets(self, id: BoxId) -> Set<Number> {
  plugs = @anchors.filter_map(anchor => anchor.link?.plug)
  Set.of(plugs.filter(plug => plug.box == id).map(plug => plug.socket))
}

// Returns the lowest free socket of a box, or none if it's full or there's no such box.
pub fn Plan.free_plug(self, id: BoxId) -> Plug? {
  socket = lowest_unused(@used_sockets(id))
  if socket <= (try @boxes.get(id)).sockets { Plug { box: id, socket } } else { none }
}

fn lowest_unused(used: Set<Number>) -> Number {
  var number: Number = 1
  while used.has(number) { number += 1 }
  number
}
