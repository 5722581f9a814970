// Shows collaborators' pointers on a shared canvas, and lets people follow one another's view.
//
// The package has no network, clock or screen. Each `now` is the time since any fixed start, on a
// clock that doesn't jump, and machines' clocks needn't agree.
//
// This file has a room's calls, each with the claims that are proved of it. The other two public
// functions are `vet`, in server.stet, and `monospace_size`, in measure.stet. room.stet has what a
// room keeps, and the claims that hold of every call. The claims' terms are defined in terms/, and
// the rules that they serve are numbered as in NOTES.md.

pub module

part circles, frames, measure, room, server, stance
part terms/circles, terms/drawing, terms/panning, terms/people, terms/summonses, terms/views
part terms/waits, proofs/catching_up, proofs/leaders

import unicode
import ./chains
import ./following { Follows }
import ./geometry
import ./history
import ./labels { Layout, Offset }
import ./markers { edge_markers }
import ./options
import ./outbox { Outbox }
import ./pointers { visible_pointers }
import ./ride { Destination, Ride, settled_view }
import ./roster { Roster }
import ./summons { Ledger, Presenter, take_over_from_absent, top_presenter }
import ./updates

pub type Camera = geometry.Camera
pub type Chain = chains.Chain
pub type Coordinate = geometry.Coordinate
pub type Factor = geometry.Factor
pub type History = updates.History
pub type Id = updates.Id
pub type Known = updates.Known
pub type Label = labels.Label
pub type LabelSize = labels.LabelSize
pub type Link = chains.Link
pub type Marker = markers.Marker
pub type Options = options.Options
pub type Period = options.Period
pub type Pixel = geometry.Pixel
pub type Point = geometry.Point
pub type Pointer = pointers.Pointer
pub type Pointing = updates.Pointing
pub type Presence = updates.Presence
pub type Role = updates.Role
pub type Span = geometry.Span
pub type State = updates.State
pub type Summons = updates.Summons
pub type Update = updates.Update
pub type View = geometry.View
pub type Window = geometry.Window
pub type WindowSide = geometry.WindowSide

// Why someone can't be followed. A circle would come of following ourselves, or one of our
// followers.
pub type Refusal = not_here | would_make_circle

// `leader` is the person that they follow.
pub data Person { id: Id, name: Text, leader: Id? }

// What to draw.
pub data Frame {
  camera: Camera,

  // It's false while our view is on its way to our leader's, or anyone in the middle of our chain
  // hasn't been heard to arrive at theirs.
  is_settled: Bool,
  pointers: List<Pointer>,  // Those in the window that haven't faded, in order of id.
  markers: List<Marker>,    // On the window's edge, toward the people who are outside it.
  people: List<Person>,     // Everyone who's here, including us, in order of id.

  // The person that we follow, then the person that they follow, and so on.
  leaders: List<Id>,
  presenter: Id?,  // The person whose summons is standing, who may be us.

  // The person that we followed until they timed out, and will follow when they're heard again.
  waiting_for: Id?,
}

// Starts out showing all of `view`. Give each room a new id, even if its user has been here before.
pub fn Room.new(
  id: Str,
  name: Str,
  window: Window,
  view: View,
  options: Options = Options {},
) -> Room {
  Room { id, name, camera: Camera.showing(view, window), options }
}

// Takes in an update. Returns false, and changes nothing, if it's late, repeated or our own.
pub fn Room.receive(edit self, update: Update, now: Duration) -> ignorable Bool {
  // Rule 4: only a newer update is taken in, and it only changes what we know of its sender.
  claim result == (update.from != @id and not (old @roster).is_late(update))
  claim if result {
    @roster.newest.get(update.from) == update.sequence
      and history.includes(@history, update.history)
  } else {
    identical(self, old self)
  }

  claim every id: Id {
    identical(
      @heard_from(id),
      if result and id == update.from { update.state() } else { (old self).heard_from(id) },
    )
  }

  claim if result {
    @clock == max(old @clock, now)
      and if @roster.present.get(update.from) is some(peer) {
        peer.timing.heard == @clock and identical(peer.chain, update.chain)
      }
  }

  // The goodbye of the person that we wait for ends the wait, and no other update does so here.
  claim if result and update.presence is :left and (old self).awaited() == update.from {
    @stance is :free
  } else {
    identical(@stance, old @stance)
  }

  // Only a summons that we haven't heard can pull back someone who has panned away.
  spec is_new_summons = update.state()?.role is some(:presenting(summons))
    and not (old self).has_heard_summons(update.from, summons)
  claim identical(@camera, old @camera)
  claim if (old self).is_left_alone() and not is_new_summons { @is_left_alone() }
  claim every id, serial in old @ledger.heard {
    @ledger.heard.get(id) == serial or (id == update.from and is_new_summons)
  }

  if update.from == @id { return false }
  heard = max(@clock, now)
  if not @roster.accept(update, heard, @options) { return false }
  history.hear(edit @history, update)
  @ledger.hear(update)
  if update.presence is :left and @awaited() == update.from { @stance = :free }
  if @first_heard is none { @first_heard = heard }
  @clock = heard
  true
}

// Returns an update to send to everyone else, if one is due. Call it on each frame, and from a
// timer while no frames are drawn.
pub fn Room.next_update(edit self, now: Duration) -> Update? {
  // Like a frame, it may move our view, but not after a pan or by a summons that's over.
  claim if (old self).is_left_alone() { @is_left_alone() and identical(@camera, old @camera) }
  claim @obeys_only_standing_summons()

  // An update has all of our state and a new number, and none comes after our goodbye.
  claim if old @outbox.has_left { result is none }
  claim if result is some(update) { identical(update.history, @history) }
  claim if result is some(update) and @leader() is some(leader) {
    identical(update.chain, @chain_from(leader))
  }

  claim if result is some(update) {
    update.from == @id
      and old @outbox.count < update.sequence <= @outbox.count
      and update.state() is some(sent)
      and identical(sent.view, @camera.view)
      and sent.window == @camera.window
      and identical(sent.pointer, old @pointer)
      and sent.role == @role()
  }

  @advance(now)
  state = State {
    name: @name,
    window: @camera.window,
    view: @camera.view,
    pointer: @pointer,
    role: @role(),
  }

  chain = if @leader() is some(leader) { @chain_from(leader) } else { Chain() }
  if not @outbox.is_due(state, @history, chain, @clock, @options) { return none }
  @outbox.send(@id, :here(state), @history, chain, @clock)
}

// Returns the last update to send, which saves the others from waiting for the timeout. No other is
// ever due after it, so coming back takes a new room.
pub fn Room.leave(edit self, now: Duration) -> Update {
  claim @outbox.has_left
  claim result.from == @id and old @outbox.count < result.sequence <= @outbox.count
  claim result.presence is :left and identical(result.history, old @history)

  @outbox.send(@id, :left, @history, Chain(), max(@clock, now))
}

// Puts our pointer on the canvas at this pixel. It stays at that point if the view then moves.
pub fn Room.point_at(edit self, x: Coordinate, y: Coordinate, now: Duration) {
  claim @pointer?.at == @camera.to_canvas(x, y)

  at = @camera.to_canvas(x, y)
  if @pointer?.at != at { @pointer = Pointing { at, moved_ms: now.ms() } }
}

// Call this when the pointer leaves the window, or a finger lifts.
pub fn Room.hide_pointer(edit self) { @pointer = none }

// Moves the view right and down by this many pixels, and stops following. For a drag, negate the
// pointer's movement.
pub fn Room.pan(edit self, right: Coordinate, down: Coordinate) {
  claim @has_broken_away() and identical(@camera, (old @camera).panned(right, down))

  @stop_following()
  @camera = @camera.panned(right, down)
}

// Magnifies the view, keeping what's at this pixel in place, and stops following.
pub fn Room.zoom(edit self, factor: Factor, x: Coordinate, y: Coordinate) {
  claim @has_broken_away()

  @stop_following()
  @camera = @camera.zoomed(factor, x, y)
}

// Jumps to a view that shows all of this one, and stops following.
pub fn Room.look_at(edit self, view: View) {
  claim @has_broken_away() and @camera.view.surrounds(view)

  @stop_following()
  @camera = Camera.showing(view, @camera.window)
}

// A follower goes on seeing all that their leader sees. Anyone else keeps their center and zoom.
pub fn Room.resize(edit self, window: Window) {
  claim @obeys_only_standing_summons()
  claim if (old self).is_left_alone() { @is_left_alone() }
  claim if @leader() is some(leader) {
    @may_follow(leader)
  } else {
    identical(@camera, (old @camera).resized(window))
  }

  if @stance is :following(_, _) { @catch_up() }
  @camera = match @stance {
    :following(_, ride) => Camera.showing(ride.view(@clock), window)
    :free | :waiting(_) | :paused(_, _) | :presenting(_, _) => @camera.resized(window)
  }
}

// Starts to follow someone, and stops presenting. Our view sets off toward theirs on the next
// frame.
pub fn Room.follow(edit self, leader: Str) fails Refusal {
  claim if fails { identical(self, old self) } else { @leader() == leader }
  claim if succeeds { @ledger.has_answered_all() and @ledger.has_declined_all() }
  claim if succeeds {
    every circle: [Id] { not chains.closes_circle(circle, leader, @id, @roster) }
  }

  if leader == @id { fail :would_make_circle }
  if not @roster.present.has(leader) { fail :not_here }
  if @would_close_circle(leader) { fail :would_make_circle }
  @ledger.decline_all()
  @start_following(Bond { leader, reason: :chosen })
}

// The view stays where it is, and no summons that has been heard so far will move it. This ends a
// wait too.
pub fn Room.stop_following(edit self) {
  claim @has_broken_away() and identical(@camera, old @camera)

  @ledger.decline_all()
  if @bond() is not none { @stance = :free }
}

// Starts presenting, which has everyone follow us, including those who arrive later. They can still
// pan away, and calling this again brings them back.
pub fn Room.summon(edit self) {
  claim @role() is :presenting(_)
  claim every id, known in old @history { history.is_taken_over(@history, id, known.summons) }

  // Only a faulty peer can use up our serial numbers.
  claim (old @history).get(@id)?.summons.serial == Int.max_value() or @has_standing_summons(@id)

  @stop_following()
  @stance = :presenting(history.summon(edit @history, @id), is_on_opening: @first_heard is none)
}

// Lets go of those who were summoned. Those who chose to follow us carry on.
pub fn Room.stop_presenting(edit self) {
  if @stance is :presenting(_, _) { @stance = :free }
}

// Moves everything on to `now`, and returns what to draw. `measure` gives the size of the label
// for a pointer's name or a marker's text.
pub fn Room.frame(
  edit self,
  now: Duration,
  measure: fn(Str) -> LabelSize = monospace_size,
) -> Frame {
  claim identical(result.camera, @camera) and @clock == max(old @clock, now)

  // Rule 1: once we've settled, we see all that our leaders see. With none, our view stays put.
  claim @is_our_chain(result.leaders)
  claim if result.leaders.is_empty() { identical(@camera, old @camera) }
  claim if result.is_settled and not result.leaders.is_empty() {
    @has_settled_behind(result.leaders)
  }

  claim if result.is_settled {
    every id in result.leaders { @sees_view_of(id) }
  }

  // Rule 2: nothing pulls us back after a pan.
  claim if (old self).is_left_alone() {
    @is_left_alone() and result.leaders.is_empty() and identical(@camera, old @camera)
  }

  // Rule 3: nobody follows in a circle, and we only pause over one that's broken at us.
  claim @lists_everyone(result.people) and has_no_circle(result.people)
  claim @has_no_circle_to_break() and @pauses_rightly((old self).paused_over())

  // Rule 5: no label covers another.
  claim labels.are_clear(all_labels(result.pointers, result.markers), @camera.window)

  // Rule 6: a pointer comes to rest where its owner left it.
  claim pointers.has_all_in_view(result.pointers, @roster, @camera, @clock, @options)
  claim every pointer in result.pointers { @rests_where_it_was_left(pointer) }

  // Rules 7 to 9: the summons that wins is named and obeyed, and one that's over isn't.
  claim if result.presenter is some(id) { @has_standing_summons(id) }
  claim @is_rightful_presenter(result.presenter) and @has_heeded(old self, result.presenter)
  claim @obeys_only_standing_summons() and @has_taken_over_from_absent()

  // Rules 10 and 11: nobody is lost or shown twice, and each marker points to its owner.
  claim @points_to_owners(result.markers)
  claim any follows: Follows {
    are_linked_by(result.people, follows)
      and following.every_chain_ends(follows)
      and @marks_everyone_once(result.markers, follows, result.pointers)
  }

  // Rules 12 and 13: silence only turns following into waiting.
  claim @is_caught_up() and if (old self).is_caught_up() { @has_same_leader(old self) }
  claim result.waiting_for == @awaited() and @waits_rightly(old self)
  claim if result.waiting_for is not none { result.leaders.is_empty() }

  (follows, leaders) = @advance(now)
  presenter = @presenter()?.id
  proof following.path_ends_at_head(follows, @id, leaders)
  (shown, marked) = @show_others(follows, leaders.last() else @id, presenter, measure)
  Frame {
    camera: @camera,
    is_settled: @is_settled(),
    pointers: shown,
    markers: marked,
    people: @people(follows),
    leaders,
    presenter,
    waiting_for: @awaited(),
  }
}
