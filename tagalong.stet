// Shows collaborators' pointers on a shared canvas, and lets people follow one another's view.
//
// The package has no network, clock or screen. Each `now` is the time since any fixed start, on a
// clock that doesn't jump, and machines' clocks needn't agree.

pub module

import ./geometry
import ./options
import ./outbox { Outbox }
import ./roster { Roster }
import ./updates

pub type WindowSide = geometry.WindowSide

pub type Span = geometry.Span

pub type State = updates.State

pub type Presence = updates.Presence

pub type Period = options.Period

pub type Camera = geometry.Camera
pub type Coordinate = geometry.Coordinate
pub type Factor = geometry.Factor
pub type Id = updates.Id
pub type Options = options.Options
pub type Pixel = geometry.Pixel
pub type Pointing = updates.Pointing
pub type Point = geometry.Point
pub type Update = updates.Update
pub type View = geometry.View
pub type Window = geometry.Window

pub data Person { id: Id, name: Text }

// Someone else's pointer. Its opacity is above 0 and at most 1.
pub data Pointer { id: Id, name: Text, at: Pixel, opacity: F64 }

// What to draw.
pub data Frame {
  camera: Camera,
  pointers: List<Pointer>,  // Those in the window that haven't faded, in order of id.
  people: List<Person>,     // Everyone who's here, including us, in order of id.
}

// One person's side of a shared canvas.
pub type Room {
  pub readonly id: Id,
  pub readonly camera: Camera,  // As of the last frame, and any input since.
  name: Text,
  options: Options,
  pointer: Pointing? = none,
  roster: Roster = Roster.new(),
  outbox: Outbox = Outbox.new(),

  // The latest `now` so far. A frame's time is often a little before that of the last event.
  clock: Duration = Duration.from_ms(Int.min_value()),
}

// Starts out showing all of `view`. Give each room a new id, even if its user has been here before.
pub fn Room.new(
  id: Str,
  name: Str,
  window: Window,
  view: View,
  options: Options = Options {},
) -> Room {
  Room { id, name, camera: Camera.showing(view, window), options }
}

// Takes in an update. Returns false, and changes nothing, if it's late, repeated or our own.
pub fn Room.receive(edit self, update: Update, now: Duration) -> ignorable Bool {
  claim result == (update.from != @id and not (old @roster).is_late(update))
  claim if not result { identical(self, old self) }

  if update.from == @id { return false }
  heard = max(@clock, now)
  if not @roster.accept(update, heard, @options) { return false }
  @clock = heard
  true
}

// Returns an update to send to everyone else, if one is due. Call it on each frame, and from a
// timer while no frames are drawn.
pub fn Room.next_update(edit self, now: Duration) -> Update? {
  @advance(now)
  state = State { name: @name, window: @camera.window, view: @camera.view, pointer: @pointer }
  if not @outbox.is_due(state, @clock, @options) { return none }
  @outbox.send(@id, :here(state), @clock)
}

// Returns the last update to send, which saves the others from waiting for the timeout.
pub fn Room.leave(take self, now: Duration) -> Update { @outbox.send(@id, :left, max(@clock, now)) }

// Puts our pointer on the canvas at this pixel. It stays at that point if the view then moves.
pub fn Room.point_at(edit self, x: Coordinate, y: Coordinate, now: Duration) {
  at = @camera.to_canvas(x, y)
  if @pointer?.at != at { @pointer = Pointing { at, moved_ms: now.ms() } }
}

// Call this when the pointer leaves the window, or a finger lifts.
pub fn Room.hide_pointer(edit self) { @pointer = none }

// Moves the view right and down by this many pixels. For a drag, negate the pointer's movement.
pub fn Room.pan(edit self, right: Coordinate, down: Coordinate) {
  @camera = @camera.panned(right, down)
}

// Magnifies the view, keeping what's at this pixel in place.
pub fn Room.zoom(edit self, factor: Factor, x: Coordinate, y: Coordinate) {
  @camera = @camera.zoomed(factor, x, y)
}

// Jumps to a view that shows all of this one.
pub fn Room.look_at(edit self, view: View) { @camera = Camera.showing(view, @camera.window) }

// Keeps the center and the zoom, so a larger window shows more.
pub fn Room.resize(edit self, window: Window) { @camera = @camera.resized(window) }

pub fn Room.frame(edit self, now: Duration) -> Frame {
  @advance(now)
  Frame { camera: @camera, pointers: @pointers(), people: @people() }
}

fn Room.advance(edit self, now: Duration) {
  @clock = max(@clock, now)
  @roster.drop_silent(@clock, @options.timeout)
}

fn Room.pointers(self) -> List<Pointer> {
  var pointers = List<Pointer>()
  for id, peer in @roster.present {
    trail = peer.trail else continue
    at = @camera.to_window(trail.at(@clock))
    opacity = trail.opacity(@clock, @options)
    if opacity > 0.0 and @camera.window.has(at) {
      pointers.push(Pointer { id, name: peer.state.name, at, opacity })
    }
  }

  pointers.sort_with((a, b) => a.id < b.id)
  pointers
}

fn Room.people(self) -> List<Person> {
  var people = @roster.present.map((id, peer) => Person { id, name: peer.state.name })
  people.push(Person { id: @id, name: @name })
  people.sort_with((a, b) => a.id < b.id)
  people
}
