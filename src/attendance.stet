// Makes each peer join, go offline, come back and leave on time.
import ./absences { Absence }
import ./messages { PeerId }
import ./world { World }

pub type Attendance {
  leaves_at: List<Duration?>,
  absences: List<Deque<Absence>>,              // that aren't over yet
  pub readonly came_online_at: Duration = 0s,  // the last time that any peer did
}

// Sets the alarms for the scenario's departures and absences. They're all set at the start, so that
// each comes before any traffic or tick at its moment.
pub fn plan(edit world: World) -> Attendance {
  var attendance = Attendance {
    leaves_at: List<Duration?>.filled(world.peers.size, none),
    absences: world.scenario.peers.map(each => Deque.of(each.absences())),
  }

  var changes_at = Set<Duration>()
  for id in 0..world.peers.size {
    if world.scenario.peers[id].leaves_at is some(at) {
      attendance.plan_departure(edit world, id, at)
    }

    for absence in attendance.absences[id] { changes_at.extend([absence.from, absence.until]) }
  }

  for at in changes_at {
    if at > 0s { world.network.set_alarm(at, :roll_call) }
  }

  attendance
}

// Puts each peer online or offline as its absences say, and returns those that came online.
pub fn Attendance.call_roll(edit self, edit world: World) -> List<PeerId> {
  now = world.now()
  var arrivals = List<PeerId>()
  for id in 0..world.peers.size {
    @leave_if_due(edit world, id)
    if not world.network.remains(id) { continue }

    if @absences[id].first()?.until == now { @absences[id].pop_front() }
    is_absent = @absences[id].first() is some(absence) and absence.from <= now
    if is_absent and world.network.is_online(id) {
      world.network.go_offline(id)
    } else if not is_absent and not world.network.is_online(id) {
      @come_online(edit world, id)
      if world.network.remains(id) { arrivals.push(id) }
    }
  }

  arrivals
}

// The peer has joined and has the file, so its `leaves_after_finishing` counts from now.
pub fn Attendance.begin_stay(edit self, edit world: World, id: PeerId) {
  stay = world.scenario.peers[id].leaves_after_finishing else return
  @plan_departure(edit world, id, stay)
}

// Returns when an offline peer will come online or leave.
pub fn Attendance.offline_until(self, id: PeerId) -> Duration {
  back_at = @absences[id][0].until
  min(back_at, @leaves_at[id] else back_at)
}

fn Attendance.come_online(edit self, edit world: World, id: PeerId) {
  is_joining = world.network.links[id].joined_at is none
  world.network.go_online(id)
  @came_online_at = world.now()
  if is_joining and world.scenario.starts_with_file(id) {
    @begin_stay(edit world, id)
    @leave_if_due(edit world, id)
  }
}

fn Attendance.plan_departure(edit self, edit world: World, id: PeerId, delay: Duration) {
  at = world.now() + delay
  @leaves_at[id] = min(at, @leaves_at[id] else at)
  world.network.set_alarm(delay, :departure(id))
}

// A departure comes before a join or return at the same moment, even if its alarm rings later.
fn Attendance.leave_if_due(self, edit world: World, id: PeerId) {
  if @leaves_at[id] is some(at) and at <= world.now() { world.network.leave(id) }
}
